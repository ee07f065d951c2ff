#define _XOPEN_SOURCE 700

#include "files.h"

#include <dirent.h>
#include <errno.h>
#include <fcntl.h>
#include <limits.h>
#include <stdlib.h>
#include <string.h>
#include <unistd.h>

#include "common.h"

bool read_bytes(int file, char *bytes, size_t size, off_t from) {
  size_t done = 0;
  for (ssize_t more; done < size && (more = pread(file, bytes + done, size - done, from + done)) > 0;) done += more;
  return done == size;
}

size_t write_bytes(int file, const char *bytes, size_t size) {
  size_t done = 0;
  for (ssize_t more; done < size && (more = write(file, bytes + done, size - done)) > 0;) done += more;
  return done;
}

// EINVAL means that there's no way to ask.
bool is_stored(int file) { return !fsync(file) || errno == EINVAL; }

off_t next_place(int descriptor, off_t size) {
  return fcntl(descriptor, F_GETFL) & O_APPEND ? size : lseek(descriptor, 0, SEEK_CUR);
}

bool can_open_another(int file) {
  int spare = dup(file);
  return spare >= 0 && !close(spare);
}

int compare_files(const void *a, const void *b) {
  const struct stat *x = a, *y = b;
  if (x->st_dev != y->st_dev) return x->st_dev < y->st_dev ? -1 : 1;
  return x->st_ino < y->st_ino ? -1 : x->st_ino > y->st_ino;
}

bool is_passed_open(struct stat wanted) {
  DIR *files = opendir("/dev/fd");
  if (!files) return false;
  bool found = false;
  struct stat each;
  for (struct dirent *entry; !found && (entry = readdir(files));) {
    found = !fstat(atoi(entry->d_name), &each) && each.st_dev == wanted.st_dev && each.st_ino == wanted.st_ino;
  }
  closedir(files);
  return found;
}

int descriptor_named(const char *path) {
  char descriptors[PATH_MAX], found[PATH_MAX];
  if (!realpath("/dev/fd", descriptors)) return -1;
  for (char *name = joined("", 0, path);;) {
    char *last = strrchr(name, '/') ? strrchr(name, '/') + 1 : name, *folder = joined(name, last - name, ".");
    int descriptor = realpath(folder, found) && !strcmp(found, descriptors) ? parse_number(last) : -1;
    ssize_t size = descriptor < 0 ? readlink(name, found, sizeof found - 1) : -1;
    char *next = NULL;
    if (size > 0) {
      found[size] = 0;
      next = joined(name, found[0] == '/' ? 0 : last - name, found);
    }
    free(folder);
    free(name);
    if (!(name = next)) return descriptor;
  }
}

bool begins_as_picture(const char *path) {
  int file = open(path, O_RDONLY);
  if (file < 0) return false;
  char start[2];
  bool is_picture = read_bytes(file, start, 2, 0) && start[0] == 'P' && (start[1] == '6' || start[1] == '7');
  close(file);
  return is_picture;
}

char *joined(const char *start, size_t size, const char *end) {
  return strcat(memcpy(allocate(size + strlen(end) + 1, 1), start, size), end);
}
