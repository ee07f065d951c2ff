// Makes the system calls that are named in $FAIL go wrong, in a converter that's linked with this.
// After a name, "@2" means that only its second call does.
#define _GNU_SOURCE

#include <dlfcn.h>
#include <errno.h>
#include <stdio.h>
#include <stdlib.h>
#include <string.h>
#include <unistd.h>

static int fails(const char *call, int turn) {
  const char *named = strstr(getenv("FAIL"), call);
  if (!named) return 0;
  named += strlen(call);
  if (*named == '@' && atoi(named + 1) != turn) return 0;
  errno = EIO;
  return 1;
}

#define CALL(name, ...) \
  ({ static int turn; fails(#name, ++turn) ? -1 : ((__typeof__(name) *)dlsym(RTLD_NEXT, #name))(__VA_ARGS__); })

int mkstemp(char *pattern) { return CALL(mkstemp, pattern); }
int fchown(int file, uid_t owner, gid_t group) { return CALL(fchown, file, owner, group); }
int fsync(int file) { return CALL(fsync, file); }
int rename(const char *from, const char *to) { return CALL(rename, from, to); }
int link(const char *from, const char *to) { return CALL(link, from, to); }
int ftruncate(int file, off_t size) { return CALL(ftruncate, file, size); }
ssize_t pread(int file, void *bytes, size_t size, off_t at) { return CALL(pread, file, bytes, size, at); }
