#define _XOPEN_SOURCE 700

#include "patch.h"

#include <unistd.h>

#include "files.h"

// Returns how many of the `size` bytes at the patch's start were in the old file.
static size_t old_bytes_within(const Patch *patch, size_t size) {
  off_t left = patch->before.st_size - patch->start;
  return left <= 0 ? 0 : (size_t)left < size ? (size_t)left : size;
}

Patch new_patch(struct stat before, off_t start, size_t reach) {
  Patch patch = {.before = before, .start = start, .end = start};
  patch.kept.size = old_bytes_within(&patch, reach);
  patch.kept.bytes = allocate(patch.kept.size + 1, 1);
  return patch;
}

bool keep_old_bytes(Patch *patch, int file) {
  return read_bytes(file, patch->kept.bytes, patch->kept.size, patch->start);
}

bool write_patch(Patch *patch, int file, Buffer bytes) {
  size_t written = write_bytes(file, bytes.bytes, bytes.size);
  patch->end = patch->start + written;
  return written == bytes.size && is_stored(file);
}

bool cut_after_patch(Patch *patch, int file) {
  if (ftruncate(file, patch->end)) return false;
  patch->end = patch->before.st_size;
  return true;
}

bool undo_patch(const Patch *patch, int file) {
  if (patch->end > patch->before.st_size && ftruncate(file, patch->before.st_size)) return false;
  size_t size = old_bytes_within(patch, patch->end - patch->start);
  if (lseek(file, patch->start, SEEK_SET) < 0 || write_bytes(file, patch->kept.bytes, size) < size) return false;
  futimens(file, (struct timespec[]){patch->before.st_atim, patch->before.st_mtim});
  return true;
}
