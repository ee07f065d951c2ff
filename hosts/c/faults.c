// Makes the system calls that are named in $FAIL go wrong, in a converter that's linked with this.
#define _GNU_SOURCE

#include <dlfcn.h>
#include <errno.h>
#include <stdio.h>
#include <stdlib.h>
#include <string.h>
#include <unistd.h>

static int fails(const char *call) {
  if (!strstr(getenv("FAIL"), call)) return 0;
  errno = EIO;
  return 1;
}

#define CALL(name, ...) (fails(#name) ? -1 : ((__typeof__(name) *)dlsym(RTLD_NEXT, #name))(__VA_ARGS__))

int mkstemp(char *pattern) { return CALL(mkstemp, pattern); }
int fchown(int file, uid_t owner, gid_t group) { return CALL(fchown, file, owner, group); }
int fsync(int file) { return CALL(fsync, file); }
int rename(const char *from, const char *to) { return CALL(rename, from, to); }
