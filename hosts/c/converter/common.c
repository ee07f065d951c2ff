#include "common.h"

#include <errno.h>
#include <stdint.h>
#include <stdio.h>
#include <stdlib.h>
#include <string.h>

static void (*pending_undo)(void);

void undo_on_stop(void (*undo)(void)) { pending_undo = undo; }

_Noreturn void stop(const char *subject, const char *problem) {
  if (pending_undo) pending_undo();
  fprintf(stderr, "reduce: %s: %s\n", subject, problem);
  exit(1);
}

void *allocate(size_t count, size_t size) {
  void *memory = calloc(count, size);
  if (!memory) stop("memory", strerror(errno));
  return memory;
}

void append(Buffer *buffer, const void *bytes, size_t size) {
  if (buffer->size + size > buffer->capacity) {
    buffer->capacity = 2 * (buffer->size + size);
    buffer->bytes = realloc(buffer->bytes, buffer->capacity);
    if (!buffer->bytes) stop("memory", strerror(errno));
  }
  memcpy(buffer->bytes + buffer->size, bytes, size);
  buffer->size += size;
}

long parse_number(const char *text) {
  char *end;
  long number = strtol(text, &end, 10);
  return end == text || *end || number < 0 || number > INT32_MAX ? -1 : number;
}
