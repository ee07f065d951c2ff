// What every part of the converter uses.
#pragma once

#include <stddef.h>

typedef struct { char *bytes; size_t size, capacity; } Buffer;

// Reports a failure, and exits with 1.
_Noreturn void stop(const char *subject, const char *problem);

// Has `stop` call `undo` before it reports anything. NULL means that there's nothing to undo.
void undo_on_stop(void (*undo)(void));

// Returns zeroed memory, or stops.
void *allocate(size_t count, size_t size);

// Adds bytes to the buffer's end, or stops.
void append(Buffer *buffer, const void *bytes, size_t size);

// Returns -1 unless the text is a whole number from 0 to INT32_MAX.
long parse_number(const char *text);
