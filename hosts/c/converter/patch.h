// Writes over a file's own bytes, in a way that can be undone.
#pragma once

#include <stdbool.h>
#include <sys/stat.h>

#include "common.h"

typedef struct {
  struct stat before;  // The file's old size and times.
  off_t start, end;    // The part of the file that has been changed so far.
  Buffer kept;         // The old bytes from `start` on. The patch's owner frees them.
} Patch;

// Returns a patch that begins at `start`, and that can be undone if it changes no more than `reach` bytes.
Patch new_patch(struct stat before, off_t start, size_t reach);

// Reads the old bytes that are within its reach, and returns false if it can't.
bool keep_old_bytes(Patch *patch, int file);

// Writes to a file whose next write goes to the patch's start. Returns false, with errno set, unless it's all stored.
bool write_patch(Patch *patch, int file, Buffer bytes);

// Cuts off the old bytes that follow the patch. Returns false, with errno set, if that fails.
bool cut_after_patch(Patch *patch, int file);

// Gives the file back its old bytes, size and times, or returns false. It moves the file's position.
bool undo_patch(const Patch *patch, int file);
