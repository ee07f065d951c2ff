// Saves PNGs so that a failure costs nothing.
#pragma once

#include <sys/stat.h>

#include "common.h"

typedef struct { const char *path; Buffer png; } NamedPng;

// Writes each PNG to its path, or stops with every old file as it was and no new one. The exceptions are what has
// gone to a pipe or a device, and a file that another program has added to since.
//
// `inputs` has the file that each PNG was made from, since those are the only pictures that may be replaced.
// This sorts them.
void save(const NamedPng *pngs, struct stat *inputs, size_t count);
