// Reads a PPM or a PAM.
#pragma once

#include <sys/stat.h>

#include "palette.h"

// Returns the file's first picture, whose pixels the caller frees, or stops. Sets `found` to the file that was read.
palette_Image read_picture(const char *path, struct stat *found);
