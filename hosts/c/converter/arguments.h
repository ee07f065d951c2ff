// Reads the command line.
#pragma once

#include "palette.h"

// What the command line asks for. Its texts are as they were given, so that a message can quote them.
typedef struct {
  bool is_set, is_animation;
  const char *size;
  char **colors, **paths;  // `paths` has an input and then an output for each picture.
  size_t color_count, picture_count;
} Request;

// Prints the usage and exits with 2, unless the arguments have one of its forms.
Request parse_arguments(int argc, char **argv);

const char *input_path(Request request, size_t picture);
const char *output_path(Request request, size_t picture);

// Returns the colors to reserve, which the caller frees. It stops at one that's badly spelled.
palette_ColorSlice parse_colors(Request request);
