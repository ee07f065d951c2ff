// A small converter, from PPM or PAM pictures to indexed PNGs. This file has its call of the library.
// All of the file handling is in converter/.
#define _XOPEN_SOURCE 700

#include <signal.h>
#include <stdlib.h>

#include "converter/arguments.h"
#include "converter/common.h"
#include "converter/picture.h"
#include "converter/png.h"
#include "converter/save.h"
#include "palette.h"

static const char *const problems[] = {
    [palette_Problem_bad_dimensions] = "the width and height don't match the pixels",
    [palette_Problem_bad_index_count] = "there isn't one index for each pixel",
    [palette_Problem_bad_size] = "the size has to be from 1 to 256",
    [palette_Problem_no_room] = "that size is too small for the entries that have to be there",
    [palette_Problem_unequal_frames] = "its width and height aren't those of the first frame",
};

// Returns the argument that a refusal is about.
static const char *subject_of(palette_Problem problem, Request request, const palette_Image *images) {
  for (size_t at = 1; problem == palette_Problem_unequal_frames && at < request.picture_count; at++) {
    if (images[at].width != images[0].width || images[at].height != images[0].height) return input_path(request, at);
  }
  return request.size;
}

int main(int argc, char **argv) {
  Request request = parse_arguments(argc, argv);
  if (request.is_set) signal(SIGPIPE, SIG_IGN);  // Or a closed pipe would kill us with half a set written.

  palette_ColorSlice reserved = parse_colors(request);
  size_t count = request.picture_count, pixel_count = 0;
  palette_Image *images = allocate(count, sizeof *images);
  struct stat *inputs = allocate(count, sizeof *inputs);
  for (size_t at = 0; at < count; at++) {
    images[at] = read_picture(input_path(request, at), &inputs[at]);
    pixel_count += images[at].pixels.size;
  }

  // One picture is a set of one. The library returns the palette, and writes an index for each pixel.
  uint8_t *indexes = allocate(pixel_count, 1);
  palette_ColorListOrProblem result =
      palette_quantize_set((palette_ImageSlice){images, count}, request.is_animation, parse_number(request.size),
                           reserved, (palette_MutableBytes){indexes, pixel_count});
  if (result.kind == palette_ColorListOrProblem_failed) {
    stop(subject_of(result.failed, request, images), problems[result.failed]);
  }

  // Each picture's indexes follow the last one's.
  NamedPng *pngs = allocate(count, sizeof *pngs);
  for (size_t at = 0, from = 0; at < count; from += images[at++].pixels.size) {
    pngs[at] = (NamedPng){output_path(request, at), make_png(images[at], result.ok, indexes + from)};
  }
  palette_drop_ColorList(&result.ok);
  save(pngs, inputs, count);

  for (size_t at = 0; at < count; at++) {
    free(pngs[at].png.bytes);
    free((void *)images[at].pixels.data);
  }
  free(pngs);
  free(indexes);
  free(inputs);
  free(images);
  free((void *)reserved.data);
  return 0;
}
