#include "arguments.h"

#include <stdio.h>
#include <stdlib.h>
#include <string.h>

#include "common.h"

static _Noreturn void stop_with_usage(void) {
  fputs("usage: reduce IN.pam OUT.png SIZE [RRGGBB[AA] ...]\n"
        "       reduce --set SIZE [RRGGBB[AA] ...] -- IN.pam OUT.png [IN.pam OUT.png ...]\n"
        "       reduce --frames SIZE [RRGGBB[AA] ...] -- IN.pam OUT.png [IN.pam OUT.png ...]\n",
        stderr);
  exit(2);
}

Request parse_arguments(int argc, char **argv) {
  if (argc < 4) stop_with_usage();
  bool is_animation = !strcmp(argv[1], "--frames");
  if (!is_animation && strcmp(argv[1], "--set")) {
    return (Request){.paths = argv + 1, .picture_count = 1, .size = argv[3],
                     .colors = argv + 4, .color_count = argc - 4};
  }

  int dashes = 2;
  while (dashes < argc && strcmp(argv[dashes], "--")) dashes++;
  int path_count = argc - dashes - 1;
  if (dashes == 2 || path_count < 2 || path_count % 2) stop_with_usage();
  return (Request){.is_set = true, .is_animation = is_animation, .size = argv[2], .colors = argv + 3,
                   .color_count = dashes - 3, .paths = argv + dashes + 1, .picture_count = path_count / 2};
}

const char *input_path(Request request, size_t picture) { return request.paths[2 * picture]; }
const char *output_path(Request request, size_t picture) { return request.paths[2 * picture + 1]; }

static palette_Color parse_color(const char *text) {
  size_t digits = strlen(text);
  if ((digits != 6 && digits != 8) || strspn(text, "0123456789abcdefABCDEF") != digits) {
    stop(text, "a color is RRGGBB or RRGGBBAA, in hex");
  }
  uint32_t rgba = strtoul(text, NULL, 16);
  if (digits == 6) rgba = rgba << 8 | 255;
  return (palette_Color){.red = rgba >> 24, .green = rgba >> 16, .blue = rgba >> 8, .alpha = rgba};
}

palette_ColorSlice parse_colors(Request request) {
  palette_Color *colors = allocate(request.color_count + 1, sizeof *colors);
  for (size_t slot = 0; slot < request.color_count; slot++) colors[slot] = parse_color(request.colors[slot]);
  return (palette_ColorSlice){colors, request.color_count};
}
