#define _XOPEN_SOURCE 700

#include "picture.h"

#include <ctype.h>
#include <errno.h>
#include <stdio.h>
#include <string.h>

#include "common.h"

enum { word_capacity = 32 };

// Reads a header's next word, skipping comments, and leaves the space after it. It's empty at the end.
static const char *read_word(FILE *file) {
  static char word[word_capacity];
  size_t size = 0;
  for (int c; size < sizeof word - 1 && (c = getc(file)) != EOF;) {
    if (c == '#') while (c != '\n' && c != '\r' && c != EOF) c = getc(file);
    if (c > ' ') {
      word[size++] = c;
    } else if (size) {
      ungetc(c, file);
      break;
    }
  }
  word[size] = 0;
  return word;
}

// Whether the file ends here, or goes on to another picture. A last newline is let off, unless the
// first level was a space. That may have been the header's, and the newline a level.
static bool is_at_picture_end(FILE *file, uint8_t first_level) {
  int c = getc(file);
  if (c == '\n' && !isspace(first_level)) c = getc(file);
  return c == EOF || (c == 'P' && isdigit(getc(file)) && isspace(getc(file)));
}

palette_Image read_picture(const char *path, struct stat *found) {
  FILE *file = fopen(path, "rb");
  if (!file || fstat(fileno(file), found)) stop(path, strerror(errno));

  long width = -1, height = -1, depth = -1, max_level = -1;
  char kind[word_capacity] = "";
  const char *word = read_word(file);
  if (!strcmp(word, "P6")) {
    depth = 3;
    width = parse_number(read_word(file));
    height = parse_number(read_word(file));
    max_level = parse_number(read_word(file));
    getc(file);  // A PPM's pixels begin after one space.
  } else if (!strcmp(word, "P7")) {
    while (*(word = read_word(file)) && strcmp(word, "ENDHDR")) {
      if (!strcmp(word, "WIDTH")) width = parse_number(read_word(file));
      else if (!strcmp(word, "HEIGHT")) height = parse_number(read_word(file));
      else if (!strcmp(word, "DEPTH")) depth = parse_number(read_word(file));
      else if (!strcmp(word, "MAXVAL")) max_level = parse_number(read_word(file));
      else if (!strcmp(word, "TUPLTYPE")) strcpy(kind, read_word(file));
    }
    for (int c = 0; c != '\n' && c != EOF;) c = getc(file);  // A PAM's begin on the next line.
  }
  bool is_rgb = depth == 3 && (!*kind || !strcmp(kind, "RGB"));
  bool is_rgba = depth == 4 && (!*kind || !strcmp(kind, "RGB_ALPHA"));
  if (width < 1 || height < 1 || !(is_rgb || is_rgba) || max_level != 255) {
    stop(path, "not a binary PPM or PAM with 8-bit RGB or RGBA pixels");
  }

  size_t count = (size_t)width * height;
  palette_Color *pixels = allocate(count, sizeof *pixels);
  for (size_t at = 0; at < count; at++) {
    pixels[at].alpha = 255;
    if (fread(&pixels[at], depth, 1, file) != 1) stop(path, "the pixels are cut short");
  }
  if (!is_at_picture_end(file, pixels[0].red)) stop(path, "bytes are left over after the pixels");
  fclose(file);
  return (palette_Image){.pixels = {pixels, count}, .width = width, .height = height};
}
