#include "png.h"

#include <string.h>

static void store_be32(uint8_t *to, uint32_t number) {
  for (int at = 0; at < 4; at++) to[at] = number >> (24 - 8 * at);
}

static uint32_t update_crc(uint32_t crc, const void *bytes, size_t size) {
  for (size_t at = 0; at < size; at++) {
    crc ^= ((const uint8_t *)bytes)[at];
    for (int bit = 0; bit < 8; bit++) crc = crc >> 1 ^ (0xedb88320 & -(crc & 1));
  }
  return crc;
}

static void write_chunk(Buffer *png, const char *kind, const void *bytes, size_t size) {
  uint8_t length[4], crc[4];
  store_be32(length, size);
  store_be32(crc, ~update_crc(update_crc(~0u, kind, 4), bytes, size));
  append(png, length, 4);
  append(png, kind, 4);
  append(png, bytes, size);
  append(png, crc, 4);
}

// Writes the rows as a zlib stream that isn't compressed, so that no other library is needed.
static void write_rows(Buffer *png, const uint8_t *indexes, size_t width, size_t height) {
  enum { block_limit = 65535 };
  static uint8_t block[5 + block_limit];
  uint32_t adler_low = 1, adler_high = 0;
  size_t size = 0;

  write_chunk(png, "IDAT", "\x78\x01", 2);
  for (size_t y = 0; y < height; y++) {
    for (size_t x = 0; x <= width; x++) {
      uint8_t byte = x == 0 ? 0 : *indexes++;  // Each row begins by saying that it has no filter.
      block[5 + size++] = byte;
      adler_low = (adler_low + byte) % 65521;
      adler_high = (adler_high + adler_low) % 65521;

      bool is_last = y == height - 1 && x == width;
      if (size < block_limit && !is_last) continue;
      memcpy(block, (uint8_t[]){is_last, size, size >> 8, ~size, ~size >> 8}, 5);
      write_chunk(png, "IDAT", block, 5 + size);
      size = 0;
    }
  }
  store_be32(block, adler_high << 16 | adler_low);
  write_chunk(png, "IDAT", block, 4);
}

Buffer make_png(palette_Image image, palette_ColorList palette, const uint8_t *indexes) {
  uint8_t header[13] = {[8] = 8, [9] = 3};  // Eight bits for each pixel, which are an index.
  store_be32(header, image.width);
  store_be32(header + 4, image.height);
  uint8_t colors[palette_max_size][3], alphas[palette_max_size];
  for (size_t slot = 0; slot < palette.size; slot++) {
    memcpy(colors[slot], &palette.data[slot], 3);
    alphas[slot] = palette.data[slot].alpha;
  }

  Buffer png = {0};
  append(&png, "\x89PNG\r\n\x1a\n", 8);
  write_chunk(&png, "IHDR", header, sizeof header);
  write_chunk(&png, "PLTE", colors, 3 * palette.size);
  write_chunk(&png, "tRNS", alphas, palette.size);
  write_rows(&png, indexes, image.width, image.height);
  write_chunk(&png, "IEND", "", 0);
  return png;
}
