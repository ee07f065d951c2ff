// Tests what only a caller in C can show: layouts, failures and ownership.
#include <stdio.h>
#include <stdlib.h>
#include <string.h>
#include <time.h>

#include "palette.h"

#define EXPECT(condition)                                           \
  do {                                                              \
    if (!(condition)) {                                             \
      printf("%s:%d: failed: %s\n", __FILE__, __LINE__, #condition); \
      exit(1);                                                      \
    }                                                               \
  } while (0)

_Static_assert(sizeof(palette_Color) == 4, "a color is four bytes");

static const palette_ColorSlice none_reserved = {NULL, 0};

static void test_plain_rgba_bytes_come_back(void) {
  const uint8_t rgba[] = {255, 0, 0, 255, 9, 9, 9, 0, 1, 2, 3, 4, 255, 0, 0, 255};
  palette_Image image = {.pixels = {(const palette_Color *)rgba, 4}, .width = 2, .height = 2};
  palette_Color white = {.red = 255, .green = 255, .blue = 255, .alpha = 255};
  uint8_t indexes[4];

  palette_ColorListOrProblem result =
      palette_quantize(&image, 4, (palette_ColorSlice){&white, 1}, (palette_MutableBytes){indexes, 4});

  const uint8_t entries[] = {255, 255, 255, 255, 0, 0, 0, 0, 255, 0, 0, 255, 1, 2, 3, 4};
  EXPECT(result.kind == palette_ColorListOrProblem_ok && result.ok.size == 4);
  EXPECT(memcmp(result.ok.data, entries, sizeof entries) == 0);
  EXPECT(memcmp(indexes, (uint8_t[]){2, 1, 3, 2}, 4) == 0);
  palette_drop_ColorList(&result.ok);
}

static void test_a_refusal_leaves_the_indexes_alone(void) {
  palette_Color pixels[] = {{.alpha = 255}, {.alpha = 0}};
  palette_Image image = {.pixels = {pixels, 2}, .width = 2, .height = 1};
  uint8_t indexes[] = {7, 7};

  palette_ColorListOrProblem result = palette_quantize(&image, 1, none_reserved, (palette_MutableBytes){indexes, 2});

  EXPECT(result.kind == palette_ColorListOrProblem_failed && result.failed == palette_Problem_no_room);
  EXPECT(indexes[0] == 7 && indexes[1] == 7);
}

static void test_an_empty_image_needs_no_memory(void) {
  palette_Image image = {.pixels = {NULL, 0}, .width = 0, .height = 0};
  palette_ColorListOrProblem result = palette_quantize(&image, 8, none_reserved, (palette_MutableBytes){NULL, 0});
  EXPECT(result.kind == palette_ColorListOrProblem_ok && result.ok.size == 0);
  palette_drop_ColorList(&result.ok);
}

// Noise has the most colors, so it takes the most time and memory.
static palette_Image noise(int width, int height) {
  size_t count = (size_t)width * height;
  palette_Color *pixels = malloc(count * sizeof *pixels);
  EXPECT(pixels);
  for (size_t at = 0; at < count; at++) {
    pixels[at] = (palette_Color){.red = rand(), .green = rand(), .blue = rand(), .alpha = rand()};
  }
  return (palette_Image){.pixels = {pixels, count}, .width = width, .height = height};
}

static void test_noise_fills_the_largest_palette(int width, int height) {
  palette_Image image = noise(width, height);
  palette_MutableBytes indexes = {malloc(image.pixels.size), image.pixels.size};
  palette_ColorListOrProblem result = palette_quantize(&image, palette_max_size, none_reserved, indexes);

  EXPECT(result.kind == palette_ColorListOrProblem_ok && result.ok.size == palette_max_size);
  for (size_t at = 0; at < indexes.size; at++) {
    uint8_t before = image.pixels.data[at].alpha, after = result.ok.data[indexes.data[at]].alpha;
    EXPECT((after == 0) == (before < 8) && (after == 255 || before < 255));
  }
  palette_drop_ColorList(&result.ok);
  free(indexes.data);
  free((void *)image.pixels.data);
}

static void test_a_caller_can_survive_running_out_of_memory(void) {
  static uint8_t indexes[200 * 200];
  palette_Image image = noise(200, 200);
  palette_MutableBytes out = {indexes, sizeof indexes};
  palette_ColorListOrProblem result;

  palette_Heap small = {.limit = 100 << 10};
  EXPECT(palette_try_quantize(&small, &image, 32, none_reserved, out, &result) == palette_OUT_OF_MEMORY);

  palette_Heap ample = {.limit = 10 << 20};
  EXPECT(palette_try_quantize(&ample, &image, 32, none_reserved, out, &result) == palette_RETURNED);
  EXPECT(result.kind == palette_ColorListOrProblem_ok && result.ok.size == 32);
  palette_free_heap(&ample);  // This frees the palette too.
  free((void *)image.pixels.data);
}

// This slides three indexes along memory that has the pixels in bytes 4..16, and the reserved colors in 20..28.
static void test_any_overlap_gives_a_status_and_writes_nothing(void) {
  uint8_t before[32], memory[32];
  for (size_t at = 0; at < sizeof before; at++) before[at] = 100 + at;
  palette_Image image = {.pixels = {(palette_Color *)(memory + 4), 3}, .width = 3, .height = 1};
  palette_ColorSlice reserved = {(palette_Color *)(memory + 20), 2};

  for (size_t from = 0, to = 3; to <= sizeof memory; from++, to++) {
    memcpy(memory, before, sizeof memory);
    palette_ColorListOrProblem result;
    palette_Heap heap = {0};
    palette_TryStatus status =
        palette_try_quantize(&heap, &image, 5, reserved, (palette_MutableBytes){memory + from, 3}, &result);

    bool overlaps = (from < 16 && to > 4) || (from < 28 && to > 20);
    EXPECT((status != palette_RETURNED) == overlaps);
    EXPECT(!overlaps || strstr(palette_stopped(), "overlaps"));
    EXPECT(memcmp(memory + from, overlaps ? before + from : (uint8_t[]){2, 3, 4}, 3) == 0);
    EXPECT(memcmp(memory, before, from) == 0 && memcmp(memory + to, before + to, sizeof memory - to) == 0);
    palette_free_heap(&heap);
  }
}

static void test_a_set_has_its_indexes_one_picture_after_another(void) {
  palette_Color red = {255, 0, 0, 255}, blue = {0, 0, 255, 255}, first[] = {red, blue}, second[] = {blue, red};
  palette_Image images[] = {{.pixels = {first, 2}, .width = 2, .height = 1},
                            {.pixels = {second, 2}, .width = 1, .height = 2}};
  palette_ImageSlice set = {images, 2};
  uint8_t indexes[] = {7, 7, 7, 7};
  palette_MutableBytes out = {indexes, 4};

  palette_ColorListOrProblem result = palette_quantize_set(set, true, 2, none_reserved, out);
  EXPECT(result.kind == palette_ColorListOrProblem_failed && result.failed == palette_Problem_unequal_frames);
  EXPECT(memcmp(indexes, (uint8_t[]){7, 7, 7, 7}, 4) == 0);

  result = palette_quantize_set(set, false, 2, none_reserved, out);
  EXPECT(result.kind == palette_ColorListOrProblem_ok && result.ok.size == 2);
  EXPECT(memcmp(indexes, (uint8_t[]){0, 1, 1, 0}, 4) == 0);
  palette_drop_ColorList(&result.ok);

  result = palette_quantize_set((palette_ImageSlice){NULL, 0}, true, 2, (palette_ColorSlice){&red, 1},
                                (palette_MutableBytes){NULL, 0});
  EXPECT(result.kind == palette_ColorListOrProblem_ok && result.ok.size == 1);
  palette_drop_ColorList(&result.ok);
}

// This raises the limit until the call returns, so it runs out at many points on the way.
static void test_a_set_can_survive_running_out_of_memory(bool is_animation) {
  static uint8_t indexes[3 * 40 * 40];
  palette_Image image = noise(40, 40), images[] = {image, image, image};
  palette_TryStatus status = palette_OUT_OF_MEMORY;

  for (size_t limit = 1 << 10; status == palette_OUT_OF_MEMORY; limit += 1 << 10) {
    palette_Heap heap = {.limit = limit};
    palette_ColorListOrProblem result;
    status = palette_try_quantize_set(&heap, (palette_ImageSlice){images, 3}, is_animation, 32, none_reserved,
                                      (palette_MutableBytes){indexes, sizeof indexes}, &result);
    EXPECT(limit < 10 << 20 && (status == palette_OUT_OF_MEMORY || limit > 1 << 10));
    EXPECT(status == palette_OUT_OF_MEMORY ||
           (status == palette_RETURNED && result.kind == palette_ColorListOrProblem_ok && result.ok.size == 32));
    palette_free_heap(&heap);
  }
  free((void *)image.pixels.data);
}

static bool is_overlap(const uint8_t *a, size_t a_size, const void *b, size_t b_size) {
  return a < (const uint8_t *)b + b_size && (const uint8_t *)b < a + a_size;
}

// This slides four indexes along memory that has each of a set's other arrays, with gaps between them.
static void test_any_overlap_in_a_set_gives_a_status_and_writes_nothing(bool is_animation) {
  struct {
    uint8_t gap_0[8];
    palette_Image images[2];
    palette_Color gap_1[2], first[2], gap_2[2], second[2], gap_3[2], reserved, gap_4[3];
  } before = {.first = {{1, 1, 1, 255}, {2, 2, 2, 255}}, .second = {{3, 3, 3, 255}, {4, 4, 4, 255}}}, memory;
  before.images[0] = (palette_Image){.pixels = {memory.first, 2}, .width = 2, .height = 1};
  before.images[1] = (palette_Image){.pixels = {memory.second, 2}, .width = 2, .height = 1};

  for (size_t from = 0; from + 4 <= sizeof memory; from++) {
    memcpy(&memory, &before, sizeof memory);
    uint8_t *indexes = (uint8_t *)&memory + from;
    palette_ColorListOrProblem result;
    palette_Heap heap = {0};
    palette_TryStatus status =
        palette_try_quantize_set(&heap, (palette_ImageSlice){memory.images, 2}, is_animation, 5,
                                 (palette_ColorSlice){&memory.reserved, 1}, (palette_MutableBytes){indexes, 4}, &result);

    bool overlaps = is_overlap(indexes, 4, memory.images, sizeof memory.images) ||
                    is_overlap(indexes, 4, memory.first, 8) || is_overlap(indexes, 4, memory.second, 8) ||
                    is_overlap(indexes, 4, &memory.reserved, 4);
    EXPECT((status != palette_RETURNED) == overlaps);
    if (!overlaps) {
      EXPECT(memcmp(indexes, (uint8_t[]){1, 2, 3, 4}, 4) == 0);
      memset(indexes, 0, 4);
    }
    EXPECT(memcmp(&memory, &before, sizeof memory) == 0);
    palette_free_heap(&heap);
  }
}

// Returns the processor's time, which other work on the machine sways less than it does the clock's.
static clock_t time_of(palette_ImageSlice images, bool is_animation, palette_ColorSlice reserved,
                       palette_MutableBytes indexes) {
  clock_t start = clock();
  palette_ColorListOrProblem result = palette_quantize_set(images, is_animation, 256, reserved, indexes);
  EXPECT(result.kind == palette_ColorListOrProblem_ok && result.ok.size == 256);
  palette_drop_ColorList(&result.ok);
  return clock() - start;
}

static void test_a_long_animation_takes_at_most_twice_as_long_as_a_set(void) {
  enum { count = 10000, side = 32, area = side * side };
  static palette_Image frames[count];
  static uint8_t indexes[count * area];
  palette_Color *pixels = (palette_Color *)noise(area, count).pixels.data;
  for (size_t at = 0; at < sizeof indexes; at++) pixels[at].alpha = 255;
  for (size_t at = 0; at < count; at++) {
    frames[at] = (palette_Image){.pixels = {pixels + at * area, area}, .width = side, .height = side};
  }

  palette_ImageSlice images = {frames, count};
  palette_MutableBytes out = {indexes, sizeof indexes};
  EXPECT(time_of(images, true, none_reserved, out) <= 2 * time_of(images, false, none_reserved, out));
  free(pixels);
}

// The picture has few colors, so that picking them doesn't hide the time that matching takes.
static void test_reserving_255_colors_at_most_doubles_the_time(void) {
  palette_Image image = noise(2000, 1000);
  palette_Color *pixels = (palette_Color *)image.pixels.data;
  for (size_t at = 1000; at < image.pixels.size; at++) pixels[at] = pixels[rand() % 1000];

  palette_ImageSlice images = {&image, 1};
  palette_ColorSlice reserved = {pixels, 255};
  palette_MutableBytes out = {malloc(image.pixels.size), image.pixels.size};
  clock_t with = 0, without = 0;
  for (int round = 0; round < 5; round++) {
    with += time_of(images, false, reserved, out);
    without += time_of(images, false, none_reserved, out);
  }
  EXPECT(with <= 2 * without);
  free(out.data);
  free(pixels);
}

int main(void) {
  test_plain_rgba_bytes_come_back();
  test_a_refusal_leaves_the_indexes_alone();
  test_an_empty_image_needs_no_memory();
  test_noise_fills_the_largest_palette(1920, 1080);
  test_noise_fills_the_largest_palette(100000, 1);
  test_noise_fills_the_largest_palette(1, 100000);
  test_a_caller_can_survive_running_out_of_memory();
  test_any_overlap_gives_a_status_and_writes_nothing();
  test_a_set_has_its_indexes_one_picture_after_another();
  for (int is_animation = 0; is_animation < 2; is_animation++) {
    test_a_set_can_survive_running_out_of_memory(is_animation);
    test_any_overlap_in_a_set_gives_a_status_and_writes_nothing(is_animation);
  }
  test_a_long_animation_takes_at_most_twice_as_long_as_a_set();
  test_reserving_255_colors_at_most_doubles_the_time();
  return 0;
}
