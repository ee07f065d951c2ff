# palette

A library for C that reduces a full-color image to at most 256 colors, for small displays and sprite tools. It picks the palette from the image's own colors by splitting the most varied group again and again, keeps your reserved colors in the first slots, and dithers everything but flat areas. It does no file handling.

## Try it
This builds the library and a small converter, and turns a sample picture into an indexed PNG of 32 colors, with black and white reserved. The converter reads PPM and PAM.

    stet release --lib c palette.stet -o dist/c
    cc -O2 -iquote dist/c hosts/c/reduce.c dist/c/libpalette.a -pthread -o dist/reduce
    cc -O2 hosts/c/scene.c -lm -o dist/scene
    dist/scene > dist/scene.pam
    dist/reduce dist/scene.pam dist/scene.png 32 000000 ffffff

## Call it
Build this in the same way as reduce.c. dist/c/palette.h describes the types and the failures.

```c
#include <stdio.h>
#include "palette.h"

int main(void) {
  // Red, green, blue and alpha, row by row. The last pixel is transparent.
  palette_Color pixels[] = {{250, 0, 0, 255}, {240, 0, 0, 255}, {230, 0, 0, 255}, {0, 0, 0, 0}};
  palette_Image image = {.pixels = {pixels, 4}, .width = 2, .height = 2};
  palette_Color reserved[] = {{255, 255, 255, 255}};
  uint8_t indexes[4];

  palette_ColorListOrProblem result =
      palette_quantize(&image, 3, (palette_ColorSlice){reserved, 1}, (palette_MutableBytes){indexes, 4});
  if (result.kind == palette_ColorListOrProblem_failed) return 1;  // result.failed says why.

  // The palette is white, transparent and one red, so this prints "2 2 2 1, red 240".
  printf("%d %d %d %d, red %d\n", indexes[0], indexes[1], indexes[2], indexes[3], result.ok.data[2].red);
  palette_drop_ColorList(&result.ok);
}
```

The size counts every entry, and the palette is shorter if the image needs fewer. Running out of memory aborts the process, unless you call `palette_try_quantize`, as hosts/c/test.c does.

On one core, a 320x240 photo takes about 15 ms. A 12-megapixel one takes about 2 s and 110 MB, and noise of that size about 6 s and 650 MB.

## What's proved
These hold for every call that returns.
- If the image's colors fit beside the reserved ones, and the transparent entry if it needs one, every visible pixel comes back exactly.
- The palette begins with the reserved colors, and is no larger than you asked for.
- Every index names an entry, which is transparent just if its pixel is.
- The palette is worked out from the visible pixels, the size and the reserved colors. If a transparent color is reserved, nothing else counts. If none is, it also counts whether any pixel is transparent, since that takes a slot.
- Pixels of one color that are found to be flat all come back as one color. Finding them is only tested.
- A call is refused just if the dimensions or the number of indexes don't match the pixels, the size isn't from 1 to 256, or there's no room for the reserved colors and for a transparent and a visible entry where the image needs them. The indexes are then unchanged.

## What's only tested
- The search for the nearest entry, the dithering and the finding of flat areas, each against a plain version.
- Which colors are picked, and that opaque pixels stay opaque.
- That calls end and don't panic. Indexes and sums that aren't proved safe are checked at run time, and a failed check aborts as a lack of memory does.
- The programs in hosts/c, which test/hosts.sh runs.
