# palette

This is a library for C that reduces a full-color image to at most 256 colors, for small displays and sprite tools. You pass it the pixels, a palette size and any colors that you want to reserve. It picks the rest of the palette from the image's own colors, and gives you an index for each pixel. It dithers the picture, but spares flat areas and whatever is drawn in a reserved color. It does no file handling.

## Call it
Save this as example.c, in this folder.

```c
#include <stdio.h>
#include "palette.h"

int main(void) {
  // Red, green, blue and alpha, row by row. The last pixel is transparent.
  palette_Color pixels[] = {{250, 0, 0, 255}, {240, 0, 0, 255}, {230, 0, 0, 255}, {0, 0, 0, 0}};
  palette_Image image = {.pixels = {pixels, 4}, .width = 2, .height = 2};
  palette_Color reserved[] = {{255, 255, 255, 255}};
  uint8_t indexes[4];

  palette_ColorListOrProblem result =
      palette_quantize(&image, 3, (palette_ColorSlice){reserved, 1}, (palette_MutableBytes){indexes, 4});
  if (result.kind == palette_ColorListOrProblem_failed) return 1;  // result.failed says why.

  // The palette is white, transparent and one red, so this prints "2 2 2 1, red 240".
  printf("%d %d %d %d, red %d\n", indexes[0], indexes[1], indexes[2], indexes[3], result.ok.data[2].red);
  palette_drop_ColorList(&result.ok);
}
```

Then build the library, and run the example.

    stet release --lib c palette.stet -o dist/c
    cc -O2 -iquote dist/c example.c dist/c/libpalette.a -pthread -o dist/example
    dist/example

The size counts every entry, including the transparent one, and the palette is shorter if the image needs fewer. dist/c/palette.h describes the types and the reasons for a refusal.

The indexes need memory of their own. If they overlap your other arrays, or memory runs out, the call aborts the process. To get a status instead, call `palette_try_quantize` or `palette_try_quantize_set`, and compile dist/c/palette_try.c with your program. hosts/c/test.c shows both.

## Convert a file
hosts/c/reduce.c is a small caller, which turns PPM and PAM pictures into indexed PNGs. These lines build it, draw a sample picture, and reduce that to 32 colors with black and white reserved.

    cc -O2 -iquote dist/c hosts/c/reduce.c hosts/c/converter/*.c dist/c/libpalette.a -pthread -o dist/reduce
    cc -O2 hosts/c/scene.c -lm -o dist/scene
    dist/scene > dist/scene.pam
    dist/reduce dist/scene.pam dist/scene.png 32 000000 ffffff

If the converter fails, it leaves your files as they were, and it won't replace a PPM or PAM that isn't one of its inputs. [NOTES.md](NOTES.md) has the exceptions, and the rules for links, pipes and devices.

## Sets and animations
`palette_quantize_set` gives any number of pictures one palette, and writes their indexes one picture after another. If you say that they're an animation, they need one width and one height, and a pixel that keeps its color doesn't flicker. Build this example as you did the first.

```c
#include <stdio.h>
#include "palette.h"

int main(void) {
  // Something black moves onto a gray background.
  palette_Color black = {0, 0, 0, 255}, white = {255, 255, 255, 255}, gray = {100, 100, 100, 255};
  palette_Color before[] = {gray, gray, gray}, after[] = {black, gray, gray}, reserved[] = {black, white};
  palette_Image frames[] = {{.pixels = {before, 3}, .width = 3, .height = 1},
                            {.pixels = {after, 3}, .width = 3, .height = 1}};
  uint8_t indexes[3 + 3];

  bool is_animation = true;
  palette_ColorListOrProblem result =
      palette_quantize_set((palette_ImageSlice){frames, 2}, is_animation, 2,
                           (palette_ColorSlice){reserved, 2}, (palette_MutableBytes){indexes, 6});
  if (result.kind == palette_ColorListOrProblem_failed) return 1;

  // This prints "010 010". As a plain set it would be "010 001", and the gray would flicker.
  printf("%d%d%d %d%d%d\n", indexes[0], indexes[1], indexes[2], indexes[3], indexes[4], indexes[5]);
  palette_drop_ColorList(&result.ok);
}
```

The converter takes an input and an output for each picture, and every PNG gets the whole palette. These lines convert a set of two sizes, and then the two frames from above.

    dist/scene 100 > dist/small.pam
    dist/reduce --set 32 000000 ffffff -- dist/scene.pam dist/scene.png dist/small.pam dist/small.png

    printf 'P6 3 1 255 ddddddddd' > dist/before.ppm
    printf 'P6 3 1 255 \0\0\0dddddd' > dist/after.ppm
    dist/reduce --frames 2 000000 ffffff -- dist/before.ppm dist/before.png dist/after.ppm dist/after.png

## What to expect
- An image *fits* if its colors all have room beside the reserved ones. It then comes back exactly.
- A pixel *matches* a reserved color if they differ by at most 1 in each channel, and dithering then gives it that color. So reserve the colors of your text, grids and outlines, and they won't be broken up.
- An area of one color is *flat* if it holds a 2x2 square and isn't a narrow band of a gradient. It gets its nearest entry, which needn't be its own color. To be sure of a color, reserve it.
- A pixel is *faint* if its alpha is from 1 to 7. If the image doesn't fit, its faint pixels are cleared, so that they come back transparent.
- A sprite's solid parts usually keep their colors, even if some of its soft edge has to turn solid.

NOTES.md gives these rules in full.

## Limits
- A very small palette can cost a solid part its color, and so can an edge that's much larger than the part. A 64x64 sprite in two colors, with a soft edge 16 pixels wide, keeps both from size 5 up, but only one at size 4.
- A few opaque pixels in a large area that isn't opaque may get a color that's far from their own. If they need the only opaque entry, that can recolor an area.
- Dithering can scatter dots of a far color. Reserving black can put solid dots in a soft shadow.
- With nothing reserved, two slots can go to near copies while a distant color gets none. A very large area that's two or more levels off a reserved color can also keep a slot from a few bright pixels.
- A smooth gradient comes back in bands if they're 32 pixels wide, or 8 where its steps are from 2 to 4, or 2 where they're larger. It also has a narrow undithered band where it runs through a reserved color.
- In a set, a large picture sways the palette more than a small one.
- In an animation, a pixel that changes at all, as with a camera's noise, may still flicker. One plain frame can put a solid bar across another's gradient.
- The converter reads only a file's first picture, and Ctrl-C can leave part of a set converted.

On one core, a 320x240 photo takes about 15 ms. A 12-megapixel one takes about 2 s and 110 MB, and noise of that size about 6 s and 650 MB. A set takes about as long as one picture of all its pixels, and an animation up to twice that. A set needs four more bytes for each pixel, and so does clearing faint ones. Reserving colors usually adds up to a third to a photo's time, but if most pixels each match dozens of them, a call can take three times as long.

## What's proved
The library is written in Stet, whose compiler proves these claims in palette.stet for every input. For a set, "the image" is all of its pictures' pixels, but each picture has its own dimensions and flat areas.
- Every call ends, and none panics. That doesn't cover running out of memory.
- A call is refused just if the dimensions or the number of indexes don't match the pixels, an animation's frames differ in width or height, the size isn't from 1 to 256, or there's no room for the reserved colors and for a transparent and a visible entry where the image needs them. The indexes are then unchanged.
- If the image fits, every visible pixel comes back exactly, even a faint one.
- If it doesn't fit, and there's room for a transparent entry and a visible one, just the pixels under alpha 8 come back transparent, and no faint color is picked.

In the rest, "the image" is what's left after any clearing of faint pixels.
- If that image fits, every visible pixel of it comes back exactly.
- The palette begins with the reserved colors, and then the transparent entry if one has to be added. Each other entry is a different visible color of the image, and isn't a reserved one. The palette has the size that you asked for, or less if every color has an entry.
- Every index names an entry, which is transparent just if its pixel is. An opaque pixel stays opaque if there's a slot to pick, or an opaque reserved color.
- Transparent pixels don't sway the palette, except that they take one slot if no transparent color is reserved.
- Every pixel of a flat area gets its nearest visible entry, so the area comes back as one color. For an opaque area that's the nearest opaque entry, if there is one. An area that was flat before the clearing comes back as one color too.
- A visible pixel whose color is reserved comes back in a reserved slot of just that color.
- If the image doesn't fit, a visible pixel that matches visible reserved colors gets the nearest of them. For an opaque pixel only opaque ones count, if the palette has an opaque entry. This doesn't cover a flat area, or an animation's pixel whose color is flat at that place in another frame.
- A color that matches is only picked if every visible color that matches none has an entry. Here an opaque color only matches an opaque one.
- A set or an animation gets the palette that one picture would with all its pixels, in the order given.
- In an animation, a place that has the same color in two frames has the same index in both.

The proofs stop at the C interface. They take it that your pointers and sizes are true, and that the indexes don't overlap your other arrays.

## What's only tested
- Nothing proves that the picked colors are good ones. They're compared with a plain version of the same method, and tried on drawn pictures.
- That solid parts and nearly opaque areas keep their colors is only tested. One step is proved, which weighs an opaque color against a group's entry. Only nearly opaque pixels can block a color that leaves less error, and the rest never lose more than the opaque pixels gain.
- Dithering is compared with a plain version. Tests also show that a match passes on no error, that each picture of a set is dithered by itself, and that the library clears faint pixels just as you would yourself.
- Only tests cover the weights that decide what's nearest, the order of the colors when they fit, which frame's index a place gets in an animation, and which reason a refusal gives.
- The `palette_try_` calls and all of the converter are only tested. Two tests bound the time that an animation and 255 reserved colors add, and the other times above were measured by hand.

To check all of this, run `stet prove --thorough`, and then `stet test --thorough --scripts`.
