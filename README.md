# palette

A library for C that reduces a full-color image to at most 256 colors, for small displays and sprite tools. It picks the palette from the image's own colors by splitting the most varied group again and again, keeps your reserved colors in the first slots, and dithers everything but flat areas and what's drawn in a reserved color. A set of sprites or an animation's frames can share one palette. It does no file handling.

## Try it
This builds the library and a small converter, and turns a sample picture into an indexed PNG of 32 colors, with black and white reserved. The converter reads PPM and PAM, and leaves your old PNG as it was if it can't write the new one.

    stet release --lib c palette.stet -o dist/c
    cc -O2 -iquote dist/c hosts/c/reduce.c hosts/c/converter/*.c dist/c/libpalette.a -pthread -o dist/reduce
    cc -O2 hosts/c/scene.c -lm -o dist/scene
    dist/scene > dist/scene.pam
    dist/reduce dist/scene.pam dist/scene.png 32 000000 ffffff

The converter won't replace an ordinary file that begins with P6 or P7, unless that file is also one of the run's inputs, by any name. It exits with 1, names the first such output and writes nothing, even to a pipe. So a slip such as `reduce --frames 16 -- *.pam` costs you no picture. That's all that it protects: an input that you also give as an output is replaced, and so is any other kind of file, or one that it can't read.

An output may be a pipe, a device or /dev/stdout. If /dev/stdout or /dev/fd/N is an ordinary file, the PNG goes where any program's output would, so `>> log` adds to the log, whatever that begins with. A failure takes the PNG back, unless another program has added to the file since. A pipe that's given twice gets its PNGs in the order given, and its reader sees the end only after the last.

## Call it
Build this in the same way as reduce.c. dist/c/palette.h describes the types and the failures.

```c
#include <stdio.h>
#include "palette.h"

int main(void) {
  // Red, green, blue and alpha, row by row. The last pixel is transparent.
  palette_Color pixels[] = {{250, 0, 0, 255}, {240, 0, 0, 255}, {230, 0, 0, 255}, {0, 0, 0, 0}};
  palette_Image image = {.pixels = {pixels, 4}, .width = 2, .height = 2};
  palette_Color reserved[] = {{255, 255, 255, 255}};
  uint8_t indexes[4];

  palette_ColorListOrProblem result =
      palette_quantize(&image, 3, (palette_ColorSlice){reserved, 1}, (palette_MutableBytes){indexes, 4});
  if (result.kind == palette_ColorListOrProblem_failed) return 1;  // result.failed says why.

  // The palette is white, transparent and one red, so this prints "2 2 2 1, red 240".
  printf("%d %d %d %d, red %d\n", indexes[0], indexes[1], indexes[2], indexes[3], result.ok.data[2].red);
  palette_drop_ColorList(&result.ok);
}
```

The size counts every entry, and the palette is shorter if the image needs fewer. The indexes need memory of their own, so you can't convert in place.

Running out of memory aborts the process, and so do indexes that overlap the pixels or the reserved colors. To get a status instead, call `palette_try_quantize`, as hosts/c/test.c does, and compile dist/c/palette_try.c with your program. If the indexes overlap, it writes to none of your arrays.

On one core, a 320x240 photo takes about 15 ms. A 12-megapixel one takes about 2 s and 110 MB, and noise of that size about 6 s and 650 MB. Clearing faint pixels takes four more bytes for each pixel.

## Thin lines and text
Reserve the colors of your text, grids and outlines, and dithering won't break them up. A pixel matches a reserved color if they differ by at most 1 in each of red, green, blue and alpha, before any error is added. It then gets that color's slot, takes no error and passes none on. If it matches several, it gets the nearest, and the first of any that tie. Picked colors aren't matched. A color that matches is only picked if every color that matches none has an entry, so an export that's one level off costs you no slot that another color needs. That goes for one picture, a set and an animation.

These come before a match:
- A picture whose colors fit comes back exactly, so its 129 stays 129 though 128 is reserved.
- A flat area gets its nearest entry, which may be nearer than the color that it matches. In an animation, so do the other frames that have its color at the same place.
- A transparent or cleared pixel matches nothing. An opaque one doesn't match a color of alpha 254, unless the palette has no opaque entry.

Reserving colors usually adds up to a third to a photo's time, and matching them up to about 25 microseconds to a call. If most pixels each match dozens of reserved colors, a call can take about twice as long.

## Soft edges
A sprite's solid parts usually keep their colors, even if some of its edge has to turn solid. Similar colors share one entry, and if that isn't opaque, the opaque pixels among them have to go to some other. So an opaque color takes its place if they gain more by that than the rest lose, in squared distance.
- A soft pixel, whose alpha is under 240, counts once, as an opaque one does.
- A nearly opaque pixel, with an alpha from 240 to 254, counts 16 times, so that a banner of alpha 254 doesn't take the color of what's beside it.
- The rest, each counted once, never lose more than the opaque pixels gain. So a few solid pixels can't outvote a large soft area.

That goes for one picture, a set and an animation. A very small palette can still cost a solid part its color, and so can an edge that's much larger than the part. A 64x64 sprite that's half orange and half purple, with an edge 16 pixels wide, keeps both from size 5 up, but only one at size 4. To be sure of a color, reserve it.

## Sets and animations
`palette_quantize_set` takes any number of pictures, each of its own width and height. It gives them the palette that one picture would get if it had all their pixels, and dithers each by itself. There's one array of indexes, with the first picture's, then the second's, and so on.

Pass `true` to say that the set is an animation, whose frames need one width and one height. Frames that have the same color at the same place then get one index there, even if they aren't neighbors. It's the index from the first of them in which that pixel is flat, or else from the first of them.

```c
#include <stdio.h>
#include "palette.h"

int main(void) {
  // Something black moves onto a gray background.
  palette_Color black = {0, 0, 0, 255}, white = {255, 255, 255, 255}, gray = {100, 100, 100, 255};
  palette_Color before[] = {gray, gray, gray}, after[] = {black, gray, gray}, reserved[] = {black, white};
  palette_Image frames[] = {{.pixels = {before, 3}, .width = 3, .height = 1},
                            {.pixels = {after, 3}, .width = 3, .height = 1}};
  uint8_t indexes[3 + 3];

  bool is_animation = true;
  palette_ColorListOrProblem result =
      palette_quantize_set((palette_ImageSlice){frames, 2}, is_animation, 2,
                           (palette_ColorSlice){reserved, 2}, (palette_MutableBytes){indexes, 6});
  if (result.kind == palette_ColorListOrProblem_failed) return 1;

  // This prints "010 010". As a plain set it would be "010 001", and the gray would flicker.
  printf("%d%d%d %d%d%d\n", indexes[0], indexes[1], indexes[2], indexes[3], indexes[4], indexes[5]);
  palette_drop_ColorList(&result.ok);
}
```

`palette_try_quantize_set` gives a status if memory runs out, or if the indexes overlap the list of pictures, any picture's pixels or the reserved colors.

The converter takes an input and an output for each picture, and every PNG gets the whole palette. If it reports a failure, every old file is as it was and there's no new one. Only what has gone to a pipe or a device can't be taken back, or to a file that another program has added to since.

    dist/reduce --set 32 000000 ffffff -- hero.pam hero.png tree.pam tree.png
    dist/reduce --frames 32 -- walk1.pam walk1.png walk2.pam walk2.png

A set takes about as long as one picture of all its pixels, plus a few microseconds for each picture, and four more bytes for each pixel. 10,000 frames of noise, each 32x32, take about 4.5 s as a set and 5 s as an animation.

## Limits
A pixel whose alpha is from 1 to 7 is faint. If the image's colors don't all fit, its faint pixels are cleared: you get the answer that you would if they had alpha 0, so long as there's room for a transparent entry. From alpha 8 up, a pixel counts in full, and may come back solid.

Opaque pixels count no more than others in picking, so a few of them in a large area that's soft or nearly opaque may get an opaque entry that's far from their color. If no entry would be opaque, they take the slot that's least missed, and at a small size that can recolor an area.

Colors that are two or more levels off a reserved one match nothing. They give up their slot if another color gains more by it, so a very large area of one can still keep a slot from a few bright pixels.

An area of one color is flat, and so isn't dithered, if it holds a 2x2 square and is large for its border. It needs 16 pixels for each pixel's side of border where the largest change in a channel is 1, and 4 for each side where it's 2, 3 or 4. So a smooth gradient's bands are dithered until they're 32 pixels wide, and stripes that differ by 2 to 4 are flat from 8. An enlarged gradient with steps over 4 comes back in bands.

A smooth gradient that runs through a reserved color has a narrow undithered band there, since those pixels match it.

In an animation, a pixel that changes at all, as with a camera's noise, may still flicker. In any set, colors count by their pixels, so a large picture sways the palette more than a small one.

## What's proved
These are claims on `quantize` and `quantize_set`, in palette.stet. For a set or an animation, "the image" is all of its pictures' pixels together, but each picture has its own dimensions and flat areas.
- Every call ends, and none panics, whatever the image and the size. That doesn't cover running out of memory, or say how long a call takes.
- A call is refused just if the dimensions or the number of indexes don't match the pixels, an animation's frames differ in width or height, the size isn't from 1 to 256, or there's no room for the reserved colors and for a transparent and a visible entry where the image needs them. The indexes are then unchanged.
- If the image's colors fit beside the reserved ones, and the transparent entry if it needs one, every visible pixel comes back exactly, even a faint one.
- If they don't fit, and there's room for a transparent entry and a visible one, just the pixels under alpha 8 come back transparent, and no faint color is picked.

In the rest, "the image" is what's left once its faint pixels are made transparent. That isn't done if its colors already fit, or if the call would then be refused.
- If that image fits, every visible pixel of it comes back exactly.
- The palette begins with the reserved colors, and then the transparent entry if one has to be added. Each other entry is a different visible color of the image, and isn't a reserved one. The palette has the size that you asked for, or less if every color already has an entry. An entry may go unused.
- If a picked color matches a reserved one, every visible color of the image that matches none has an entry. Here an opaque color only matches an opaque one.
- Every index names an entry, which is transparent just if its pixel is, and is then the first such entry. An opaque pixel stays opaque if there's a slot to pick, or an opaque reserved color.
- The palette is worked out from the visible pixels, the size and the reserved colors. If a transparent color is reserved, nothing else counts. If none is, it also counts whether any pixel is transparent, since that takes a slot.
- Every pixel of a flat area gets its nearest visible entry, so the area comes back as one color. For an opaque area that's the nearest opaque entry, if there is one. An area that was flat before the clearing comes back as one color too. Limits, above, says what a flat area is, and "nearest" is by `distance` in color.stet.
- A visible pixel whose color is reserved comes back in a reserved slot of just that color.
- If the image doesn't fit, a visible pixel that matches reserved colors gets the nearest of them, and the first of any that tie. Only visible reserved colors count, and for an opaque pixel only opaque ones, if the palette has any opaque entry. This doesn't cover a flat area, which takes in any thin line of its color that's joined to it. Nor does it cover an animation's pixel whose color is flat at that place in another frame.
- A set or an animation gets the palette that one picture would with all its pixels, in the order given.
- In an animation, a place that has the same color in two frames has the same index in both.

The proofs stop at the C interface. They take it that your pointers and sizes are true, and that the indexes don't overlap your other arrays.

## What's only tested
- Which of the image's colors are picked when they don't all fit, but for the rule that matches come last. That's compared with a plain version of the same method, through `quantize`. Drawn pictures test that a few opaque pixels don't recolor a large area, that solid parts keep their colors beside soft ones, and that near copies of reserved colors leave the slots to bright ones. Nothing proves that the picks are good ones.
- The rule on soft edges, but for one step. `is_worth_it`, in entries.stet, weighs an opaque color against a group's entry. It's proved to accept one that leaves less error, unless what the nearly opaque pixels lose, counted 16 times, outweighs that. It's also proved never to cost the rest more than the opaque pixels gain. Finding the groups and the colors to weigh is only tested, and so is the protection of nearly opaque areas.
- The dithering of pixels that are neither flat nor a match, against a plain version, and that it's the same as if you had cleared the faint pixels yourself.
- That a pixel that matches passes on no error.
- That each picture of a set is dithered by itself, and which frame's index a place gets in an animation, where the pixel is flat in none.
- The weights in `distance`, the order of the colors when they fit, and which reason a refusal gives.
- Running out of memory and overlapping indexes under `palette_try_quantize` and `palette_try_quantize_set`, how long an animation or 255 reserved colors take, and the programs in hosts/c, which test/hosts.sh runs. So all that's said here of the converter's files and pipes is only tested.
