# Notes

## Rules that must always hold
For a set or an animation, "my picture" is all of its pictures' pixels together, and what's said of `palette_quantize` goes for `palette_quantize_set`.

1. **Exact.** If my picture's colors fit beside the reserved ones, I get it back unchanged, faint pixels and all.
2. **Reserved.** My reserved colors are in the first slots, just as I gave them.
3. **Real entries.** Every index names an entry of the palette, and the palette is no larger than I asked for.
4. **Transparent.** A transparent pixel stays transparent, and no other pixel becomes so.
5. **No influence.** Whatever is hidden under transparent pixels, and wherever they are, I get the same palette. If I reserve a transparent color, that holds however many there are, even none. If I don't, the first one takes a slot, and more change nothing.
6. **Flat.** A flat area comes back as one color, with no speckles, in every picture and every frame.
7. **Refusal.** I'm refused only if my request can't be met, and then nothing of mine is written to.
8. **From the image.** Each picked entry is a color that my picture has, and never an average. None is picked twice, or is a reserved color, and no slot is left empty while a color goes without.
9. **Opaque.** An opaque pixel stays opaque, unless no slot is left to pick and no reserved color is opaque.
10. **No crash.** Whatever I ask, the call ends, and `palette_try_quantize` doesn't abort my program. If my indexes overlap my pixels, my reserved colors or my list of pictures, it gives a status and writes to none of my arrays. It gives a status if memory runs out, too. Only those two things can abort the plain `palette_quantize`.
11. **Faint.** A pixel is faint if its alpha is from 1 to 7. If my picture's colors don't fit, and there's room for a transparent entry, I get the answer that I would if its faint pixels had alpha 0, even those whose color is reserved. So they come back transparent, and sway the palette no more than transparent ones. The other rules then speak of that cleared picture, which may fit. But a refusal goes by the picture as I gave it, and my reserved colors are never cleared. A partly transparent pixel that isn't cleared is a visible color of four channels, which counts in full and may become opaque.
12. **Output.** After the converter reports a failure, every old file is as it was, and there's no new one. It can write through a link, or to a pipe or a device. There are two exceptions. What has gone to a pipe or a device can't be taken back. And a file that another program has added to since the PNG was written is left as it is, since cutting the PNG out would lose what was added. The message then says that it couldn't be put back.
13. **One palette.** A set gets the palette that one picture would if it had all their pixels, in the order given. A set of one gets that picture's indexes too.
14. **No flicker.** In an animation, a place that has the same color in two frames has the same index in both.
15. **Matches.** Dithering never takes a pixel off the reserved color that it matches. They match if they differ by at most 1 in each channel before any error is added, and rules 4 and 9 let the pixel have that color. So nothing transparent or cleared matches, and an opaque pixel doesn't match a color of alpha 254 if the palette has an opaque entry. Picked colors aren't matched. Of several matches, a pixel gets the nearest, and the first of any that tie. There are two exceptions. A picture that fits comes back exactly, by rule 1. A flat pixel gets its nearest entry, and in an animation so does each pixel that has its color at the same place, by rules 6 and 14.
16. **Matches last.** No slot goes to a color that matches a reserved one, while a color that matches none has no entry. Those that match fill any slots that are left, and come after the others unless the picture fits. Such an entry may go unused. If no pixel matches, matching changes neither my palette nor any index.
17. **Originals.** The converter never replaces a readable PPM or PAM, unless it's also an input.
18. **Open files.** If /dev/stdout or /dev/fd/N is an ordinary file, the PNG goes where any program's output would: after what was written before, and before what's written next.
19. **Pipes.** A pipe's reader gets all of that pipe's PNGs, in the order given, and sees the end only after the last.
20. **Soft pixels.** A visible pixel is soft if its alpha is under 240, and nearly opaque from 240 to 254. In choosing a group's entry, a soft pixel counts no more than an opaque one. If that entry isn't opaque, the group's opaque pixels get another that is. An opaque color stands for the group instead only if the opaque pixels gain more by it than the rest lose, with a nearly opaque pixel's loss or gain counted 16 times. Even then the rest, each counted once, never lose more than the opaque pixels gain. So a few pixels that are solid or nearly so can't turn a large soft area solid.

## Other rules
### The palette
- Every transparent pixel gets the first reserved color whose alpha is 0, and the color under it isn't kept. If there's none, (0, 0, 0, 0) is added right after the reserved colors.
- A color that's reserved twice keeps both slots. Of entries that are equally near, a pixel gets the first.
- When the colors fit, they follow in the order that they first appear.
- An image with no pixels is accepted, and gets just the reserved colors. So does an empty set or animation.
- Colors are compared and mixed as their bytes are, with no gamma correction. Squared differences in red, green, blue and alpha count 3, 4, 2 and 9 times.
- Colors count by how many pixels they have, both in splitting a group and in choosing its entry.
- If no entry would be opaque and a pixel is, an opaque color takes the slot that's least missed.
- A group of colors that's near a reserved one gives up its slot, if splitting another group gains more. It can still be split itself, so a bright color that's in it can win a slot. Gains and losses are measured from the groups' centers, and the search for them is bounded, so a close trade can be missed.

### The indexes
- An area is all the pixels of one visible color that are joined by their sides. It's flat if it holds a 2x2 square, and has the pixels that its border needs. Each pixel's side of border needs 16 if the largest change in a channel is 1, and 4 if it's 2, 3 or 4. Those needs add up. A side needs none if the change is larger, or if it's beside a transparent pixel or the picture's edge.
- The whole of each error is passed on by Floyd and Steinberg's weights, along rows that run each way in turn. Errors don't enter or leave a pixel that's flat, is transparent or matches a reserved color, or pass between an opaque pixel and a partly transparent one.
- In each picture of a set, the first row runs rightward. No error or flat area crosses from one picture to another.
- An animation gets the indexes that it would as a set, but for this. Frames that have the same color at the same place all get the index from the first of them in which that pixel is flat, or from the first of them if it's flat in none.

### Refusals
- A request with several faults is refused for the first of these: any picture's dimensions, the number of indexes, unequal frames, the size, and room. It's a set's total of indexes that's checked, and frames are compared even if they have no pixels.

### The converter
- It takes a first argument of --set or --frames as a form, so a single input of that name has to be given as ./--set. Arguments of no form get the usage, and it exits with 2.
- It exits with 1 after any other failure that it reports. Of several faults it reports the first of these: a color, an input, the library's refusal, and an output. Given unequal frames, it names the first input that differs from the first frame.
- It refuses a PAM unless it's RGB of depth 3 or RGB_ALPHA of depth 4. One that names no tuple type goes by its depth.
- It refuses a picture that's followed by stray bytes, since its colors may be shifted, as they are if a PPM's header ends in CR LF. A last newline is let off, unless the pixels begin with a byte that could be a space in the header.
- Rule 17 protects any ordinary file that begins with P6 or P7, and an input counts by any of its names. The converter names the first such output, and writes nothing, even to a pipe. Adding to a picture's end replaces none of it, so `reduce in.pam /dev/stdout 4 >> other.pam` is allowed, though that picture then can't be read.
- It fails if one ordinary file is given as two outputs, by any names. A pipe or a device may be given twice, and an output may be one of the inputs.
- It writes to pipes and devices only once every file's bytes are written, and in the order given. So a pipe that's given twice stays open until the outputs between have been taken, unless the converter is out of descriptors, and then it gets all of its PNGs at once. With a set, a pipe that nobody reads any more is a reported failure.
- A link to /dev/stdout or /dev/fd/N counts as that descriptor. One that's only open for reading fails. After a failure, its position is put back along with its bytes.
- It writes a new file beside the old one and then renames it, so the disk needs room for both, and for a set, room for all of them. The owner and the mode are kept, but not extended attributes or ACLs. If it's killed meanwhile, files whose names begin with .reduce- may be left.
- If a new file can't stand in for the old one, because that has a hard link, is given by its own name while the converter has it open too, or is in a folder or of an owner that doesn't allow it, the converter writes in place and puts the old bytes back after a failure. With several outputs it also does so on a disk that has no hard links. It then has to be able to read the old file. If the disk refuses those bytes too, the message says so.
