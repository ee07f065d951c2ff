# Reviews

## 2027-01-06, at edee001
A lone number is an opaque gray, and a picture in brackets is one row.

### Bug: a slot goes to a near copy of a reserved color, while a bright color turns gray
Both inputs go through the converter, with 000000, ffffff and 808080 reserved.

**A chart, at size 5.** It's 320x240, with a background of 254. Rows and columns 10, 30, 50 and so on are 129, and the outermost pixels are 1. It has two 10x10 squares: ff0000 with its top left at (11, 11), and 00a000 at (31, 11).
- Right: the two free slots go to red and green. NOTES.md says that a group near a reserved color gives up its slot if splitting another gains more. By the library's measure, giving the background white costs 612,468, and giving green a slot gains 8,601,600.
- Got: fefefe and ff0000. All 100 green pixels come back as 808080, the color of the grid.

**[1, 254, 254, 129, 129, 129, 129, ff0000], at size 4.**
- Right: the free slot goes to red, since every other pixel matches a reserved color.
- Got: 818181, and the indexes 0 1 1 2 2 2 2 2. No pixel uses the picked color, and red comes back gray.

The owner's editor exports such colors, one level off. Of 4,000 small pictures of this kind, with a slot for each bright color, 353 lost one. All of those had two or more colors reserved. The code from before the ticket on thin lines picks the same palette for the chart, and that ticket kept every palette as it was. Mending this will change some.

### For the owner to decide
- **A wildcard destroys inputs.** `reduce --frames 16 -- *.pam`, on walk1.pam to walk4.pam, replaces walk2.pam and walk4.pam with PNGs of the other two, and exits with 0. Those two pictures are lost.
- **One 2x2 square takes a whole grid out of its reserved slot.** The ticket's grid of 129, at size 128, gets the reserved 128. Paint pixel (111, 111) with 129 too, and the grid is one flat area, so all 14,977 pixels get a picked 129. It looks the same, but matters if you recolor by slot. This is the first open question in NOTES.md.
- **So does a picture that fits.** With 128 reserved at size 16, [129, 0, 255] gives 1 2 3.
- **A reserved alpha of 254 doesn't protect an opaque line.** With 808080fe reserved at size 16, 2,835 pixels of the ticket's grid of 128 are dithered into other colors, and none gets the reserved slot. This and the last are the second open question.
- **Slight noise flickers.** In two 64x64 frames of random 99 to 101, dithered to black and white, 1,221 of the 4,096 places change.
- **Ctrl-C leaves part of a set.** Interrupted while it waited for a pipe, the converter left a new PNG, an overwritten file that had a hard link, an old file and a .reduce- file.
- **Only a file's first picture is read,** with no warning about the rest.

### Tried, with no fault
- 48,000 random pictures, sets and animations from C, with up to 256 colors reserved, against a model of NOTES.md's rules for indexes and refusals. All agreed. Their palettes were those from before the ticket, and so were the indexes where nothing matched.
- The ticket's cases, README.md's examples, and ties among a cube's corners.
- Eight threads, pictures that share their pixels, null and huge empty pictures, and 1,757 limits on memory.
- The converter with a file cut short, odd headers, pipes, links, one output by two names, an input as its own output, a full device and a limit on file size. Refusals by a folder or an owner weren't tried.
- Times before and after the ticket. With 128 to 255 colors reserved, 12 megapixels of noise took 5 to 6 s and 10,000 frames 4.5 s, each within a tenth of the old time. A contrived picture, whose pixels each match some 60 reserved colors and equal none, took three times as long, where README.md says about twice.
