# Reviews

## 2027-01-06, at edee001
A lone number is an opaque gray, and a picture in brackets is one row.

### Bug: a slot goes to a near copy of a reserved color, while a bright color turns gray
Both inputs go through the converter, with 000000, ffffff and 808080 reserved.

**A chart, at size 5.** It's 320x240, with a background of 254. Rows and columns 10, 30, 50 and so on are 129, and the outermost pixels are 1. It has two 10x10 squares: ff0000 with its top left at (11, 11), and 00a000 at (31, 11).
- Right: the two free slots go to red and green. NOTES.md says that a group near a reserved color gives up its slot if splitting another gains more. By the library's measure, giving the background white costs 612,468, and giving green a slot gains 8,601,600.
- Got: fefefe and ff0000. All 100 green pixels come back as 808080, the color of the grid.

**[1, 254, 254, 129, 129, 129, 129, ff0000], at size 4.**
- Right: the free slot goes to red, since every other pixel matches a reserved color.
- Got: 818181, and the indexes 0 1 1 2 2 2 2 2. No pixel uses the picked color, and red comes back gray.

The owner's editor exports such colors, one level off. Of 4,000 small pictures of this kind, with a slot for each bright color, 353 lost one. All of those had two or more colors reserved. The code from before the ticket on thin lines picks the same palette for the chart, and that ticket kept every palette as it was. Mending this will change some.

### For the owner to decide
- **A wildcard destroys inputs.** `reduce --frames 16 -- *.pam`, on walk1.pam to walk4.pam, replaces walk2.pam and walk4.pam with PNGs of the other two, and exits with 0. Those two pictures are lost.
- **One 2x2 square takes a whole grid out of its reserved slot.** The ticket's grid of 129, at size 128, gets the reserved 128. Paint pixel (111, 111) with 129 too, and the grid is one flat area, so all 14,977 pixels get a picked 129. It looks the same, but matters if you recolor by slot. This is the first open question in NOTES.md.
- **So does a picture that fits.** With 128 reserved at size 16, [129, 0, 255] gives 1 2 3.
- **A reserved alpha of 254 doesn't protect an opaque line.** With 808080fe reserved at size 16, 2,835 pixels of the ticket's grid of 128 are dithered into other colors, and none gets the reserved slot. This and the last are the second open question.
- **Slight noise flickers.** In two 64x64 frames of random 99 to 101, dithered to black and white, 1,221 of the 4,096 places change.
- **Ctrl-C leaves part of a set.** Interrupted while it waited for a pipe, the converter left a new PNG, an overwritten file that had a hard link, an old file and a .reduce- file.
- **Only a file's first picture is read,** with no warning about the rest.

### Tried, with no fault
- 48,000 random pictures, sets and animations from C, with up to 256 colors reserved, against a model of NOTES.md's rules for indexes and refusals. All agreed. Their palettes were those from before the ticket, and so were the indexes where nothing matched.
- The ticket's cases, README.md's examples, and ties among a cube's corners.
- Eight threads, pictures that share their pixels, null and huge empty pictures, and 1,757 limits on memory.
- The converter with a file cut short, odd headers, pipes, links, one output by two names, an input as its own output, a full device and a limit on file size. Refusals by a folder or an owner weren't tried.
- Times before and after the ticket. With 128 to 255 colors reserved, 12 megapixels of noise took 5 to 6 s and 10,000 frames 4.5 s, each within a tenth of the old time. A contrived picture, whose pixels each match some 60 reserved colors and equal none, took three times as long, where README.md says about twice.

## 2027-01-06, a second review, at c3be212
This one looked where the first didn't, mostly at the colors that are picked for partly transparent pixels, and at outputs that aren't plain files. Colors are RRGGBBAA, and scene.pam is README.md's sample picture.

### Bug 1: one opaque pixel gives its color to a large area that's nearly opaque
All three inputs go through the converter, with nothing reserved.

**A red banner, at size 16, 32, 48 or 64.** Add 40 rows of ff0000fe below scene.pam, and paint the very last pixel c04000ff.
- Right: the banner stays red. NOTES.md says that colors count by their pixels in choosing a group's entry, and that a partly transparent pixel counts in full. Rule 9 doesn't need that entry to be opaque, since the palette has other opaque ones.
- Got: all 19,200 pixels of the banner are c04000ff, a brown. It stays red without the one pixel, or with an alpha of 255. With an alpha of 250 it still turns brown at size 16.

**A white banner, with no stray pixel.** Add 40 rows of fffffffe below scene.pam.
- Right: it stays white, as it does with an alpha of 255.
- Got: all of it is efd9b4ff, a tan, at size 16, and faedc2ff at size 32.

**A 10x10 picture, at size 2.** It has one ffff00ff, then 49 of ff0000fe, then 50 of 000000ff.
- Right: black and red, which changes one pixel, and costs 455,175 by the library's measure.
- Got: black and yellow. All 49 red pixels turn black, which costs 9,559,116.

The owner's editor exports colors one level off, and the ticket allows for that in alpha too. The test "a group with one opaque pixel is represented by it" expects such a choice, but README.md and NOTES.md give no such rule.

### Bug 2: a named pipe that's given twice can fail, or hang the converter
Make the pipes `a` and `b` with mkfifo, and start `cat a > got` before each run.
- Right: `got` has two PNGs, and the exit code is 0. NOTES.md says that a pipe may be given twice, and /dev/stdout on a pipe worked in all of 100 runs.
- Got, from `reduce --set 16 -- scene.pam a scene.pam a`: in 21 of 200 runs, cat saw the end of its input after one PNG, and the converter exited with 1. Its message is "Broken pipe".
- Got, from `reduce --set 16 -- scene.pam a scene.pam b scene.pam a`, with a reader of `b` that starts a second late: in all of 5 runs, cat ended after one PNG, and the converter waited until it was killed at 5 s.

### For the owner to decide
- **/dev/stdout on a file is written from its start.** `reduce in.pam /dev/stdout 4 >> log` destroys what log held, and exits with 0, as `cp` does. A loop of three runs with one `> file` leaves one PNG, where a pipe gets three. On a socket, /dev/stdout is refused.
- **One plain frame puts a bar across the others.** Take a 64x64 gradient of the grays 96 to 103, eight rows each, and then a frame that's all gray 100. As an animation in black and white, the gradient's rows of 100 are solid black, where as a set 200 of those 512 pixels are white. That's the rule for animations, but README.md's limits don't warn of it.
- **Reserving black puts solid dots in a soft shadow.** Take 100x64 of black, with an alpha from 8 at the left to 107 at the right. With 000000 reserved, 99 pixels come back opaque at size 4, and 20 at size 8. With nothing reserved, none do.
- **Two slots can go to near copies with nothing reserved, too.** Of 2,000 opaque pictures with 2 to 16 distant colors, noise of one level and a slot for each color, 2 lost a color. One picked both c788e1ff and c886e1ff, and nothing near e4d679ff.

### Tried, with no fault
- 2,000 pictures like those last ones, with some of their colors exact and reserved. None lost a color.
- 3,000 random pictures with mixed alphas, each given twice as a set or an animation, reduced a second time, and given transparent margins.
- Times: all 16,777,216 opaque colors took 5.6 s. Combs, meshes, one row and one column of 12 megapixels each took about 1.5 s, and a million 1x1 frames 6 s. Thirty 1920x1080 frames took 4.9 s as a set, and 9.1 s as an animation.
- 1,164 runs of the converter on every pair of six kinds of output, refusing its calls one at a time, of 18 kinds such as open, close, access and realpath. Each wrote both files or changed none. The refusals were injected, since I too ran as root.
- Pictures that end at or beside the edge of the PNG's 65,535-byte blocks, pixels that look like a header, and the largest width and height.
