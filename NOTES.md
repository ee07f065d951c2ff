# Notes

## Open questions about the spec
- **Does "comes back exactly" cover the red, green and blue under a transparent pixel?** It can't, if such pixels never influence the palette. So every pixel with alpha 0 comes back as the one transparent entry.
- **Does the transparent entry count toward the palette's size?** Here it does, since a display has only so many slots. A caller who wants the same colors with or without transparent pixels can reserve a transparent color.
- **What is a partly transparent pixel?** Here it's a visible color with four channels, so that it too can come back exactly.

## Rules that must always hold
1. **Exact.** If my picture's colors fit beside the reserved ones, I get it back unchanged.
2. **Reserved.** My reserved colors are in the first slots, just as I gave them.
3. **Real entries.** Every index names an entry of the palette, and the palette is no larger than I asked for.
4. **Transparent.** A transparent pixel stays transparent, and no other pixel becomes so.
5. **No influence.** Whatever is hidden under transparent pixels, and however many there are, I get the same palette.
6. **Flat.** A flat area comes back as one color, with no speckles.
7. **Refusal.** I'm refused only if my request can't be met, and then nothing of mine is written to.
