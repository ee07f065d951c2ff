// Colors, as the caller has them and as they are compared.

// A pixel or a palette entry, laid out as four bytes. An alpha of 0 is transparent, and 255 is
// opaque. The other channels aren't multiplied by alpha.
pub data Color { red: u8, green: u8, blue: u8, alpha: u8 }

pub const transparent = Color { red: 0, green: 0, blue: 0, alpha: 0 }

pub fn Color.is_visible(self) -> Bool { @alpha != 0 }

// Makes all transparent colors equal, and leaves the others alone.
pub fn Color.normalized(self) -> Color {
  if @is_visible() { self } else { transparent }
}

// Whether it's too near to transparent to be seen, as the haze that an eraser leaves is.
pub fn Color.is_faint(self) -> Bool { 0 < @alpha < 8 }

pub fn Color.cleared_if_faint(self) -> Color {
  if @is_faint() { Color { ..self, alpha: 0 } } else { self }
}

pub fn Color.is_opaque(self) -> Bool { @alpha == 255 }

// A color as it's compared: red, green, blue and alpha. They aren't multiplied by alpha, since
// translucent pixels would then be nearest to dark entries, and give a sprite a dark fringe.
pub type Point = [u8; 4]

pub const alpha_channel = 3

pub fn is_opaque_point(point: Point) -> Bool { point[alpha_channel] == 255 }

// How much a difference in each channel counts. The eye is most sensitive to green. Alpha counts as
// much as the rest together, since it lets the background through in all three.
pub const weights: [u8; 4] = [3, 4, 2, 9]

pub fn Color.point(self) -> Point { [@red, @green, @blue, @alpha] }

// The weighted square of the distance between two points.
pub fn distance(a: Point, b: Point) -> Int {
  claim result >= 0 and (result == 0) == (a == b)

  squared_gap(a[0], b[0]) * weights[0]
    + squared_gap(a[1], b[1]) * weights[1]
    + squared_gap(a[2], b[2]) * weights[2]
    + squared_gap(a[3], b[3]) * weights[3]
}

fn squared_gap(a: u8, b: u8) -> Int { (Int(a) - b) * (Int(a) - b) }

// Whether `pixel` may have the entry at `slot`. That's transparent just if the pixel is, and then
// it's the first such. It's opaque if the pixel is, unless the palette has no opaque entry.
pub spec fn suits(palette: [Color], slot: Int, pixel: Color) -> Bool {
  0 <= slot < palette.size
    and (palette[slot].alpha == 0) == (pixel.alpha == 0)
    and (pixel.alpha != 0 or every earlier in 0..slot { palette[earlier].alpha != 0 })
    and (pixel.alpha != 255 or palette[slot].alpha == 255 or not has_opaque(palette))
}

pub spec fn has_opaque(colors: [Color]) -> Bool { colors.any(color => color.alpha == 255) }

// The picture with an alpha of 0 in place of each from 1 to 7.
pub spec fn without_faint(pixels: [Color]) -> [Color] {
  pixels.map(pixel => if pixel.alpha <= 7 { Color { ..pixel, alpha: 0 } } else { pixel })
}

// Whether the palette has a transparent entry, if any of the pixels needs one.
pub spec fn serves_transparent(palette: [Color], pixels: [Color]) -> Bool {
  if pixels.any(pixel => pixel.alpha == 0) { palette.any(entry => entry.alpha == 0) } else { true }
}

// Orders a palette's slots by their distance from `target`, and then by their number.
pub spec fn rank(entry: Color, slot: Int, target: Point) -> Int {
  distance(entry.point(), target) * 256 + slot
}

// Whether `slot` is the nearest of those that `pixel` may have, and the first of any that tie.
pub spec fn is_nearest(palette: [Color], slot: Int, pixel: Color) -> Bool {
  suits(palette, slot, pixel) and every other, entry in palette {
    if suits(palette, other, pixel) {
      rank(palette[slot], slot, pixel.point()) <= rank(entry, other, pixel.point())
    }
  }
}

// Whether `pixel` matches the entry at `slot`, which takes a reserved one that it may have.
pub spec fn is_match(palette: [Color], reserved_count: Int, slot: Int, pixel: Color) -> Bool {
  slot < reserved_count
    and pixel.alpha != 0
    and suits(palette, slot, pixel)
    and -1 <= palette[slot].red - pixel.red <= 1
    and -1 <= palette[slot].green - pixel.green <= 1
    and -1 <= palette[slot].blue - pixel.blue <= 1
    and -1 <= palette[slot].alpha - pixel.alpha <= 1
}

// Whether `color` matches a reserved one, where there's a slot to pick. An opaque pixel always has
// an opaque entry then, so it only matches those.
pub spec fn matches_any(reserved: [Color], color: Color) -> Bool {
  reserved.any(entry => {
    color.alpha != 0
      and entry.alpha != 0
      and (color.alpha != 255 or entry.alpha == 255)
      and -1 <= entry.red - color.red <= 1
      and -1 <= entry.green - color.green <= 1
      and -1 <= entry.blue - color.blue <= 1
      and -1 <= entry.alpha - color.alpha <= 1
  })
}

// Whether `slot` is the nearest of the pixel's matches, if it has any, and the first that ties.
pub spec fn keeps_match(palette: [Color], reserved_count: Int, slot: Int, pixel: Color) -> Bool {
  opaque

  every other, entry in palette {
    if is_match(palette, reserved_count, other, pixel) {
      is_match(palette, reserved_count, slot, pixel)
        and rank(palette[slot], slot, pixel.point()) <= rank(entry, other, pixel.point())
    }
  }
}

// A pixel's own color is both its best match and its nearest entry.
pub proof fn own_color_is_kept(
  pixels: [Color],
  palette: [Color],
  reserved: [Color],
  indexes: [u8],
) {
  require reserved.is_prefix_of(palette), palette.size <= 256, indexes.size == pixels.size
  require every at, pixel in pixels {
    keeps_match(palette, reserved.size, indexes[at], pixel)
      or is_nearest(palette, indexes[at], pixel)
  }

  claim every at, pixel in pixels {
    if pixel.alpha != 0 and reserved.has(pixel) { reserved.get(indexes[at]) == pixel }
  }
}
