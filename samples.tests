// Colors that the tests share.

import random
import ./color { Color }

pub fn rgba(r: Int, g: Int, b: Int, alpha: Int) -> Color {
  Color { red: u8(r), green: u8(g), blue: u8(b), alpha: u8(alpha) }
}

pub fn rgb(r: Int, g: Int, b: Int) -> Color { rgba(r, g, b, 255) }
pub fn gray(level: Int) -> Color { rgb(level, level, level) }
pub fn grays(levels: [Int]) -> List<Color> { levels.map(level => gray(level)) }

pub const black = gray(0)
pub const mid = gray(100)
pub const white = gray(255)
pub const red = rgb(255, 0, 0)
pub const green = rgb(0, 255, 0)
pub const blue = rgb(0, 0, 255)
pub const haze = rgba(255, 255, 255, 1)
pub const hidden_pink = rgba(255, 0, 255, 0)

pub fn random_color(edit rng: random.Rng) -> Color {
  rgba(rng.below(256), rng.below(256), rng.below(256), rng.below(256))
}

// Returns opaque colors that are far from each other.
pub fn distant_colors(count: Size, edit rng: random.Rng) -> List<Color> {
  var colors = List.filled_by(27, at => rgb(at / 9 * 127, at / 3 % 3 * 127, at % 3 * 127))
  rng.shuffle(edit colors)
  colors.truncate(count)
  colors
}
