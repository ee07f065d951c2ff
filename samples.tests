// Colors that the tests share.

import random
import ./color { Color }

pub fn rgba(r: Int, g: Int, b: Int, alpha: Int) -> Color {
  Color { red: u8(r), green: u8(g), blue: u8(b), alpha: u8(alpha) }
}

pub fn rgb(r: Int, g: Int, b: Int) -> Color { rgba(r, g, b, 255) }
pub fn gray(level: Int) -> Color { rgb(level, level, level) }

pub const black = gray(0)
pub const white = gray(255)
pub const red = rgb(255, 0, 0)
pub const green = rgb(0, 255, 0)
pub const blue = rgb(0, 0, 255)
pub const haze = rgba(255, 255, 255, 1)
pub const hidden_pink = rgba(255, 0, 255, 0)

pub fn random_color(edit rng: random.Rng) -> Color {
  rgba(rng.below(256), rng.below(256), rng.below(256), rng.below(256))
}
