// Colors, as the caller has them.

// A pixel or a palette entry, laid out as four bytes. An alpha of 0 is transparent, and 255 is
// opaque. The other channels aren't multiplied by alpha.
pub data Color { red: u8, green: u8, blue: u8, alpha: u8 }

pub const transparent = Color { red: 0, green: 0, blue: 0, alpha: 0 }

pub fn Color.is_visible(self) -> Bool { @alpha != 0 }

// Makes all transparent colors equal, and leaves the others alone.
pub fn Color.normalized(self) -> Color {
  if @is_visible() { self } else { transparent }
}
