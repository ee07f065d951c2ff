// Short ways for tests to call the library, which return the palette and the indexes together.

import ./color { Color }
import ./image { Image }
import ./palette { quantize, quantize_set }

pub data Indexed { palette: List<Color>, indexes: List<u8> }

pub fn Indexed.pixels(self) -> List<Color> { @indexes.map(index => @palette[index]) }

pub fn reduce(pixels: [Color], width: Int, size: Int, reserved: [Color]) -> Indexed {
  var indexes = List.filled(pixels.size, u8(0))
  image = Image { pixels, width, height: pixels.size / width }
  palette = quantize(image, size, reserved, edit indexes)
  Indexed { palette, indexes }
}

// A set's answer, with a list of indexes for each picture.
pub data IndexedSet { palette: List<Color>, indexes: List<List<u8>> }

pub fn picture(pixels: [Color], width: Int) -> Image {
  Image { pixels, width, height: pixels.size / width }
}

pub fn row(pixels: [Color]) -> Image { Image { pixels, width: pixels.size, height: 1 } }

pub fn reduce_set(
  images: [Image],
  size: Int,
  reserved: [Color],
  is_animation: Bool = false,
) -> IndexedSet {
  var all = List.filled(images.sum(image => image.pixels.size), u8(7))
  palette = quantize_set(images, is_animation, size, reserved, edit all) catch problem {
    expect all.all(index => index == 7)
    fail problem
  }

  var indexes = List<List<u8>>(), from = 0
  for image in images {
    indexes.push(copy all[from..from + image.pixels.size])
    from += image.pixels.size
  }

  IndexedSet { palette, indexes }
}
