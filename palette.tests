import ./samples { black, blue, gray, green, hidden_pink, red, rgba, white }

data Indexed { palette: List<Color>, indexes: List<u8> }

fn Indexed.pixels(self) -> List<Color> { @indexes.map(index => @palette[index]) }

fn reduce(pixels: [Color], width: Int, size: Int, reserved: [Color]) -> Indexed {
  var indexes = List.filled(pixels.size, u8(0))
  image = Image { pixels, width, height: pixels.size / width }
  palette = quantize(image, size, reserved, edit indexes)
  Indexed { palette, indexes }
}

test "colors that fit come back exactly, after the reserved ones" {
  out = reduce([red, blue, white, red], 2, 4, [black, white])
  expect out.palette == [black, white, red, blue]
  expect out.indexes == [2, 3, 1, 2]
}

test "a full palette of 256 colors comes back exactly" {
  pixels = List.filled_by(256, level => gray(level))
  expect reduce(pixels, 16, 256, []).pixels() == pixels
}

test "faint colors that look alike still come back exactly" {
  pixels = [rgba(10, 0, 0, 1), rgba(11, 0, 0, 1), rgba(10, 0, 0, 2)]
  expect reduce(pixels, 3, 3, []).pixels() == pixels
}

test "a color that's reserved twice keeps both slots, and pixels use the first" {
  out = reduce([red], 1, 8, [red, green, red])
  expect out.palette == [red, green, red]
  expect out.indexes == [0]
}

test "transparent pixels share one entry, right after the reserved ones" {
  out = reduce([red, hidden_pink, rgba(1, 2, 3, 0)], 3, 3, [black])
  expect out.palette == [black, transparent, red]
  expect out.indexes == [2, 1, 1]
}

test "a reserved transparent color serves the transparent pixels" {
  out = reduce([red, transparent], 2, 3, [black, hidden_pink])
  expect out.palette == [black, hidden_pink, red]
  expect out.indexes == [2, 1]
}

test "an empty image gets just the reserved colors" {
  var indexes = List<u8>()
  image = Image { pixels: [], width: each(0, Int.max_value()), height: 0 }
  expect quantize(image, 4, [red], edit indexes) == [red]
}

test "dimensions have to match the pixels" {
  (width, height) = each((3, 1), (-1, -2), (0, 2), (Int.max_value(), Int.max_value()))
  var indexes: List<u8> = [7, 7]
  expect quantize(
    Image { pixels: [red, blue], width, height },
    4,
    [],
    edit indexes,
  ) fails :bad_dimensions
  expect indexes == [7, 7]
}

test "there has to be one index for each pixel" {
  var indexes = List.filled(each(1, 3), u8(7))
  expect quantize(
    Image { pixels: [red, blue], width: 2, height: 1 },
    4,
    [],
    edit indexes,
  ) fails :bad_index_count
}

test "a size has to fit an index" {
  expect reduce([red], 1, each(Int.min_value(), 0, 257), []) fails :bad_size
}

test "a palette that can't hold what it has to is refused" {
  expect reduce([red], 1, 1, [red, blue]) fails :no_room
  expect reduce([transparent], 1, 2, [red, blue]) fails :no_room
  expect reduce([red, transparent], 2, 1, []) fails :no_room
  expect reduce([red], 1, 1, [transparent]) fails :no_room
  expect reduce([transparent], 1, 1, []).palette == [transparent]
}
