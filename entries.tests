// Which color stands for a group that has opaque pixels and others.

import random
import ./calls { picture, reduce, reduce_set, row }
import ./color { Color }
import ./samples { black, blue, distant_colors, random_color, red, rgb, rgba, white }

const nearly_red = rgba(255, 0, 0, 254)
const soft_red = rgba(255, 0, 0, 192)
const yellow = rgb(255, 255, 0)
const orange = rgb(255, 128, 0)
const purple = rgb(128, 0, 255)

// Returns 100 red pixels, of which the first are solid and the rest soft, and then 100 blue ones.
fn reds_and_blues(solid: Int) -> List<Color> {
  List.filled(solid, red) + List.filled(100 - solid, soft_red) + List.filled(100, blue)
}

// Returns a sprite of 64x64 in two halves. Its middle is solid, and fades out over 16 pixels.
fn feathered_sprite(left: Color, right: Color) -> List<Color> {
  List.filled_by(64 * 64, at => {
    (x, y) = (at % 64, at / 64)
    steps = max(max(16 - x, x - 47), max(16 - y, y - 47))
    color = if x < 32 { left } else { right }
    if steps > 0 { Color { ..color, alpha: u8(256 - 16 * steps) } } else { color }
  })
}

// ---- Nearly opaque areas ----

test "one opaque pixel doesn't outvote many that are nearly opaque" {
  out = reduce([yellow] + List.filled(49, nearly_red) + List.filled(50, black), 10, 2, [])
  expect Set.of(out.palette) == Set.of([black, nearly_red])
  expect out.pixels() == [black] + List.filled(49, nearly_red) + List.filled(50, black)
}

test "a nearly opaque area gives way to fewer opaque pixels only if their color is much the same" {
  (opaque, expected) = each((rgb(255, 64, 0), nearly_red), (rgb(255, 4, 0), rgb(255, 4, 0)))
  pixels = List.filled(100, nearly_red) + List.filled(50, opaque) + List.filled(200, black)
  expect Set.of(reduce(pixels, 10, 2, []).palette) == Set.of([black, expected])
}

test "a single entry is opaque if any pixel is" {
  expect reduce([yellow] + List.filled(49, nearly_red) + List.filled(50, black), 10, 1, []).palette
    == [black]
  expect reduce([yellow] + List.filled(99, nearly_red), 10, 1, []).palette == [yellow]
}

test "large areas keep their colors at any alpha, whatever few opaque pixels there are" (
  seed: u32,
) {
  var rng = random.new(seed)
  areas = distant_colors(rng.between(1, 5), edit rng).map(color => {
    Color { ..color, alpha: [255, 254, 254, u8(rng.between(8, 254))][rng.below(4)] }
  })

  // A stray that's much like an area may stand for it, since that does no harm.
  strays = List
    .filled_by(rng.between(1, 3), _ => Color { ..random_color(edit rng), alpha: 255 })
    .filter(stray => areas.all(area => distance(area.point(), stray.point()) > 2000))

  // There's a slot for each area, and one for the strays if no other entry is opaque.
  reserved = List.filled(each(0, 1), rgba(60, 60, 60, each(254, 255)))
  size = reserved.size + areas.size + Int(not (areas + reserved).any(color => color.is_opaque()))
  pictures = areas.map(area => List.filled(1000, area)) + [strays]
  out = reduce_set(pictures.map(pixels => row(pixels)), size, reserved)
  for at, area in areas {
    expect out.indexes[at].all(index => out.palette[index] == area)
  }

  expect out.indexes[areas.size].all(index => out.palette[index].is_opaque())
}

test "an area keeps its color if its pixels are a mix of opaque and nearly opaque" (seed: u32) {
  var rng = random.new(seed)
  areas = distant_colors(rng.between(1, 5), edit rng)
  pixels = areas.flat_map(area => {
    opaque = rng.between(0, 100)
    List.filled(opaque, area) + List.filled(100 - opaque, Color { ..area, alpha: 254 })
  })

  for at, after in reduce(pixels, 10, areas.size, []).pixels() {
    expect Color { ..after, alpha: 255 } == areas[at / 100]
  }
}

test "an area is nearly opaque from alpha 240 up, and soft below that" {
  (area, solid) = (rgba(255, 0, 0, each(239, 240)), rgb(255, 64, 0))
  out = reduce(List.filled(100, area) + List.filled(50, solid) + List.filled(200, black), 10, 2, [])
  expected = if area.alpha == 240 { area } else { solid }
  expect Set.of(out.palette) == Set.of([expected, black])
  expect out.pixels()[..100].all(after => after == expected)
  expect out.pixels()[100..150].all(after => after == if area.alpha == 240 { black } else { solid })
}

// ---- Solid parts beside soft ones ----

test "a sprite with a soft edge keeps its solid colors" {
  (size, reserved_count) = each((6, 0), (7, 0), (8, 0), (8, 2), (9, 2))
  pixels = feathered_sprite(orange, purple)
  expect pixels.count(pixel => pixel.is_opaque()) == 1024
  for at, after in reduce(pixels, 64, size, [black, white][..reserved_count]).pixels() {
    if pixels[at].is_opaque() { expect after == pixels[at] }
  }
}

test "a sprite with a soft edge needs five slots to keep both of its solid colors" {
  size = each(4, 5)
  pixels = feathered_sprite(orange, purple)
  for at, after in reduce(pixels, 64, size, []).pixels() {
    if pixels[at].is_opaque() {
      expect after == if size == 5 { pixels[at] } else { purple }
    }
  }
}

test "solid pixels keep their color if they gain more than the soft ones lose" {
  reserved = [black, white][..each(0, 2)]
  out = reduce(reds_and_blues(40), 10, reserved.size + 2, reserved)
  expect Set.of(out.palette[reserved.size..]) == Set.of([red, blue])
  expect out.pixels()[..100].all(after => after == red)
}

test "solid pixels keep their color in a set and in an animation" {
  pixels = reds_and_blues(40)
  frames = [picture(pixels[..100], 10), picture(pixels[100..], 10)]
  out = reduce_set(frames, 2, [], is_animation: each(false, true))
  expect Set.of(out.palette) == Set.of([red, blue])
  expect out.indexes[0].all(index => out.palette[index] == red)
}

test "solid parts keep their colors, though most of each area is soft" (seed: u32) {
  var rng = random.new(seed)
  colors = distant_colors(rng.between(3, 7), edit rng)
  reserved_count = rng.below(3)
  (reserved, areas) = (colors[..reserved_count], colors[reserved_count..])

  // A solid pixel loses over three times more in another color than a soft one does by turning
  // solid.
  frames = areas.map(color => {
    solid = rng.between(25, 50)
    soft = List.filled_by(100 - solid, _ => Color { ..color, alpha: u8(rng.between(224, 239)) })
    List.filled(solid, color) + soft
  })

  images = frames.map(frame => picture(frame, 10))
  out = reduce_set(images, colors.size, reserved, is_animation: each(false, true))
  for number, frame in frames {
    for at, pixel in frame {
      if pixel.is_opaque() { expect out.palette[out.indexes[number][at]] == pixel }
    }
  }
}

// ---- Large soft areas ----

test "a few solid pixels don't outvote a large soft area" {
  out = reduce(reds_and_blues(2), 10, 2, [])
  expect Set.of(out.palette) == Set.of([soft_red, blue])
  expect out.pixels()[..2] == [blue, blue]
}

test "a few nearly opaque pixels don't help a solid one to outvote a large soft area" {
  pixels = [red] + List.filled(7, nearly_red) + List.filled(92, soft_red) + List.filled(100, blue)
  out = reduce(pixels, 10, 2, [])
  expect Set.of(out.palette) == Set.of([soft_red, blue])
  expect out.pixels() == [blue] + List.filled(99, soft_red) + List.filled(100, blue)
}

test "a large soft area stays soft beside a few pixels that are solid or nearly so" (seed: u32) {
  var rng = random.new(seed)
  soft = Color { ..red, alpha: u8(rng.between(160, 200)) }
  nearly_solid = Color { ..red, alpha: u8(rng.between(240, 254)) }
  pixels = List.filled(900, soft)
    + List.filled(rng.between(0, 100), nearly_solid)
    + List.filled(rng.between(1, 10), red)
    + List.filled(1000, blue)
  expect Set.of(reduce(pixels, 1, 2, []).palette) == Set.of([soft, blue])
}
