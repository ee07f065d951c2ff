// Random requests for tests, and a plain account of what each needs. That shares no code with
// plan.stet or faint.stet.

import random
import ./calls { Indexed, reduce }
import ./color { Color }
import ./samples { random_color }

// A request whose pixels and reserved colors come from one small stock, so that they overlap, and
// so that the colors sometimes fit.
pub data Request { pixels: List<Color>, width: Int, size: Int, reserved: List<Color> }

pub fn Request.random(seed: u32) -> Request {
  var rng = random.new(seed)
  stock = List.filled_by(rng.between(1, 24), _ => {
    color = random_color(edit rng)
    Color {
      ..color,
      alpha: [0, 1, u8(rng.between(2, 9)), color.alpha, 255, 255, 255][rng.below(7)],
    }
  })

  width = rng.between(1, 8)
  pixels = List.filled_by(width * rng.between(1, 8), _ => stock[rng.below(stock.size)])
  reserved = List.filled_by(rng.below(5), _ => stock[rng.below(stock.size)])
  Request { pixels, width, size: reserved.size + rng.between(2, 12), reserved }
}

// Returns the request with just the size that leaves `room` slots to pick.
pub fn Request.with_room(self, room: Int) -> Request {
  needs_transparent =
    @pixels.any(pixel => pixel.alpha == 0) and @reserved.all(entry => entry.alpha > 0)
  Request { ..self, size: @reserved.size + Int(needs_transparent) + room }
}

// Repeats pixels, so that there are flat areas.
pub fn Request.with_runs(self, length: Int) -> Request {
  Request { ..self, pixels: List.filled_by(@pixels.size, at => @pixels[at / length]) }
}

pub fn Request.reduced(self) -> Indexed { reduce(@pixels, @width, @size, @reserved) }

// Returns none if the request is refused.
pub fn Request.answer(self) -> Indexed? {
  @reduced() catch _ { return none }
}

// The size of the smallest palette that gives the image back exactly.
pub fn Request.fitting_size(self) -> Int {
  needed = Set.of(@pixels.map(pixel => pixel.normalized()))
    .difference(Set.of(@reserved.map(entry => entry.normalized())))
  @reserved.size + needed.size
}

// Whether there are slots for a transparent and a visible entry, where the image needs them.
pub fn Request.has_enough_slots(self) -> Bool {
  missing = Set.of(@pixels.map(pixel => pixel.alpha == 0))
    .difference(Set.of(@reserved.map(entry => entry.alpha == 0)))
  @reserved.size + missing.size <= @size
}

// Returns the request whose answer this one should get, by the rule on faint pixels.
pub fn Request.as_seen(self) -> Request {
  pixels =
    @pixels.map(pixel => if pixel.alpha is 1..=7 { Color { ..pixel, alpha: 0 } } else { pixel })
  cleared = Request { ..self, pixels }
  if @fitting_size() > @size and @has_enough_slots() and cleared.has_enough_slots() {
    cleared
  } else {
    self
  }
}
