// Smooth random fields, from which the pictures are painted. Every value is from 0 to 1.
import random

const size = 64

pub type Noise { lattice: List<F64> }

// The nearest of some scattered points, and how far it is to the border with the next nearest.
pub data Cell { shade: F64, to_border: F64 }

pub fn Noise.new(seed: Int) -> Noise {
  var rng = random.new(seed)
  Noise { lattice: rng.bytes(size * size).map(byte => F64(byte) / 256.0) }
}

pub fn Noise.at(self, column: Int, row: Int) -> F64 {
  @lattice[(row & (size - 1)) * size + (column & (size - 1))]
}

pub fn whole(x: F64) -> Int { x.floor().to_int_clamped(-1_000_000, 1_000_000) }

pub fn blend(from: F64, to: F64, share: F64) -> F64 { from + (to - from) * share }

// Eases from 0 at `low` to 1 at `high`.
pub fn ease(low: F64, high: F64, x: F64) -> F64 {
  share = ((x - low) / (high - low)).clamp(0.0, 1.0)
  share * share * (3.0 - 2.0 * share)
}

pub fn Noise.smooth(self, x: F64, y: F64) -> F64 {
  (column, row) = (whole(x), whole(y))
  across = ease(0.0, 1.0, x - x.floor())
  top = blend(@at(column, row), @at(column + 1, row), across)
  bottom = blend(@at(column, row + 1), @at(column + 1, row + 1), across)
  blend(top, bottom, ease(0.0, 1.0, y - y.floor()))
}

// Adds up ever finer layers. Each is turned from the last, which hides the lattice.
pub fn Noise.rough(self, x: F64, y: F64) -> F64 {
  var total = 0.0, weight = 0.516, u = x, v = y
  for _ in 0..5 {
    total += weight * @smooth(u, v)
    (u, v) = (1.7 * u + 1.3 * v + 5.2, 1.7 * v - 1.3 * u + 1.3)
    weight /= 2.0
  }

  total
}

pub fn Noise.cell(self, x: F64, y: F64) -> Cell {
  var nearest = 9.0, second = 9.0, shade = 0.0
  for row in whole(y) - 1..=whole(y) + 1 {
    for column in whole(x) - 1..=whole(x) + 1 {
      (dx, dy) = (F64(column) + @at(column, row) - x, F64(row) + @at(column + 19, row + 7) - y)
      distance = (dx * dx + dy * dy).sqrt()
      second = min(second, max(nearest, distance))
      if distance < nearest { (nearest, shade) = (distance, @at(column + 31, row + 43)) }
    }
  }

  Cell { shade, to_border: second - nearest }
}
