// How well a satellite can be heard.
import ./aim { Elevation, degree }

pub const pieces_per_tick = 2

pub type Percent = Int where 0 <= it <= 100

// A shower builds up to its heaviest halfway through, and then eases off.
pub data Shower { key from: Int, until: Int, heaviest: Percent }

pub fn Shower.rain_at(self, tick: Int) -> Percent {
  if not (@from < tick < @until) { return 0 }
  4 * @heaviest * (tick - @from) * (@until - tick) / (@until - @from).pow(2)
}

// Returns the chance that a piece gets through. A low satellite is farther off and behind more
// air, and its signal crosses more of the rain too.
pub fn quality(elevation: Elevation, rain: Percent) -> Percent {
  height = min(elevation, 30 * degree)
  in_clear_air = 44 + height * 54 / (30 * degree)
  lost_to_rain = rain * (75 - height / degree) / 100
  max(in_clear_air - lost_to_rain, 0)
}

pub proof fn height_helps_and_rain_hurts(
  low: Elevation,
  high: Elevation,
  light: Percent,
  heavy: Percent,
) {
  claim if low <= high and light <= heavy { quality(low, heavy) <= quality(high, light) }
}

pub table describe_rain(rain: Percent) -> Str {
  0       => "Clear"
  1..=29  => "Drizzle"
  30..=64 => "Rain"
  else    => "Downpour"
}

expect [quality(50, 0), quality(150, 0), quality(300, 0), quality(900, 0)] == [53, 71, 98, 98]
expect [quality(50, 100), quality(150, 50), quality(300, 100)] == [0, 41, 53]

expect [9, 10, 15, 20, 30].map(tick => Shower { from: 10, until: 30, heaviest: 80 }.rain_at(tick))
  == [0, 0, 60, 80, 0]
