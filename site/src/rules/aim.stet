// Directions in the sky. Angles are in tenths of a degree, so that they are whole numbers.
import ./ticks { tick_seconds }

pub const degree = 10
const full_circle = 360 * degree

// Each of the dish's two motors turns it by two degrees a second.
pub const turn_per_tick = 2 * degree * tick_seconds

pub type Azimuth = Int where 0 <= it < full_circle
pub type Elevation = Int where 0 <= it <= 90 * degree

// The azimuth goes clockwise from north, and the elevation goes up from the horizon.
pub data Aim { azimuth: Azimuth, elevation: Elevation }

// This is how far the busier motor has to turn, if the dish goes the short way round.
pub spec fn angle_between(a: Aim, b: Aim) -> Int {
  around = (a.azimuth - b.azimuth).abs()
  max(min(around, 360 * degree - around), (a.elevation - b.elevation).abs())
}

// The rule has its own figure, so that it doesn't follow a change to `turn_per_tick`.
pub spec fn is_within_reach(from: Aim, to: Aim, seconds: Int) -> Bool {
  angle_between(from, to) <= 2 * degree * seconds
}

// Returns where the dish points after turning toward the goal for one tick.
pub fn Aim.toward(self, goal: Aim) -> Aim {
  claim is_within_reach(self, result, tick_seconds)
  claim angle_between(result, goal) == max(angle_between(self, goal) - turn_per_tick, 0)

  around = short_way(goal.azimuth - @azimuth).clamp(-turn_per_tick, turn_per_tick)
  up = (goal.elevation - @elevation).clamp(-turn_per_tick, turn_per_tick)
  Aim { azimuth: (@azimuth + around).floor_mod(full_circle), elevation: @elevation + up }
}

fn short_way(turn: Int) -> Int {
  if turn > full_circle / 2 { return turn - full_circle }
  if turn < -full_circle / 2 { return turn + full_circle }
  turn
}

test "the dish turns across north when that is shorter" {
  (west, east) = (Aim { azimuth: 3550, elevation: 100 }, Aim { azimuth: 300, elevation: 130 })
  expect west.toward(east) == Aim { azimuth: 50, elevation: 130 }
  expect east.toward(west) == Aim { azimuth: 200, elevation: 100 }
}
