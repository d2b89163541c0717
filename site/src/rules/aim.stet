// Directions in the sky. Angles are in tenths of a degree, so that they are whole numbers.
import ./ticks

pub const degree = 10
const full_circle = 360 * degree

// Each of the dish's two motors turns it by two degrees a second.
pub const turn_per_tick = 2 * degree * ticks.tick_seconds

pub type Azimuth = Int where 0 <= it < full_circle
pub type Elevation = Int where 0 <= it <= 90 * degree

// The azimuth goes clockwise from north, and the elevation goes up from the horizon.
pub data Aim { azimuth: Azimuth, elevation: Elevation }

// This is how far the busier motor has to turn, if the dish goes the short way round.
pub spec fn angle_between(a: Aim, b: Aim) -> Int {
  around = (a.azimuth - b.azimuth).abs()
  max(min(around, full_circle - around), (a.elevation - b.elevation).abs())
}

// Returns where the dish points after turning toward the goal for one tick.
pub fn Aim.toward(self, goal: Aim) -> Aim {
  claim angle_between(self, result) <= turn_per_tick
  claim angle_between(result, goal) == max(angle_between(self, goal) - turn_per_tick, 0)

  around = short_way(goal.azimuth - @azimuth).clamp(-turn_per_tick, turn_per_tick)
  up = (goal.elevation - @elevation).clamp(-turn_per_tick, turn_per_tick)
  Aim { azimuth: (@azimuth + around).floor_mod(full_circle), elevation: @elevation + up }
}

fn short_way(turn: Int) -> Int {
  if turn > full_circle / 2 { return turn - full_circle }
  if turn < -full_circle / 2 { return turn + full_circle }
  turn
}

test "the dish turns across north when that is shorter" {
  (west, east) = (Aim { azimuth: 3550, elevation: 100 }, Aim { azimuth: 300, elevation: 130 })
  expect west.toward(east) == Aim { azimuth: 50, elevation: 130 }
  expect east.toward(west) == Aim { azimuth: 200, elevation: 100 }
}
