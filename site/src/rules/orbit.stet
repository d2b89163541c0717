// One trip of a satellite across the station's sky.
import math { tau }
import ./aim { Aim, degree }
import ./fleet { Satellite }
import ./ticks

// The hills hide anything lower than this.
pub const lowest_elevation = 5 * degree

// These are in kilometers.
const earth_radius = 6371.0
const orbit_radius = earth_radius + 700.0

// The track has where the satellite is on each tick from when it rises.
pub data Pass { key id: Int, satellite: Satellite, rises: Int, track: List<Aim> }

pub fn Pass.sets(self) -> Int { @rises + @track.size }
pub fn Pass.is_up(self, tick: Int) -> Bool { @rises <= tick < @sets() }
pub fn Pass.aim_at(self, tick: Int) -> Aim? { @track.get(tick - @rises) }
pub fn Pass.peak(self) -> Int { @track[@track.size / 2].elevation }

// Returns the track of a circular orbit that climbs to `peak` degrees, and is flying toward
// `heading` when it gets there. The Earth turns too little in one pass to matter.
pub fn track(peak: F64, heading: F64, is_to_the_right: Bool) -> List<Aim> {
  // This is the angle at the Earth's center between the station and the orbit's plane.
  offset = (earth_radius / orbit_radius * peak.to_radians().cos()).acos() - peak.to_radians()
  sideways = if is_to_the_right { offset } else { -offset }
  var aims = List<Aim>()
  for tick in -10 * ticks.per_minute..=10 * ticks.per_minute {
    aim = seen_from_station(tau * F64(tick) / F64(98 * ticks.per_minute), sideways, heading)
    if aim.elevation >= lowest_elevation { aims.push(aim) }
  }

  aims
}

fn seen_from_station(along: F64, sideways: F64, heading: F64) -> Aim {
  ahead = orbit_radius * along.sin()
  right = orbit_radius * along.cos() * sideways.sin()
  up = orbit_radius * along.cos() * sideways.cos() - earth_radius
  Aim {
    azimuth: to_tenths(heading + right.atan2(ahead).to_degrees()).floor_mod(360 * degree),
    elevation: max(to_tenths(up.atan2(ahead.hypot(right)).to_degrees()), 0),
  }
}

fn to_tenths(degrees: F64) -> Int {
  (degrees * F64(degree)).round().to_int() else panic("an angle isn't a number")
}

// Passes that overlap, and so compete for the dish. A pass that overlaps none is a group of one.
pub data Group { passes: List<Pass>, key from: Int, until: Int }

// The passes have to be in the order that they rise.
pub fn groups_of(passes: [Pass]) -> List<Group> {
  var groups = List<Group>()
  for pass in passes {
    if edit groups.last() is some(group) and pass.rises < group.until {
      group.passes.push(pass)
      group.until = max(group.until, pass.sets())
    } else {
      groups.push(Group { passes: [pass], from: pass.rises, until: pass.sets() })
    }
  }

  groups
}
