// The space around the dish, seen from the south and a little above. The sky is a dome of radius 1.
import ../rules/aim { Aim, degree }

const tilt = 7.0.to_radians()
const dome_pixels = 270.0
pub const center = Point { x: 320.0, y: 286.0 }

pub data Point { x: F64, y: F64 }
pub data Vector { east: F64, north: F64, up: F64 }

// A direction in degrees, which can lie between two of the dish's aims.
pub data Bearing { azimuth: F64, elevation: F64 }

pub fn Bearing.of(exact: Aim) -> Bearing {
  Bearing {
    azimuth: F64(exact.azimuth) / F64(degree),
    elevation: F64(exact.elevation) / F64(degree),
  }
}

pub fn Bearing.between(from: Aim, to: Aim, share: F64) -> Bearing {
  (start, end) = (Bearing.of(from), Bearing.of(to))
  around = (end.azimuth - start.azimuth + 180.0).floor_mod(360.0) - 180.0
  Bearing {
    azimuth: start.azimuth + around * share,
    elevation: start.elevation + (end.elevation - start.elevation) * share,
  }
}

pub fn direction(azimuth: F64, elevation: F64) -> Vector {
  (around, above) = (azimuth.to_radians(), elevation.to_radians())
  Vector { east: above.cos() * around.sin(), north: above.cos() * around.cos(), up: above.sin() }
}

// The rim of the dome is lifted, or a low satellite in the south would be drawn over the ground.
pub fn Bearing.on_dome(self) -> Vector {
  true_way = direction(@azimuth, @elevation)
  Vector { ..true_way, up: 0.24 + 0.76 * true_way.up }
}

pub fn Bearing.on_screen(self) -> Point { @on_dome().on_screen() }

// Returns how to draw the dish so that it points at this bearing's place on the dome.
pub fn Bearing.as_drawn(self) -> Bearing {
  spot = @on_dome()
  Bearing { ..self, elevation: spot.up.atan2(spot.east.hypot(spot.north)).to_degrees() }
}

pub fn Vector.plus(self, other: Vector) -> Vector {
  Vector { east: @east + other.east, north: @north + other.north, up: @up + other.up }
}

pub fn Vector.times(self, factor: F64) -> Vector {
  Vector { east: @east * factor, north: @north * factor, up: @up * factor }
}

pub fn Vector.dot(self, other: Vector) -> F64 {
  @east * other.east + @north * other.north + @up * other.up
}

// This grows with the distance from the viewer.
pub fn Vector.depth(self) -> F64 { @north * tilt.cos() - @up * tilt.sin() }

pub fn Vector.on_screen(self) -> Point {
  Point {
    x: center.x + dome_pixels * @east,
    y: center.y - dome_pixels * (@up * tilt.cos() + @north * tilt.sin()),
  }
}

// Writes the points of an SVG polygon or polyline.
pub fn outline(points: [Point]) -> Text {
  points.map(point => "{point.x.to_fixed(1)},{point.y.to_fixed(1)}").join(" ")
}

expect outline([90.0, 270.0, 0.0].map(azimuth => direction(azimuth, 0.0).on_screen()))
  == "590.0,286.0 50.0,286.0 320.0,253.1"

test "a glide across north goes the short way" {
  halfway =
    Bearing.between(Aim { azimuth: 3500, elevation: 100 }, Aim { azimuth: 40, elevation: 200 }, 0.5)
  expect halfway == Bearing { azimuth: 357.0, elevation: 15.0 }
}
