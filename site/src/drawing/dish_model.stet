// The dish as flat faces, to be painted from the farthest to the nearest.
import math { tau }
import ./space { Bearing, Vector, direction, outline }

const radius = 0.19
const sectors = 18
const moonlight = Vector { east: -0.6, north: -0.5, up: 0.62 }

// The lightness is a percentage.
pub data Face { outline: Text, depth: F64, lightness: F64 }

type Axes { forward: Vector, right: Vector, up: Vector }

// Returns a point that is `out` from the dish's axis, and `ahead` along it.
fn Axes.at(self, sector: F64, out: F64, ahead: F64) -> Vector {
  angle = tau * sector / F64(sectors)
  @right.times(out * angle.cos()).plus(@up.times(out * angle.sin())).plus(@forward.times(ahead))
}

fn Axes.on_bowl(self, sector: F64, share: F64) -> Vector {
  @at(sector, radius * share, 0.02 + 0.06 * share * share)
}

pub fn faces(bearing: Bearing) -> List<Face> {
  axes = Axes {
    forward: direction(bearing.azimuth, bearing.elevation),
    right: direction(bearing.azimuth + 90.0, 0.0),
    up: direction(bearing.azimuth, bearing.elevation + 90.0),
  }

  var all = List<Face>()
  for sector in 0..sectors {
    all.push(panel(axes, F64(sector), 0.0, 0.55))
    all.push(panel(axes, F64(sector), 0.55, 1.0))
  }

  for sector in 0..sectors by 6 { all.push(strut(axes, F64(sector) + 4.5)) }
  all.sort_with((a, b) => a.depth > b.depth)
  all
}

// The struts meet here, where the bowl focuses the signal.
pub fn feed(forward: Vector) -> Vector { forward.times(0.2) }

fn panel(axes: Axes, sector: F64, inner: F64, outer: F64) -> Face {
  normal = axes.at(sector + 0.5, -0.5 * outer, 0.86)
  light = normal.dot(moonlight)
  is_inside = normal.depth() < 0.0
  corners = [
    axes.on_bowl(sector, inner), axes.on_bowl(sector, outer),
    axes.on_bowl(sector + 1.0, outer), axes.on_bowl(sector + 1.0, inner),
  ]

  face(corners, if is_inside { 76.0 + 20.0 * light } else { 54.0 - 24.0 * light })
}

fn strut(axes: Axes, sector: F64) -> Face {
  face(
    [axes.on_bowl(sector - 0.05, 0.9), feed(axes.forward), axes.on_bowl(sector + 0.05, 0.9)],
    60.0,
  )
}

fn face(corners: [Vector], lightness: F64) -> Face {
  Face {
    outline: outline(corners.map(corner => corner.on_screen())),
    depth: corners.sum(corner => corner.depth()) / F64(corners.size),
    lightness,
  }
}
