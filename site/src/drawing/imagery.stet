// Paints what each satellite sees. In a picture, x runs from 0 to 1.5 and y from 0 to 1.
import ../rules/fleet { Satellite }
import ./color { Color, hex, ramp }
import ./noise { Noise, ease, whole }

const sea_level = 0.53

const sea_to_summit = [
  (0.15, 0x06204a), (0.42, 0x0b4f86), (0.49, 0x179cb4), (0.525, 0x7fe3d2), (0.535, 0xefe2b0),
  (0.555, 0x5f9a4a), (0.66, 0x2c6238), (0.76, 0x8a7d58), (0.88, 0xe6e0d2),
]

const embers = [(0.0, 0x7a1408), (0.5, 0xff5a14), (0.85, 0xffb030), (1.0, 0xfff2b0)]
const crops = [0x2f6b33, 0x4c8c38, 0x7fae45, 0x1f5534, 0xc9b257, 0x9a6b3c, 0x3e7d4a, 0xe0cb7a]

// Returns the red, green, blue and alpha of each pixel, row by row.
pub fn paint(satellite: Satellite, seed: Int, width: Size, height: Size) -> List<u8> {
  field = Noise(seed)
  var bytes = List.filled(width * height * 4, u8(255))
  for row in 0..height {
    for column in 0..width {
      pixel = color_at(satellite, field, F64(column) / F64(height), F64(row) / F64(height))
      at = (row * width + column) * 4
      bytes[at] = to_byte(pixel.red)
      bytes[at + 1] = to_byte(pixel.green)
      bytes[at + 2] = to_byte(pixel.blue)
    }
  }

  bytes
}

fn to_byte(channel: F64) -> u8 { u8(channel.to_int_clamped(0, 255)) }

fn color_at(satellite: Satellite, field: Noise, x: F64, y: F64) -> Color {
  match satellite {
    :petrel => coast(field, x, y)
    :squall => storm(field, x, y)
    :ember => wildfire(field, x, y)
    :floe => sea_ice(field, x, y)
    :barley => farmland(field, x, y)
  }
}

fn coast(field: Noise, x: F64, y: F64) -> Color {
  height = field.rough(3.4 * x, 3.4 * y)
  ground = ramp(sea_to_summit, height)
  if height < sea_level { return ground }
  ground.lit(1.0 + 9.0 * (height - field.rough(3.4 * x - 0.02, 3.4 * y - 0.02)))
}

fn storm(field: Noise, x: F64, y: F64) -> Color {
  (dx, dy) = (x - 0.5 - 0.5 * field.at(1, 1), y - 0.35 - 0.3 * field.at(2, 2))
  from_eye = (dx * dx + dy * dy).sqrt()
  twist = dy.atan2(dx) + 2.0 * (from_eye + 0.06).ln()
  wisps = field.rough(6.0 * from_eye * twist.cos() + 9.0, 6.0 * from_eye * twist.sin())
  puffs = field.rough(22.0 * x, 22.0 * y)
  cloud = 0.6 * wisps + 0.3 * puffs + 0.09 * (2.0 * twist).sin() + 0.36 - 0.72 * from_eye
  cover = ease(0.4, 0.66, cloud) * ease(0.012, 0.045, from_eye)
  sea = ramp(sea_to_summit, field.rough(2.0 * x, 2.0 * y) - 0.14)
  sea.mixed(hex(0xf4f7ff).lit(0.66 + 0.36 * wisps + 0.22 * puffs), cover)
}

fn wildfire(field: Noise, x: F64, y: F64) -> Color {
  height = field.rough(5.0 * x, 5.0 * y)
  slope = height - field.rough(5.0 * x - 0.03, 5.0 * y - 0.03)
  from_start = (x - 0.5 - 0.5 * field.at(1, 1)).hypot(y - 0.55)
  burned = field.rough(4.0 * x + 20.0, 4.0 * y) - 0.27 - 0.6 * from_start
  forest = hex(0x24452c).mixed(hex(0x8c7a4c), ease(0.3, 0.75, height))
  ground = forest.mixed(hex(0x2a1512), ease(-0.01, 0.02, burned)).lit(1.0 + 9.0 * slope)
  smoke = field.rough(2.0 * (x - y) + 40.0, 6.0 * (x + y)) + 0.5 * min(burned, 0.0)
  heat = (1.0 - ease(0.0, 0.04, burned.abs())) * (0.3 + 0.8 * field.smooth(16.0 * x, 16.0 * y))
  hazy = ground.mixed(hex(0xb8b2b0), 0.6 * ease(0.45, 0.8, smoke))
  hazy.mixed(ramp(embers, heat), ease(0.0, 0.45, heat))
}

fn sea_ice(field: Noise, x: F64, y: F64) -> Color {
  drift = field.rough(5.0 * x, 5.0 * y)
  looseness = 0.3 * ease(0.25, 0.9, field.smooth(2.2 * x + 30.0, 2.2 * y))
  slab = field.cell(4.5 * x + 0.5 * drift, 4.5 * y + 0.5 * drift)
  chip = field.cell(22.0 * x + drift, 22.0 * y)
  water = hex(0x061c38).mixed(hex(0x1a6c94), ease(-0.25, 0.05, slab.to_border - looseness))
  slush = water.mixed(hex(0xb5dcee), chip.shade * ease(0.1, 0.2, chip.to_border - looseness))
  snow = hex(0xaed3ea).mixed(hex(0xffffff), 0.5 * slab.shade + 0.6 * drift)
  slush.mixed(snow, ease(0.01, 0.035, slab.to_border - looseness))
}

// Most plots are round, because they are watered from a pivot in the middle.
fn farmland(field: Noise, x: F64, y: F64) -> Color {
  (scale, skew) = (5.0 + 3.0 * field.at(1, 1), 5.0 * field.at(2, 2) - 2.5)
  (u, v) = (scale * x + skew * y, scale * y - skew * x)
  (du, dv) = (u - u.floor() - 0.5, v - v.floor() - 0.5)
  kind = field.at(whole(u) + 23, whole(v))
  from_middle = if kind < 0.7 { (du * du + dv * dv).sqrt() } else { max(du.abs(), dv.abs()) }
  furrows = 0.05 * (55.0 * if kind < 0.7 { from_middle } else { du }).sin()
  crop = hex(crops[whole(8.0 * field.at(whole(u), whole(v)))]).lit(1.0 + furrows)
  planted = if kind > 0.9 { 0.0 } else { 1.0 - ease(0.455, 0.485, from_middle) }
  hex(0xc4a577).mixed(crop, planted).lit(0.72 + 0.56 * field.rough(7.0 * x, 7.0 * y))
}

test "a picture depends on its seed alone" {
  satellite = Satellite.all[each(0..5)]
  expect paint(satellite, 1, 12, 8) == paint(satellite, 1, 12, 8)
  expect paint(satellite, 1, 12, 8) != paint(satellite, 2, 12, 8)
}
