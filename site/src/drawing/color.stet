// Colors to paint the pictures with. Each channel is from 0 to 255.
import ./noise { blend }

pub data Color { red: F64, green: F64, blue: F64 }

pub fn hex(code: Int) -> Color {
  Color { red: F64(code >> 16), green: F64((code >> 8) & 255), blue: F64(code & 255) }
}

pub fn Color.mixed(self, other: Color, share: F64) -> Color {
  Color {
    red: blend(@red, other.red, share),
    green: blend(@green, other.green, share),
    blue: blend(@blue, other.blue, share),
  }
}

pub fn Color.lit(self, light: F64) -> Color {
  Color { red: @red * light, green: @green * light, blue: @blue * light }
}

// Reads a gradient, whose stops are in rising order.
pub fn ramp(stops: [(F64, Int)], level: F64) -> Color {
  for at in 1..stops.size {
    ((low, from), (high, to)) = (stops[at - 1], stops[at])
    if level < high {
      return hex(from).mixed(hex(to), max(level - low, 0.0) / (high - low))
    }
  }

  hex(stops[stops.size - 1].1)
}

expect [-1.0, 0.5, 2.0].map(level => ramp([(0.0, 0x002040), (1.0, 0x204080)], level))
  == [0x002040, 0x103060, 0x204080].map(hex)
