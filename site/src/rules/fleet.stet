// The five satellites, and the pictures that they take. Sizes are counted in pieces.

pub table Satellite | title: Str | job: Str    | capacity: Size | orbit_minutes: Int {
  petrel            | "Petrel"   | "Coasts"    | 240            | 94
  squall            | "Squall"   | "Storms"    | 300            | 96
  ember             | "Ember"    | "Wildfires" | 220            | 92
  floe              | "Floe"     | "Sea ice"   | 360            | 97
  barley            | "Barley"   | "Farmland"  | 260            | 95
}

pub table Format | columns: Size | rows: Size | size: Size {
  small          | 6             | 4          | 24
  medium         | 9             | 6          | 54
  large          | 12            | 8          | 96
}

claim every format: Format { format.size == format.columns * format.rows }

// What a picture is worth to the people who asked for it.
pub type Stars = Int where 1 <= it <= 3

pub data Picture {
  key id: Int,
  satellite: Satellite,
  title: Text,
  format: Format,
  stars: Stars,
  taken_at: Int,
}

pub fn Picture.size(self) -> Size { @format.size }
