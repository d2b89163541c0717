// Small, plain things for the rules' tests to work with.
import ./aim { Aim, degree }
import ./fleet { Format, Picture, Satellite }
import ./orbit { Pass }

// This satellite hangs still in the sky, 45 degrees up.
pub fn lasting(
  id: Int,
  rises: Int,
  sets: Int,
  satellite: Satellite = :petrel,
  azimuth: Int = 0,
) -> Pass {
  spot = Aim { azimuth: azimuth * degree, elevation: 45 * degree }
  Pass { id, satellite, rises, track: List.filled(sets - rises, spot) }
}

pub fn picture(
  id: Int,
  format: Format = :small,
  satellite: Satellite = :petrel,
  taken_at: Int = 0,
) -> Picture {
  Picture { id, satellite, title: "Picture {id}", format, stars: 1 + id % 3, taken_at }
}
