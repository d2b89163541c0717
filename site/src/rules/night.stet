// All that a night holds which the operator can't change. It follows from the night's number.
import random { Rng }
import ./fleet { Format, Picture, Satellite }
import ./orbit { Pass }
import ./signal { Percent, Shower }
import ./subjects
import ./ticks { per_minute }

// The operator takes over a little way into the night, when the first pass has begun.
pub const shift_start = 4 * per_minute
pub const dawn = 6 * ticks.per_hour
pub const last_night = 1_000_000_000

// The station goes through this list once, so a picture that was out of order would be late.
pub type Schedule = List<Picture>
  where every at, picture in it {
    picture.id == at and picture.taken_at >= if at == 0 { 0 } else { it[at - 1].taken_at }
  }

pub type Noise = List<Percent> where it.size > 0

pub data Night {
  number: Int,
  // These two are in order of time, and an id is a place in its list.
  passes: List<Pass>,
  pictures: Schedule,
  showers: List<Shower>,
  // A piece gets through if the signal is above the noise. This list repeats through the night.
  noise: Noise,
}

// This was picked so that the first night opens with a high pass in clear weather.
const seed_offset = 120

pub fn Night.new(number: Int) -> Night {
  claim result.number == number

  var rng = random.new(seed_offset + number)
  passes = make_passes(edit rng)
  Night {
    number,
    pictures: make_pictures(edit rng),
    showers: make_showers(edit rng, passes),
    passes,
    noise: List.filled_by(1009, _ => rng.below(100)),
  }
}

pub fn Night.rain_at(self, tick: Int) -> Percent {
  min(@showers.sum(shower => shower.rain_at(tick)), 100)
}

pub fn Night.quality(self, pass: Pass, tick: Int) -> Percent {
  aim = pass.aim_at(tick) else return 0
  signal.quality(aim.elevation, @rain_at(tick))
}

// The noise depends on the moment alone, so an order never changes the luck of a later pass.
fn Night.noise_at(self, tick: Int, slot: Int) -> Percent {
  @noise[(tick * signal.pieces_per_tick + slot) % @noise.size]
}

pub fn Night.gets_through(self, pass: Pass, tick: Int, slot: Int) -> Bool {
  claim result
    == (pass.aim_at(tick) is some(aim)
      and signal.quality(aim.elevation, @rain_at(tick)) > @noise_at(tick, slot))

  @quality(pass, tick) > @noise_at(tick, slot)
}

// The satellites begin in two bunches, this many minutes into the night, so that passes overlap.
const first_rises = [1, 7, 13, 44, 49]

fn make_passes(edit rng: Rng) -> List<Pass> {
  var order: List<Satellite> = Satellite.all, passes = List<Pass>()
  rng.shuffle(edit order)
  for place, satellite in order {
    first = first_rises[place] * per_minute + rng.below(per_minute)
    var heading = 360.0 * rng.float()
    for rises in first..dawn - 12 * per_minute by satellite.orbit_minutes * per_minute {
      track = orbit.track(22.0 + 46.0 * rng.float(), heading, rng.chance(0.5))
      passes.push(Pass { id: 0, satellite, rises, track })
      heading += 24.0
    }
  }

  passes.sort_by(each_pass => each_pass.rises)
  for id in 0..passes.size { passes[id].id = id }
  passes
}

fn make_pictures(edit rng: Rng) -> Schedule {
  var pictures = List<Picture>()
  for satellite in Satellite.all { pictures.append(pictures_by(satellite, edit rng)) }
  pictures.sort_by(picture => picture.taken_at)
  for id in 0..pictures.size { pictures[id].id = id }
  pictures
}

// A satellite starts the night with one picture of each format. Its next one is small, so that no
// recorder overflows before the dish has had a chance at it.
fn pictures_by(satellite: Satellite, edit rng: Rng) -> List<Picture> {
  var titles = subjects.titles(satellite), pictures = List<Picture>(), taken_at = 0
  var first_formats: List<Format> = Format.all
  rng.shuffle(edit titles)
  rng.shuffle(edit first_formats)
  first_formats.push(:small)
  for count, title in titles {
    if count >= Format.all.size { taken_at += rng.between(30 * per_minute, 52 * per_minute) }
    if taken_at >= dawn { break }
    format = first_formats.get(count) else Format.all[rng.below(Format.all.size)]
    stars = [1, 1, 1, 2, 2, 3][rng.below(6)]
    pictures.push(Picture { id: 0, satellite, title, format, stars, taken_at })
  }

  pictures
}

// Each third of the night has a shower, which falls on one of its passes.
fn make_showers(edit rng: Rng, passes: [Pass]) -> List<Shower> {
  var showers = List<Shower>()
  for third in 0..3 {
    middle = passes[third * passes.size / 3 + 2 + rng.below(3)].rises
    half = rng.between(14 * per_minute, 26 * per_minute)
    showers.push(Shower {
      from: max(middle - half, 0),
      until: middle + half,
      heaviest: rng.between(45, 95),
    })
  }

  showers
}
