import ./samples { lasting, picture }

// Petrel holds 240 pieces, and takes a picture of 96 at ticks 0, 10, 200 and 300.
fn busy_night() -> Night {
  times = [0, 10, 200, 300]
  Night {
    number: 1,
    passes: [lasting(0, 30, 90)],
    pictures: List.filled_by(4, id => picture(id, format: :large, taken_at: times[id])),
    showers: [],
    noise: [0],
  }
}

test "a pass that clears one file puts off the overflow by one picture" {
  night = busy_night()
  at_dawn = foresee(night, [])
  expect overflow_if_unheard(Station(), night, :petrel) == 200
  expect next_overflow(at_dawn, :petrel, 300)?.taken_at == 300
  expect next_overflow(at_dawn, :petrel, 301) is none
  expect next_overflow(at_dawn, :floe, 0) is none
    and overflow_if_unheard(Station(), night, :floe) is none
  expect levels(at_dawn, :petrel).map(level => (level.tick, level.used))
    == [(0, 96), (10, 192), (77, 96), (200, 192)]
  expect contacts(at_dawn, night.passes[0]).map(stint => (stint.from, stint.until)) == [(30, 90)]
}

expect next_overflow(
  foresee(busy_night(), [TimedOrder { tick: 0, order: :jam }]),
  :petrel,
  0,
)?.taken_at == 200

test "a recorder that is filled to the brim hasn't overflowed" {
  // Ten small pictures make exactly 240 pieces.
  night = Night {
    ..busy_night(),
    passes: [],
    pictures: List.filled_by(11, id => picture(id, taken_at: id)),
  }

  expect overflow_if_unheard(Station(), night, :petrel) == 10
  expect next_overflow(foresee(night, []), :petrel, 0)?.taken_at == 10
}
