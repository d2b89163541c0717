fn at(satellite: Satellite, degrees: Int, is_up: Bool = true) -> Target {
  Target { satellite, aim: Aim { ..parked, azimuth: degrees * degree }, is_up }
}

// Returns how many ticks go by before the target is served.
fn ticks_to_reach(edit dish: Dish, target: Target) -> Int {
  for count in 0..100 {
    dish.step(target, false)
    if dish.activity() == :serving(target.satellite) { return count }
  }

  panic("the dish never got there")
}

test "a longer turn takes longer" {
  var dish = Dish()
  _ = ticks_to_reach(edit dish, at(:petrel, 0))

  // The tick on which the dish arrives is the first of its four for settling.
  expect ticks_to_reach(edit dish, at(:ember, 180)) == 21
  expect ticks_to_reach(edit dish, at(:floe, 200)) == 5
}

test "two satellites in the same spot still need a pause between them" {
  var dish = Dish()
  _ = ticks_to_reach(edit dish, at(:petrel, 90))
  expect ticks_to_reach(edit dish, at(:ember, 90)) == 5
}

test "a dish that waits at the horizon hears a satellite as soon as it rises" {
  var dish = Dish()
  for _ in 0..30 { dish.step(at(:floe, 10, is_up: false), false) }
  expect dish.activity() == :waiting(:floe)
  expect ticks_to_reach(edit dish, at(:floe, 10)) == 0
}

test "a jam breaks the contact, and the dish has to settle again" {
  var dish = Dish()
  _ = ticks_to_reach(edit dish, at(:petrel, 150))
  dish.step(at(:petrel, 151), true)
  expect dish.aim() == parked
  _ = ticks_to_reach(edit dish, at(:petrel, 152))
  expect dish.stints().map(stint => (stint.activity, stint.from, stint.until)) == [
    (:idle, 0, 0), (:turning(:petrel), 0, 5), (:serving(:petrel), 5, 6), (:jammed, 6, 7),
    (:turning(:petrel), 7, 12), (:serving(:petrel), 12, 13),
  ]
}

test "with no target, the dish parks" {
  var dish = Dish()
  _ = ticks_to_reach(edit dish, at(:petrel, 0))
  for _ in 0..15 { dish.step(none, false) }
  expect dish.aim() == parked and dish.activity() == :idle
}
