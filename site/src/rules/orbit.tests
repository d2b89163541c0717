import ./samples { lasting }

test "a northbound pass on the right rises in the south, peaks in the east and sets in the north" {
  aims = track(60.0, 0.0, true)
  expect aims[aims.size / 2] == Aim { azimuth: 900, elevation: 600 }
  expect 1600 < aims[0].azimuth < 1800 and aims[aims.size - 1].azimuth < 200
  expect aims.size / ticks.per_minute == 11
}

test "a low pass is shorter than a high one" {
  expect track(20.0, 0.0, false).size < track(60.0, 0.0, false).size
}

test "passes are grouped while they overlap, even through a long one" {
  groups = groups_of([lasting(0, 0, 30), lasting(1, 5, 10), lasting(2, 29, 40), lasting(3, 40, 50)])
  expect groups.map(group => (group.from, group.until, group.passes.size))
    == [(0, 40, 3), (40, 50, 1)]
  expect groups_of([]).is_empty()
}
