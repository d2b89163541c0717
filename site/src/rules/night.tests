expect Night(1) == Night(1) and Night(1).passes != Night(2).passes

test "every night has overlaps, and passes that the dish can keep up with" {
  night = Night(each(1..=20))
  expect orbit.groups_of(night.passes).any(group => group.passes.size > 1)
  for id, one in night.passes {
    expect one.id == id and one.sets() <= dawn
    for at in 1..one.track.size {
      expect one.track[at - 1].toward(one.track[at]) == one.track[at]
    }
  }
}

test "every satellite starts with pictures that fit, and comes over four times" {
  night = Night(each(1..=20))
  for satellite in Satellite.all {
    backlog =
      night.pictures.filter(picture => picture.satellite == satellite and picture.taken_at == 0)
    expect backlog.size == 3 and backlog.sum(picture => picture.size()) <= satellite.capacity
    expect night.passes.count(one => one.satellite == satellite) == 4
  }
}

test "showers that overlap add up, to a limit" {
  showers: List<Shower> = [
    Shower { from: 0, until: 20, heaviest: 60 },
    Shower { from: 0, until: 20, heaviest: 60 },
  ]
  night = Night { number: 1, passes: [], pictures: [], showers, noise: [0] }
  expect [0, 5, 10].map(tick => night.rain_at(tick)) == [0, 90, 100]
}

test "any night can be made, with its pictures in order and before dawn" (number: u32) {
  night = Night(1 + Int(number))
  expect night.pictures.all(picture => picture.taken_at < dawn)
  for id, one in night.passes {
    expect one.id == id and one.sets() <= dawn
    expect id == 0 or night.passes[id - 1].rises <= one.rises
  }
}
