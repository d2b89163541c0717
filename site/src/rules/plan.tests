import ./samples { lasting }

fn goals_after(given: [Int]) -> List<Int?> {
  passes = [lasting(0, 30, 60), lasting(1, 40, 80), lasting(2, 50, 70)]
  var plan = Plan()
  for id in given { plan.give(id) }
  [5, 6, 39, 40, 50, 60, 70, 80].map(tick => plan.goal(passes, tick))
}

expect goals_after([]) == [none, 0, 0, 0, 0, 1, 1, none]
expect goals_after([2]) == [none, 0, 0, 0, 2, 2, 1, none]
expect goals_after([2, 1]) == [none, 0, 0, 1, 1, 1, 1, none]
expect goals_after([2, 1, 2]) == [none, 0, 0, 1, 2, 2, 1, none]
expect goals_after([99, -1]) == goals_after([])
