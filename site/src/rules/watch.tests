import json
import ./handovers { Cue, Ending, Handover }
import ./orbit { Pass }
import ./forecast
import ./shifts { opens }
import ./whims { Whims, worked }

test "any night ends as it was forecast after the last order" (number: u32, whims: Whims) {
  set_time_limit(120s)
  var watch = worked(number, whims)
  expected = foresee(watch.night, watch.orders)
  watch.advance_to(dawn + 1)
  expect watch.now() == dawn and watch.station == expected
}

test "giving any pass does what its button says" (number: u32, whims: Whims, pick: u8) {
  set_time_limit(120s)
  var watch = worked(number, whims)

  // A dish that stays jammed would make every choice come out the same.
  if watch.station.is_jammed { _ = watch.order(:free) }
  ahead = watch.night.passes.filter(pass => watch.now() < pass.sets())
  if ahead.is_empty() { return }
  expect_give_as_promised(watch, ahead[pick % ahead.size])
}

fn endings_ahead(watch: Watch) -> List<Ending> {
  forecast.endings_ahead(foresee(watch.night, watch.orders), watch.now())
}

// A button's figure is forecast with its order put off until `tick`.
fn expect_as_promised(take watch: Watch, order: Order, tick: Int) {
  promised = foresee(watch.night, watch.orders + [TimedOrder { tick, order }])
  expect watch.order(order)
  watch.advance_to(dawn)
  expect watch.station.recorders == promised.recorders and watch.station.dish == promised.dish
}

fn expect_give_as_promised(watch: Watch, pass: Pass) {
  tick = watch.station.plan.give_can_wait_until(
    watch.night.passes,
    pass.id,
    watch.now(),
    endings_ahead(watch),
  )
  expect_as_promised(watch, :give(pass.id), tick)
}

test "a Give that a handover will outrank does what its button says" {
  var watch = Watch(1)
  expect watch.order(to_floe(each(Cue.at(108), Cue.when_empty(0))))
  watch.advance_to(each(shift_start, 107, 108, 129))
  expect_give_as_promised(watch, watch.night.passes[each(0, 1, 2)])
}

test "among crowded handovers, each Give and Cancel does what it says" (number: u32, whims: Whims) {
  set_time_limit(120s)
  var watch = worked(number, whims, is_hurried: true)
  if watch.station.is_jammed { _ = watch.order(:free) }
  for pass in watch.night.passes[..5] {
    if watch.now() < pass.sets() { expect_give_as_promised(watch, pass) }
  }

  for ending in endings_ahead(watch) {
    expect_as_promised(watch, :cancel(ending.handover.pass), ending.last_chance())
  }
}

test "each row is right about its handover, and about having priority" (number: u32, whims: Whims) {
  set_time_limit(120s)
  var watch = worked(number, whims, is_hurried: true)
  ahead = endings_ahead(watch)
  passes = copy watch.night.passes
  said = passes.map(pass => watch.station.plan.is_contested(passes, pass.id, watch.now(), ahead))
  expect ahead.map(ending => ending.handover).sorted_by(planned => planned.pass)
    == watch.station.waiting.sorted_by(planned => planned.pass)

  var was_passed_over = List.filled(passes.size, false)
  for tick in watch.now()..dawn {
    for ending in ahead {
      expect watch.station.waiting.has(ending.handover) == (tick < ending.tick)
    }

    holder = watch.station.plan.holder(passes, tick)
    for pass in passes {
      if pass.is_up(tick) and holder != pass.id { was_passed_over[pass.id] = true }
    }

    watch.advance_to(tick + 1)
  }

  expect said == was_passed_over
}

test "the dish glides from where it pointed one tick ago" {
  var watch = Watch(1)
  track = watch.night.passes[0]
  expect watch.previous_aim == track.aim_at(shift_start - 2)
  watch.advance_to(60)
  expect watch.previous_aim == track.aim_at(58) and watch.station.dish.aim() == track.aim_at(59)
}

test "any shift comes back from its saved text" (number: u32, whims: Whims) {
  set_time_limit(120s)
  watch = worked(number, whims)
  expect Watch.resume(json.decode<Progress>(json.encode(watch.progress()))) == watch
}

// On night 1, Petrel starts with pictures 0 to 2 and Floe with 9 to 11. Petrel sets at tick 158.
test "progress that a shift could have made opens" {
  expect Watch.resume(Progress {}) == Watch(1)
  expect Watch.resume(Progress { night_number: last_night, now: dawn }) is not none
  expect opens([(shift_start, :jam), (shift_start, :free), (dawn - 1, :jam)])
  expect opens([(60, :reorder(:floe, 11, 9)), (157, :give(0)), (157, :give(19))])

  // Picture 0 is home by then, as it may be by the end of a drag.
  expect opens([(150, :reorder(:petrel, 0, none))])
}

test "progress that no shift could have made is refused" {
  expect Watch.resume(Progress { night_number: each(0, last_night + 1, Int.max_value()) }) is none
  expect not opens([], now: each(shift_start - 1, dawn + 1))
}

test "a save is refused if an order is out of its time" {
  expect not opens([(shift_start + 1, :jam)], now: shift_start)
  expect not opens([(70, :jam), (60, :free)])
  expect not opens([(each(-5, shift_start - 1, dawn), :jam)])
}

test "a save is refused if the operator couldn't have given one of its orders" {
  night = Night(1)
  lost = foresee(night, []).pictures_lost()[0]
  not_yet_taken = night.pictures[night.pictures.size - 1]
  expect not opens([
    each(
      (shift_start, Order.give(20)),
      (shift_start, Order.give(-1)),
      (158, Order.give(0)),
      (shift_start, Order.reorder(:floe, 0, 999)),
      (shift_start, Order.reorder(:floe, 0, none)),
      (shift_start, Order.reorder(:floe, 9, 0)),
      (shift_start, Order.reorder(not_yet_taken.satellite, not_yet_taken.id, none)),
      (lost.taken_at + 1, Order.reorder(lost.satellite, lost.id, none)),
      (shift_start, Order.free),
    ),
  ])
  expect not opens([(60, :jam), (70, :jam)])
}

// Floe's first pass is number 1, and is up from tick 89 to 226.
fn to_floe(cue: Cue) -> Order { :hand_over(Handover { pass: 1, cue }) }

test "a save opens with handovers that were planned, replaced and canceled" {
  expect opens([(107, to_floe(:at(108))), (108, to_floe(:at(216))), (215, :cancel(1))])
  expect opens([(156, to_floe(:when_empty(0))), (224, to_floe(:when_empty(2)))])
}

test "a save is refused if a handover wasn't in its pass's list" {
  expect not opens([
    each(
      (60, to_floe(:at(84))),
      (60, to_floe(:at(228))),
      (60, to_floe(:at(109))),
      (108, to_floe(:at(108))),
      (109, to_floe(:at(108))),
      (60, to_floe(:at(Int.max_value()))),
      (60, to_floe(:when_empty(1))),
      (60, to_floe(:when_empty(3))),
      (60, to_floe(:when_empty(-1))),
      (60, to_floe(:when_empty(20))),
      (157, to_floe(:when_empty(0))),
      (60, Order.hand_over(Handover { pass: 0, cue: :when_empty(2) })),
      (60, Order.hand_over(Handover { pass: 20, cue: :at(108) })),
      (60, Order.hand_over(Handover { pass: -1, cue: :at(108) })),
    ),
  ])
}

test "a save is refused if it cancels a handover that isn't waiting" {
  expect not opens([(60, :cancel(each(-1, 1, 20)))])
  expect not opens([(60, to_floe(:at(108))), each((108, Order.cancel(1)), (70, Order.cancel(0)))])
  expect not opens([(60, to_floe(:at(108))), (70, :cancel(1)), (70, :cancel(1))])

  // This one lapses when Floe sets.
  expect opens([(60, to_floe(:when_empty(2))), (225, :cancel(1))])
  expect not opens([(60, to_floe(:when_empty(2))), (226, :cancel(1))])
}
