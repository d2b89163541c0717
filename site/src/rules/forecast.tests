import ./samples { lasting, picture }
import ./watch { Watch }
import ./whims { Whims, worked }

// Petrel holds 240 pieces, and takes a picture of 96 at ticks 0, 10, 200 and 300.
fn busy_night() -> Night {
  times = [0, 10, 200, 300]
  Night {
    number: 1,
    passes: [lasting(0, 30, 90)],
    pictures: List.filled_by(4, id => picture(id, format: :large, taken_at: times[id])),
    showers: [],
    noise: [0],
  }
}

test "a pass that clears one file puts off the overflow by one picture" {
  night = busy_night()
  at_dawn = foresee(night, [])
  expect overflow_if_unheard(Station(), night, :petrel) == 200
  expect next_overflow(at_dawn, :petrel, 300)?.taken_at == 300
  expect next_overflow(at_dawn, :petrel, 301) is none
  expect next_overflow(at_dawn, :floe, 0) is none
    and overflow_if_unheard(Station(), night, :floe) is none
  expect levels(at_dawn, :petrel).map(level => (level.tick, level.used))
    == [(0, 96), (10, 192), (77, 96), (200, 192)]
  expect contacts(at_dawn, night.passes[0]).map(stint => (stint.from, stint.until)) == [(30, 90)]
}

expect next_overflow(
  foresee(busy_night(), [TimedOrder { tick: 0, order: :jam }]),
  :petrel,
  0,
)?.taken_at == 200

test "a recorder that is filled to the brim hasn't overflowed" {
  // Ten small pictures make exactly 240 pieces.
  night = Night {
    ..busy_night(),
    passes: [],
    pictures: List.filled_by(11, id => picture(id, taken_at: id)),
  }

  expect overflow_if_unheard(Station(), night, :petrel) == 10
  expect next_overflow(foresee(night, []), :petrel, 0)?.taken_at == 10
}

// Plays on to dawn, and returns the first picture that this recorder loses and the tick it was on.
fn first_loss(take watch: Watch, satellite: Satellite) -> (Picture, Int)? {
  lost_before = watch.station.recorder(satellite).lost.size
  while not watch.is_over() {
    tick = watch.now()
    watch.advance_to(tick + 1)
    if watch.station.recorder(satellite).lost.get(lost_before) is some(lost) { return (lost, tick) }
  }

  none
}

test "a recorder overflows just when its card says" (number: u32, whims: Whims, which: Satellite) {
  set_time_limit(120s)
  var watch = worked(number, whims)
  predicted = next_overflow(foresee(watch.night, watch.orders), which, watch.now())
  expect first_loss(watch, which) == predicted.map(lost => (lost, lost.taken_at))

  if_unheard = overflow_if_unheard(watch.station, watch.night, which)
  _ = watch.order(:jam)
  expect first_loss(watch, which).map(((_, tick)) => tick) == if_unheard
}

test "the charts are right about every tick to come" (number: u32, whims: Whims, which: Satellite) {
  set_time_limit(120s)
  var watch = worked(number, whims)
  at_dawn = foresee(watch.night, watch.orders)
  line = levels(at_dawn, which)
  bars = watch.night.passes
    .filter(pass => pass.satellite == which)
    .flat_map(pass => contacts(at_dawn, pass))
  for tick in watch.now()..dawn {
    watch.advance_to(tick + 1)
    recorder = watch.station.recorder(which)
    expect line.last_where(level => level.tick <= tick)?.used == recorder.used()
    expect bars.any(bar => bar.from <= tick < bar.until)
      == (watch.station.dish.activity() == :serving(which))

    // A file that is whole on the ground gives up its room at once.
    expect not recorder.queue.any(file => file.pieces.is_complete())
  }
}
