import ./fleet { Satellite }

// What an operator might do next. The numbers pick among whatever is on the page at the time.
type Whim = give(u8) | move(Satellite, u8, u8) | jam_or_free
type Whims = List<(u8, Whim)> where it.size <= 12

fn order_for(whim: Whim, watch: Watch) -> Order? {
  match whim {
    :give(pick) => {
      ahead = watch.night.passes.filter(pass => watch.now() < pass.sets())
      Order.give((try ahead.get(pick % 4)).id)
    }
    :move(satellite, from, to) => {
      ids = watch.station.recorder(satellite).queue.map(file => file.picture.id)
      Order.reorder(satellite, try ids.get(from % 3), ids.get(to % 4).map(id => Int(id)))
    }
    :jam_or_free => if watch.station.is_jammed { Order.free } else { Order.jam }
  }
}

fn worked(number: u32, whims: Whims) -> Watch {
  var watch = Watch(1 + number % 1000)
  for (pause, whim) in whims {
    watch.advance_to(watch.now() + 2 * Int(pause))
    if order_for(whim, watch) is some(order) { watch.order(order) }
  }

  watch
}

test "any night ends as it was forecast after the last order" (number: u32, whims: Whims) {
  set_time_limit(120s)
  var watch = worked(number, whims)
  expected = foresee(watch.night, watch.orders)
  watch.advance_to(dawn + 1)
  expect watch.now() == dawn and watch.station == expected
}

test "the dish glides from where it pointed one tick ago" {
  var watch = Watch(1)
  track = watch.night.passes[0]
  expect watch.previous_aim == track.aim_at(handover - 2)
  watch.advance_to(60)
  expect watch.previous_aim == track.aim_at(58) and watch.station.dish.aim() == track.aim_at(59)
}
