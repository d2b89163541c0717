// Shifts that are worked at random, for generated tests.
import ./contact
import ./fleet { Satellite }
import ./handovers
import ./station { Order }
import ./watch { Watch }

// What an operator might do next. The numbers pick among whatever is on the page at the time.
pub type Whim =
  | give(u8)
  | move(Satellite, u8, u8)
  | jam_or_free
  | hand_over(u8, u8)
  | cancel(u8)
  | request(u8)

pub type Whims = List<(u8, Whim)> where it.size <= 12

pub fn order_for(whim: Whim, watch: Watch) -> Order? {
  match whim {
    :give(pick) => {
      ahead = watch.night.passes.filter(pass => watch.now() < pass.sets())
      Order.give((try ahead.get(pick % 4)).id)
    }
    :move(satellite, from, to) => {
      ids = watch.station.recorder(satellite).queue.map(file => file.picture.id)
      Order.reorder(satellite, try ids.get(from % 3), ids.get(to % 4).map(id => Int(id)))
    }
    :jam_or_free => if watch.station.is_jammed { Order.free } else { Order.jam }
    :hand_over(pick, place) => {
      ahead = watch.night.passes.filter(pass => watch.now() < pass.sets())
      listed = handovers.choices(watch.night.passes, (try ahead.get(pick % 3)).id, watch.now())
      if listed.is_empty() { return none }

      // The few choices that wait on a recorder come last, and are picked more than their share.
      from_the_end = if place % 2 == 0 { place / 2 % 2 } else { place / 2 }
      Order.hand_over(listed.reversed()[from_the_end % listed.size])
    }
    :cancel(pick) => Order.cancel((try watch.station.waiting.get(pick % 2)).pass)
    :request(pick) => {
      satellite = try contact.heard(watch.night, watch.station)
      waiting = watch.station.recorder(satellite).queue.filter(file => file.pieces.needs_request())
      if waiting.is_empty() { return none }
      Order.request(waiting[pick % waiting.size].picture.id)
    }
  }
}

// The pauses are usually minutes long. In a hurry they are seconds, so that the orders crowd
// together.
pub fn worked(number: u32, whims: Whims, is_hurried: Bool = false) -> Watch {
  var watch = Watch(1 + number % 1000)
  for (pause, whim) in whims {
    watch.advance_to(watch.now() + if is_hurried { Int(pause % 24) } else { 2 * Int(pause) })

    // A file seldom waits for a request, so she watches for one for a while.
    for _ in 0..if is_hurried { 12 } else { 240 } {
      if whim is not :request(_) or order_for(whim, watch) is not none { break }
      watch.advance_to(watch.now() + 1)
    }

    if order_for(whim, watch) is some(order) { expect watch.order(order) == not watch.is_over() }
  }

  watch
}
