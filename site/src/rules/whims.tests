// Shifts that are worked at random, for generated tests.
import ./fleet { Satellite }
import ./station { Order }
import ./watch { Watch }

// What an operator might do next. The numbers pick among whatever is on the page at the time.
pub type Whim = give(u8) | move(Satellite, u8, u8) | jam_or_free
pub type Whims = List<(u8, Whim)> where it.size <= 12

fn order_for(whim: Whim, watch: Watch) -> Order? {
  match whim {
    :give(pick) => {
      ahead = watch.night.passes.filter(pass => watch.now() < pass.sets())
      Order.give((try ahead.get(pick % 4)).id)
    }
    :move(satellite, from, to) => {
      ids = watch.station.recorder(satellite).queue.map(file => file.picture.id)
      Order.reorder(satellite, try ids.get(from % 3), ids.get(to % 4).map(id => Int(id)))
    }
    :jam_or_free => if watch.station.is_jammed { Order.free } else { Order.jam }
  }
}

pub fn worked(number: u32, whims: Whims) -> Watch {
  var watch = Watch(1 + number % 1000)
  for (pause, whim) in whims {
    watch.advance_to(watch.now() + 2 * Int(pause))
    if order_for(whim, watch) is some(order) { expect watch.order(order) == not watch.is_over() }
  }

  watch
}
