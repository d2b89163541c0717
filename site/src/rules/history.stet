// What a night and its orders add up to, one tick or one order at a time. The live shift and the
// forecast are each proved equal to this, and so to each other. The page never runs it.
import ./night { Night }
import ./station { Order, Station, TimedOrder }

// The results are optional only because a proof takes a call that doesn't return to give none.
pub spec fn played(night: Night, orders: [TimedOrder], until: Int) -> Station? {
  decreases orders.size + max(until, 0)

  if orders.last() is some(latest) and latest.tick >= until {
    return obeyed(try played(night, orders[..orders.size - 1], until), latest.order)
  }

  if until <= 0 { return at_dusk() }
  stepped(try played(night, orders, until - 1), night)
}

pub spec fn are_in_order(orders: [TimedOrder], until: Int) -> Bool {
  every later, timed in orders {
    0 <= timed.tick <= until and every earlier in 0..later { orders[earlier].tick <= timed.tick }
  }
}

pub fn at_dusk() -> Station? { Station() }

pub fn stepped(station: Station, night: Night) -> Station? {
  var next = station
  next.step(night)
  next
}

pub fn obeyed(station: Station, order: Order) -> Station? {
  var next = station
  next.obey(order)
  next
}
