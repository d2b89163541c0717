// Shifts that are written out by hand, as a list of orders that each have their tick.
import ./night { dawn }
import ./progress { Progress }
import ./station { Order, TimedOrder }
import ./watch { Watch }

// Returns the tick at this many minutes past 22:00.
pub fn at(minute: Int, second: Int = 0) -> Int { minute * 12 + second / 5 }

pub fn timed_orders(orders: [(Int, Order)]) -> List<TimedOrder> {
  orders.map(((tick, order)) => TimedOrder { tick, order })
}

fn resumed(orders: [(Int, Order)], now: Int) -> Watch? {
  Watch.resume(Progress { now, orders: timed_orders(orders) })
}

// Returns whether a save of night 1 with these orders is accepted.
pub fn opens(orders: [(Int, Order)], now: Int = dawn) -> Bool { resumed(orders, now) is not none }

// Plays night 1 until `now`. Every order has to be accepted.
pub fn night_with(orders: [(Int, Order)], now: Int = dawn) -> Watch {
  resumed(orders, now) else panic("an order was refused")
}
