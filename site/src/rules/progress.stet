// All that has to be saved of a shift, since the rest can be played again from it.
import json { Json }
import ./night { Night, dawn, handover }
import ./station { Order, TimedOrder }

pub data Progress { night_number: Int = 1, now: Int = handover, orders: List<TimedOrder> = [] }
pub Progress is Json

// Saved text can be edited by hand, so it is checked before it is played.
pub fn Progress.is_playable(self) -> Bool {
  if not (1 <= @night_number <= 1_000_000_000 and handover <= @now <= dawn) { return false }
  tonight = Night(@night_number)
  @orders.all(timed => timed.tick <= @now and belongs_to(tonight, timed.order))
}

fn belongs_to(tonight: Night, order: Order) -> Bool {
  match order {
    :give(id) => 0 <= id < tonight.passes.size
    :reorder(_, id, before) => [id, before else id].all(one => 0 <= one < tonight.pictures.size)
    :jam | :free => true
  }
}

test "progress that no shift could have made is refused" {
  expect Progress {}.is_playable()
  expect not Progress { night_number: each(0, Int.max_value()) }.is_playable()
  expect not Progress { now: each(handover - 1, dawn + 1) }.is_playable()
  expect not Progress { orders: [TimedOrder { tick: handover + 1, order: :jam }] }.is_playable()
  order = each(Order.give(20), Order.reorder(:floe, 0, 999))
  expect not Progress { orders: [TimedOrder { tick: handover, order }] }.is_playable()
}
