// The night that the operator is working.
import storage
import ../rules/forecast
import ../rules/night { Night, dawn, handover }
import ../rules/progress { Progress }
import ../rules/recorder { Download }
import ../rules/station { Order, Station, TimedOrder }
import ../rules/tally { Tally }

// This is only read when the page opens, so each tab works a shift of its own. It is
// written on every tick, so a notice that saving failed could never be dismissed.
live saved = storage.slot("shift", Progress {}, shows_notice: false)
var opening = if @saved.value.is_playable() { @saved.value } else { Progress {} }
pub live is_resumed = @opening != Progress {}

pub var tonight = Night(@opening.night_number)
var orders = @opening.orders
pub var station = Station.replay(@tonight, @orders, @opening.now)

// The dish is drawn gliding from here, which is where it pointed one tick ago.
pub var previous_aim = Station.replay(@tonight, @orders, @opening.now - 1).dish.aim()

pub live now = @station.now()
pub live last_tick = @now - 1
pub live is_over = @now >= dawn
pub live activity = @station.dish.activity()
pub live at_dawn = forecast.foresee(@tonight, @orders)
pub live so_far = Tally.of(@station.recorders)
pub live expected = Tally.of(@at_dawn.recorders)
pub live on_autopilot = Tally.of(forecast.foresee(@tonight, []).recorders)

// Returns a picture's file, whether it is on board or home.
pub fn file(id: Int) -> Download? {
  @station.recorder((try @tonight.pictures.get(id)).satellite).file(id)
}

pub fn begin(number: Int) {
  @tonight = Night(number)
  @orders = []
  @station = Station()
  advance_to(handover)
}

pub fn advance_to(tick: Int) {
  if tick <= @now { return }
  while @station.now() < min(tick, dawn) {
    @previous_aim = @station.dish.aim()
    @station.step(@tonight)
  }

  save()
}

pub fn order(given: Order) {
  if @is_over { return }
  @station.obey(given)
  @orders.push(TimedOrder { tick: @now, order: given })
  save()
}

fn save() {
  @saved.set(Progress { night_number: @tonight.number, now: @now, orders: @orders })
}

// Returns how the night would end after one more order.
pub fn what_if(extra: TimedOrder) -> Tally {
  Tally.of(forecast.foresee(@tonight, @orders + [extra]).recorders)
}

pub fn toggle_jam() {
  order(if @station.is_jammed { :free } else { :jam })
}
