// The night that the operator is working.
import ../rules/forecast
import ../rules/night { Night, dawn, handover }
import ../rules/recorder { Download }
import ../rules/station { Order, Station, TimedOrder }
import ../rules/tally { Tally }

pub var tonight = Night(1)
var orders: List<TimedOrder> = []
pub var station = Station.replay(@tonight, [], handover)

// The dish is drawn gliding from here, which is where it pointed one tick ago.
pub var previous_aim = @station.dish.aim()

pub live now = @station.now()
pub live last_tick = @now - 1
pub live is_over = @now >= dawn
pub live activity = @station.dish.activity()
pub live at_dawn = forecast.foresee(@tonight, @orders)
pub live so_far = Tally.of(@station.recorders)
pub live expected = Tally.of(@at_dawn.recorders)
pub live on_autopilot = Tally.of(forecast.foresee(@tonight, []).recorders)

// Returns a picture's file, whether it is on board or home.
pub fn file(id: Int) -> Download? {
  @station.recorder((try @tonight.pictures.get(id)).satellite).file(id)
}

pub fn begin(number: Int) {
  @tonight = Night(number)
  @orders = []
  @station = Station.replay(@tonight, [], handover)
  @previous_aim = @station.dish.aim()
}

pub fn advance_to(tick: Int) {
  while @station.now() < min(tick, dawn) {
    @previous_aim = @station.dish.aim()
    @station.step(@tonight)
  }
}

pub fn order(given: Order) {
  if @is_over { return }
  @station.obey(given)
  @orders.push(TimedOrder { tick: @now, order: given })
}

// Returns how the night would end after one more order.
pub fn what_if(extra: TimedOrder) -> Tally {
  Tally.of(forecast.foresee(@tonight, @orders + [extra]).recorders)
}

pub fn toggle_jam() {
  order(if @station.is_jammed { :free } else { :jam })
}
