// The night that the operator is working.
import json
import storage
import ../rules/contact
import ../rules/forecast
import ../rules/progress { Progress }
import ../rules/recorder { Download }
import ../rules/station { Order, TimedOrder }
import ../rules/tally { Tally }
import ../rules/watch { Watch }

// Each tab works a shift of its own, and a new tab picks up the one that moved last. These are
// written on every tick, so the slots' own notice of a failure could never be dismissed.
live own_save = storage.slot("own_shift", Progress {}, area: :session, shows_notice: false)
live latest_save = storage.slot("shift", Progress {}, shows_notice: false)
pub live is_unsaved = @own_save.has_failed or @latest_save.has_failed

var opening = @own_save.found else @latest_save.found
var watch = Watch.resume(@opening else Progress {}) else Watch(1)
pub var is_resumed = @opening == @watch.progress()
pub var was_refused = not @is_resumed and (@opening is not none or @latest_save.is_unreadable)

task keep_the_opening {
  // A slot puts text that it can't read under this key too, where a later version could find it.
  if not @is_resumed and @opening is some(refused) {
    _ = Storage.set(:local, "shift.unread", json.encode(refused))
  }

  // Another tab may replace the latest save before this one has moved.
  @own_save.set(@watch.progress())
}

// The forecast reads only these two, so it isn't worked out again on each tick.
pub live tonight = @watch.night
live orders = @watch.orders

pub live station = @watch.station
pub live previous_aim = @watch.previous_aim
pub live now = @watch.now()
pub live last_tick = @now - 1
pub live is_over = @watch.is_over()
pub live last_activity = @station.dish.activity()
pub live heard = contact.heard(@tonight, @station)
pub live at_dawn = forecast.foresee(@tonight, @orders)
pub live endings_ahead = forecast.endings_ahead(@at_dawn, @now)
pub live so_far = Tally.of(@station.recorders)
pub live expected = Tally.of(@at_dawn.recorders)
pub live on_autopilot = Tally.of(forecast.foresee(@tonight, []).recorders)

// Returns a picture's file, whether it is on board or home.
pub fn file(id: Int) -> Download? {
  @station.recorder((try @tonight.pictures.get(id)).satellite).file(id)
}

pub fn begin(number: Int) {
  @watch = Watch(number)
  save()
}

pub fn advance_to(tick: Int) {
  if tick <= @now { return }
  @watch.advance_to(tick)
  save()
}

pub fn order(given: Order) {
  if @watch.order(given) { save() }
}

fn save() {
  @own_save.set(@watch.progress())
  @latest_save.set(@watch.progress())
}

// The stars that an order would add to the forecast, and all the pictures that would then be lost.
pub data Prospect { gain: Int, lost: Int }

// This plays the whole night, so don't call it on every tick if that can be helped.
pub fn what_if(given: Order, tick: Int) -> Prospect {
  if_so = forecast.foresee(@tonight, @orders + [TimedOrder { tick, order: given }])
  tally = Tally.of(if_so.recorders)
  Prospect { gain: tally.score - @expected.score, lost: tally.lost }
}

pub fn toggle_jam() {
  order(if @station.is_jammed { :free } else { :jam })
}
