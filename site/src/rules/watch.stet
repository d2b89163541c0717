// The operator's watch: a night, the orders that she has given, and the station that they led to.
import ./aim { Aim }
import ./contact { obstacle_to_request }
import ./forecast { foresee }
import ./handovers { Handover }
import ./history { are_in_order, played }
import ./journal { is_request_for }
import ./night { Night, dawn, last_night, shift_start }
import ./progress { Progress }
import ./station { Order, Station, TimedOrder }

pub type Watch {
  pub readonly night: Night,
  pub readonly orders: List<TimedOrder> = [],
  pub readonly station: Station,
  // The dish is drawn gliding from here, which is where it pointed one tick ago.
  pub readonly previous_aim: Aim,
}
  // The live station is always just what its orders add up to, as the forecast's is.
  claim played(@night, @orders, @station.now()) == @station
  claim are_in_order(@orders, @station.now()) and shift_start <= @station.now() <= dawn
  claim @station.has_kept_up_with(@night)
  // So a watch follows from its progress, and holds only what an operator could have done.
  claim 1 <= @night.number <= last_night and @night == Night(@night.number)
  claim every at in 0..@orders.size { was_allowed(@night, @orders, at) }
  claim every timed in @orders { makes_sense(timed, @night) }
  // No handover is left waiting once its moment has gone, or after it was canceled or replaced.
  claim every planned in @station.waiting { is_still_ahead(planned, @night, @station.now()) }
  claim every planned in @station.waiting { is_still_wanted(planned, @orders) }
  claim every method {
    @night == old @night and @station.journal.starts_with(old @station.journal)
  }
  claim every method except [order] { @orders == old @orders }

spec fn was_allowed(night: Night, orders: [TimedOrder], at: Int) -> Bool {
  require 0 <= at < orders.size

  played(night, orders[..at], orders[at].tick) is some(station)
    and station.now() == orders[at].tick
    and is_allowed(orders[at].order, night, station)
}

spec fn is_still_ahead(planned: Handover, night: Night, now: Int) -> Bool {
  night.passes.get(planned.pass) is some(pass) and match planned.cue {
    :at(tick) => now < tick and pass.is_up(tick)
    :when_empty(id) => night.passes.get(id) is some(other) and now < min(pass.sets(), other.sets())
  }
}

spec fn is_still_wanted(planned: Handover, orders: [TimedOrder]) -> Bool {
  any at, timed in orders {
    timed.order == :hand_over(planned) and every later in at + 1..orders.size {
      orders[later].order != :cancel(planned.pass)
        and not (orders[later].order is :hand_over(other) and other.pass == planned.pass)
    }
  }
}

// Whatever `is_allowed` says, the log never has an order that is outside the shift, or that names
// something which isn't there.
spec fn makes_sense(timed: TimedOrder, night: Night) -> Bool {
  shift_start <= timed.tick < dawn and match timed.order {
    :give(id) | :cancel(id) => 0 <= id < night.passes.size
    :hand_over(planned) => night.passes.get(planned.pass) is some(pass) and match planned.cue {
      :at(tick) => tick > timed.tick and pass.is_up(tick)
      :when_empty(id) => 0 <= id < night.passes.size and id != planned.pass
    }
    :reorder(satellite, id, before) => night.pictures.get(id)?.satellite == satellite
      and night.pictures.get(before else id)?.satellite == satellite
    :jam | :free => true
    :request(id) => 0 <= id < night.pictures.size
  }
}

// Orders are given during the shift, about a pass that hasn't set or the files of one recorder.
// A file that is home counts, since one can be cleared while it is being dragged.
fn is_allowed(order: Order, night: Night, station: Station) -> Bool {
  shift_start <= station.now() < dawn and match order {
    :give(id) => night.passes.get(id) is some(pass) and station.now() < pass.sets()
    :reorder(satellite, id, before) => station.recorder(satellite).file(id) is not none
      and station.recorder(satellite).file(before else id) is not none
    :jam => not station.is_jammed
    :free => station.is_jammed
    :hand_over(planned) => handovers.choices(night.passes, planned.pass, station.now()).has(planned)
    :cancel(id) => station.waiting.any(planned => planned.pass == id)
    :request(id) => night.pictures.get(id) is some(picture)
      and obstacle_to_request(picture, night, station) is none
  }
}

pub fn Watch.new(number: Int) -> Watch {
  require 1 <= number <= last_night
  claim result.night == Night(number) and result.now() == shift_start and result.orders.is_empty()

  night = Night(number)
  Watch {
    station: Station.replay(night, [], shift_start),
    previous_aim: Station.replay(night, [], shift_start - 1).dish.aim(),
    night,
  }
}

// Saved text can be edited by hand, so it is played by the same rules as a live shift. It opens
// just when some watch has that progress, and then opens as that watch.
pub fn Watch.resume(progress: Progress) -> Watch? {
  claim if result is some(watch) { watch.progress() == progress }
  claim every saved: Watch {
    if saved.progress() == progress { result is some(watch) and watch.station == saved.station }
  }

  if not (1 <= progress.night_number <= last_night) { return none }
  var watch = Watch(progress.night_number)
  for done, timed in progress.orders {
    invariant watch.orders == progress.orders[..done]
      and watch.night.number == progress.night_number
    invariant watch.now() == if done == 0 { shift_start } else { progress.orders[done - 1].tick }

    watch.advance_to(timed.tick)
    if watch.now() != timed.tick or not watch.order(timed.order) { return none }
  }

  watch.advance_to(progress.now)
  if watch.now() == progress.now { watch } else { none }
}

pub fn Watch.now(self) -> Int { @station.now() }
pub fn Watch.is_over(self) -> Bool { @now() >= dawn }

pub fn Watch.progress(self) -> Progress {
  Progress { night_number: @night.number, now: @now(), orders: @orders }
}

pub fn Watch.advance_to(edit self, tick: Int) {
  claim @now() == max(old @now(), min(tick, dawn))

  while @station.now() < min(tick, dawn) {
    invariant every planned in @station.waiting {
      is_still_ahead(planned, @night, @station.now()) and is_still_wanted(planned, @orders)
    }

    @previous_aim = @station.dish.aim()
    @station.step(@night)
  }
}

// Returns false, and changes nothing, if the order can't be given now.
pub fn Watch.order(edit self, given: Order) -> Bool {
  claim result == is_allowed(given, @night, old @station)
  claim @now() == old @now()
  claim if result {
    @orders == old @orders + [TimedOrder { tick: @now(), order: given }]
  } else {
    self == old self
  }

  // A request that is allowed does go up, and to a satellite that is there to hear it.
  claim if result and given is :request(id) {
    @station.journal.last() is some(entry)
      and is_request_for(entry, id)
      and not @station.is_jammed
      and any pass in @night.passes {
        pass.is_up(@now()) and @station.dish.activity() == :serving(pass.satellite)
      }
  }

  if not is_allowed(given, @night, @station) { return false }
  @station.obey(given)
  @orders.push(TimedOrder { tick: @station.now(), order: given })
  true
}

// If the same orders stand until dawn, the night ends just as it was forecast.
pub proof fn the_forecast_comes_true(earlier: Watch, at_dawn: Watch) {
  require at_dawn.is_over() and at_dawn.night == earlier.night and at_dawn.orders == earlier.orders
  claim if foresee(earlier.night, earlier.orders) returns expected { expected == at_dawn.station }
}
