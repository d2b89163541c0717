// The operator's watch: a night, the orders that she has given, and the station that they led to.
import ./aim { Aim }
import ./forecast { foresee }
import ./history { are_in_order, played }
import ./night { Night, dawn, handover }
import ./progress { Progress }
import ./station { Order, Station, TimedOrder }

pub type Watch {
  pub readonly night: Night,
  pub readonly orders: List<TimedOrder> = [],
  pub readonly station: Station,
  // The dish is drawn gliding from here, which is where it pointed one tick ago.
  pub readonly previous_aim: Aim,
}
  // The live station is always just what its orders add up to, as the forecast's is.
  claim played(@night, @orders, @station.now()) == @station
  claim are_in_order(@orders, @station.now()) and handover <= @station.now() <= dawn
  claim @station.has_kept_up_with(@night)
  claim every method {
    @night == old @night and @station.journal.starts_with(old @station.journal)
  }
  claim every method except [order] { @orders == old @orders }

pub fn Watch.new(number: Int) -> Watch {
  claim result.night == Night(number) and result.now() == handover and result.orders.is_empty()

  night = Night(number)
  Watch {
    station: Station.replay(night, [], handover),
    previous_aim: Station.replay(night, [], handover - 1).dish.aim(),
    night,
  }
}

pub fn Watch.resume(progress: Progress) -> Watch? {
  if not progress.is_playable() { return none }
  var watch = Watch(progress.night_number)
  for timed in progress.orders {
    watch.advance_to(timed.tick)
    watch.order(timed.order)
  }

  watch.advance_to(progress.now)
  watch
}

pub fn Watch.now(self) -> Int { @station.now() }
pub fn Watch.is_over(self) -> Bool { @now() >= dawn }

pub fn Watch.progress(self) -> Progress {
  Progress { night_number: @night.number, now: @now(), orders: @orders }
}

pub fn Watch.advance_to(edit self, tick: Int) {
  claim @now() == max(old @now(), min(tick, dawn))

  while @station.now() < min(tick, dawn) {
    @previous_aim = @station.dish.aim()
    @station.step(@night)
  }
}

pub fn Watch.order(edit self, given: Order) {
  claim @now() == old @now()
  claim if old @is_over() {
    self == old self
  } else {
    @orders == old @orders + [TimedOrder { tick: @now(), order: given }]
  }

  if @is_over() { return }
  @station.obey(given)
  @orders.push(TimedOrder { tick: @station.now(), order: given })
}

// If the same orders stand until dawn, the night ends just as it was forecast.
pub proof fn the_forecast_comes_true(earlier: Watch, at_dawn: Watch) {
  require at_dawn.is_over() and at_dawn.night == earlier.night and at_dawn.orders == earlier.orders
  claim if foresee(earlier.night, earlier.orders) returns expected { expected == at_dawn.station }
}
