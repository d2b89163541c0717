// What will happen if nobody gives another order. The forecast plays the whole night by the
// station's own rules, so it can't disagree with what really happens.
import ./dish { Stint }
import ./fleet { Picture, Satellite }
import ./handovers { Ending }
import ./history { are_in_order, played }
import ./night { Night, dawn }
import ./orbit { Pass }
import ./station { Station, TimedOrder }

// Returns the station as it will be at dawn.
pub fn foresee(night: Night, orders: [TimedOrder]) -> Station {
  claim if are_in_order(orders, dawn) { played(night, orders, dawn) == result }
  claim result.has_kept_up_with(night)

  Station.replay(night, orders, dawn)
}

// Returns the next picture that this satellite will have no room for.
pub fn next_overflow(at_dawn: Station, satellite: Satellite, now: Int) -> Picture? {
  spec lost = at_dawn.recorder(satellite).lost
  claim (result is none) == every picture in lost { picture.taken_at < now }
  claim if result is some(picture) {
    picture.taken_at >= now and any at, one in lost {
      one == picture and every earlier in lost[..at] { earlier.taken_at < now }
    }
  }

  try at_dawn.recorder(satellite).lost.first_where(picture => picture.taken_at >= now)
}

// Returns what will become of each handover that is still waiting, with the soonest first.
pub fn endings_ahead(at_dawn: Station, now: Int) -> List<Ending> {
  at_dawn.journal.filter_map(entry => match entry.event {
    :settled(handover, outcome) if entry.tick > now =>
      some(Ending { tick: entry.tick, handover, outcome })
    else => none
  })
}

// Returns the tick at which the recorder would overflow if the dish never served it again.
pub fn overflow_if_unheard(station: Station, night: Night, satellite: Satellite) -> Int? {
  var used = station.recorder(satellite).used()
  for picture in night.pictures {
    if picture.satellite != satellite or picture.taken_at < station.now() { continue }
    used += picture.size()
    if used > satellite.capacity { return picture.taken_at }
  }

  none
}

pub data Level { tick: Int, used: Int }

// Returns how full the recorder is after each change.
pub fn levels(station: Station, satellite: Satellite) -> List<Level> {
  var found = List<Level>(), used = 0
  for entry in station.journal {
    match entry.event {
      :stored(picture) if picture.satellite == satellite => used += picture.size()
      :cleared(picture) if picture.satellite == satellite => used -= picture.size()
      else => continue
    }

    found.push(Level { tick: entry.tick, used })
  }

  found
}

// Returns the stretches of a pass for which it has the dish.
pub fn contacts(station: Station, pass: Pass) -> List<Stint> {
  station.dish.stints()
    .filter(stint => stint.activity == :serving(pass.satellite) and pass.is_up(stint.from))
}
