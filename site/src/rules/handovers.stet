// A handover is a Give that the operator has planned ahead.
import ./orbit { Pass }
import ./recorder { Recorder }
import ./ticks

// A handover waits for a time, or for another pass's satellite to have no file left.
pub type Cue = at(tick: Int) | when_empty(pass: Int)
pub data Handover { key pass: Int, cue: Cue }
pub type Outcome = happens | lapses

// When a handover stops waiting, and why.
pub data Ending { tick: Int, handover: Handover, outcome: Outcome }

// Returns the last tick on which an order still comes before this.
pub fn Ending.last_chance(self) -> Int { @tick - 1 }

// Returns the handovers to this pass that the operator can choose from, in the order of her list.
pub fn choices(passes: [Pass], id: Int, now: Int) -> List<Handover> {
  pass = passes.get(id) else return []
  var found = List<Handover>()
  for tick in max(pass.rises, now + 1)..pass.sets() {
    if tick % ticks.per_minute == 0 { found.push(Handover { pass: id, cue: :at(tick) }) }
  }

  for other_id, other in passes {
    if other_id != id
        and max(max(pass.rises, other.rises), now + 1) < min(pass.sets(), other.sets()) {
      found.push(Handover { pass: id, cue: :when_empty(other_id) })
    }
  }

  found
}

// Returns the place of the choice that gains most, if any gains. The first wins a tie.
pub fn best(gains: [Int]) -> Size? {
  most = try gains.max()
  if most > 0 { gains.find(most) } else { none }
}

// Returns what becomes of a waiting handover when the clock reaches `now`, or none if it waits on.
pub fn Handover.outcome(self, passes: [Pass], recorders: [Recorder], now: Int) -> Outcome? {
  match @cue {
    :at(tick) => if now == tick { :happens } else { none }
    :when_empty(id) => {
      (own, other) = (passes[@pass], passes[id])
      if now >= min(own.sets(), other.sets()) { return :lapses }
      is_empty = recorders[Int(other.satellite)].queue.is_empty()
      if own.is_up(now) and other.is_up(now) and is_empty { :happens } else { none }
    }
  }
}
