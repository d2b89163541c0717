// A handover is a Give that the operator has planned ahead.
import ./orbit { Pass }
import ./recorder { Recorder }
import ./ticks

// A handover waits for a time, or for another pass's satellite to have no file left.
pub type Cue = at(tick: Int) | when_empty(pass: Int)
pub data Handover { key pass: Int, cue: Cue }
pub type Outcome = happens | lapses

// A label stands alone in a list, and a phrase follows "hand over".
pub data CueWords { label: Text, phrase: Text }

pub fn Cue.in_words(self, passes: [Pass]) -> CueWords {
  match self {
    :at(tick) => {
      time = ticks.clock(tick)
      CueWords { label: time, phrase: "at {time}" }
    }
    :when_empty(id) => {
      moment = "{passes[id].satellite.title} is empty"
      CueWords { label: "When {moment}", phrase: "when {moment}" }
    }
  }
}

// When a handover stops waiting, and why.
pub data Ending { tick: Int, handover: Handover, outcome: Outcome }

// Returns the last tick on which an order still comes before this.
pub fn Ending.last_chance(self) -> Int { @tick - 1 }

// It names a whole minute to come at which its pass is up, or another pass that will be up with it.
pub spec fn Handover.is_possible(self, passes: [Pass], now: Int) -> Bool {
  passes.get(@pass) is some(own) and match @cue {
    :at(tick) => tick > now and tick * ticks.tick_seconds % 60 == 0 and own.is_up(tick)
    :when_empty(id) => id != @pass
      and passes.get(id) is some(other)
      and any tick in now + 1..own.sets() { own.is_up(tick) and other.is_up(tick) }
  }
}

// Returns the handovers to this pass that the operator can choose from, in the order of her list.
pub fn choices(passes: [Pass], id: Int, now: Int) -> List<Handover> {
  claim every planned: Handover {
    result.has(planned) == (planned.pass == id and planned.is_possible(passes, now))
  }

  pass = passes.get(id) else return []
  var found = List<Handover>()
  for tick in max(pass.rises, now + 1)..pass.sets() {
    invariant every planned: Handover {
      found.has(planned)
        == (planned.pass == id
          and planned.is_possible(passes, now)
          and planned.cue is :at(due)
          and due < tick)
    }

    if tick % ticks.per_minute == 0 { found.push(Handover { pass: id, cue: :at(tick) }) }
  }

  for other_id, other in passes {
    invariant every planned: Handover {
      found.has(planned)
        == (planned.pass == id
          and planned.is_possible(passes, now)
          and not (planned.cue is :when_empty(later) and later >= other_id))
    }

    if other_id != id
        and max(max(pass.rises, other.rises), now + 1) < min(pass.sets(), other.sets()) {
      found.push(Handover { pass: id, cue: :when_empty(other_id) })
    }
  }

  found
}

// Returns the place of the choice that gains most, if any gains. The first wins a tie.
pub fn best(gains: [Int]) -> Size? {
  claim (result is none) == every gain in gains { gain <= 0 }
  claim if result is some(at) {
    every other, gain in gains { gain < gains[at] or (gain == gains[at] and other >= at) }
  }

  most = try gains.max()
  if most > 0 { gains.find(most) } else { none }
}

// This is the rule that `outcome` is held to, and that the station's claims are written in.
pub spec fn Handover.rightful_outcome(
  self,
  passes: [Pass],
  recorders: [Recorder],
  now: Int,
) -> Outcome? {
  if @cue == :at(now) { return :happens }
  :when_empty(id) = @cue else return none
  (own, other) = (try passes.get(@pass), try passes.get(id))
  files = recorders.get(Int(other.satellite))?.queue.size
  if own.is_up(now) and other.is_up(now) and files == 0 { return :happens }
  if now >= own.sets() or now >= other.sets() { :lapses } else { none }
}

// Returns what becomes of a waiting handover when the clock reaches `now`, or none if it waits on.
pub fn Handover.outcome(self, passes: [Pass], recorders: [Recorder], now: Int) -> Outcome? {
  claim result == @rightful_outcome(passes, recorders, now)

  match @cue {
    :at(tick) => if now == tick { :happens } else { none }
    :when_empty(id) => {
      (own, other) = (passes[@pass], passes[id])
      if now >= min(own.sets(), other.sets()) { return :lapses }
      is_empty = recorders[Int(other.satellite)].queue.is_empty()
      if own.is_up(now) and other.is_up(now) and is_empty { :happens } else { none }
    }
  }
}
