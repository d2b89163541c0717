// Which pass gets the dish when several are up.
import ./orbit { Pass }
import ./ticks

// The dish sets off for the horizon this long before a pass, which is enough for any turn.
pub const lead_ticks = 2 * ticks.per_minute

// These are the ids of the passes that the operator has favored, with her latest choice last.
pub type Plan { pub readonly given: List<Int> = [] }

pub fn Plan.new() -> Plan { Plan {} }

pub fn Plan.give(edit self, id: Int) {
  claim @given.last() == id

  @given.retain(other => other != id)
  @given.push(id)
}

// Returns the id of the pass that should have the dish. Unless the operator has chosen, that is
// the one that rose first.
pub fn Plan.holder(self, passes: [Pass], tick: Int) -> Int? {
  claim (result is none) == every pass in passes { not pass.is_up(tick) }
  claim if result is some(id) { is_up(passes, id, tick) }
  claim if @given.last() is some(latest) and is_up(passes, latest, tick) { result == latest }

  if @given.last_where(id => is_up(passes, id, tick)) is some(id) { return id }
  try passes.find_where(pass => pass.is_up(tick))
}

fn is_up(passes: [Pass], id: Int, tick: Int) -> Bool {
  passes.get(id) is some(pass) and pass.is_up(tick)
}

// Returns the pass to point at, which under an empty sky is one that is about to rise.
pub fn Plan.goal(self, passes: [Pass], tick: Int) -> Int? {
  if @holder(passes, tick) is some(id) { return id }
  next = try passes.first_where(pass => tick < pass.rises <= tick + lead_ticks)
  @holder(passes, next.rises)
}

// Returns the first tick on which it could make a difference that this pass was given now.
pub fn takes_effect(pass: Pass, now: Int) -> Int {
  claim result >= now

  max(now, pass.rises - lead_ticks)
}

spec fn Plan.after_giving(self, id: Int) -> Plan {
  var next = self
  next.give(id)
  next
}

pub proof fn giving_changes_nothing_sooner(
  plan: Plan,
  passes: [Pass],
  id: Int,
  now: Int,
  tick: Int,
) {
  require 0 <= id < passes.size and now <= tick
  claim if takes_effect(passes[id], now) returns first and tick < first {
    plan.after_giving(id).goal(passes, tick) == plan.goal(passes, tick)
  }
}

// Returns whether another satellite holds any of what is left of this pass.
pub fn Plan.is_contested(self, passes: [Pass], pass: Pass, now: Int) -> Bool {
  for tick in max(now, pass.rises)..pass.sets() {
    if @holder(passes, tick) != pass.id { return true }
  }

  false
}
