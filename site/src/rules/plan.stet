// Which pass gets the dish when several are up.
import ./handovers { Ending }
import ./orbit { Pass }
import ./ticks

// The dish sets off for the horizon this long before a pass, which is enough for any turn.
pub const lead_ticks = 2 * ticks.per_minute

// These are the ids of the passes that the operator has favored, with her latest choice last.
pub type Plan { pub readonly given: List<Int> = [] }

pub fn Plan.new() -> Plan { Plan {} }

pub spec fn with_latest(given: [Int], id: Int) -> [Int] {
  given.filter(other => other != id) + [id]
}

pub fn Plan.give(edit self, id: Int) {
  claim @given == with_latest(old @given, id)

  @given.retain(other => other != id)
  @given.push(id)
}

// Returns the id of the pass that should have the dish. Unless the operator has chosen, that is
// the one that rose first.
pub fn Plan.holder(self, passes: [Pass], tick: Int) -> Int? {
  claim (result is none) == every pass in passes { not pass.is_up(tick) }
  claim if result is some(id) { is_up(passes, id, tick) }
  claim if @given.last() is some(latest) and is_up(passes, latest, tick) { result == latest }

  if @given.last_where(id => is_up(passes, id, tick)) is some(id) { return id }
  try passes.find_where(pass => pass.is_up(tick))
}

fn is_up(passes: [Pass], id: Int, tick: Int) -> Bool {
  passes.get(id) is some(pass) and pass.is_up(tick)
}

// Returns the pass to point at, which under an empty sky is one that is about to rise.
pub fn Plan.goal(self, passes: [Pass], tick: Int) -> Int? {
  if @holder(passes, tick) is some(id) { return id }
  next = try passes.first_where(pass => tick < pass.rises <= tick + lead_ticks)
  @holder(passes, next.rises)
}

// Returns a tick until which giving this pass could be put off, and still do just what it would
// now. That is never past a handover, since whichever comes later outranks the other.
pub fn Plan.give_can_wait_until(self, passes: [Pass], id: Int, now: Int, ahead: [Ending]) -> Int {
  claim result >= now

  comes_near = max(now, passes[id].rises - lead_ticks)
  next = ahead.first_where(ending => ending.outcome == :happens) else return comes_near
  last_chance = max(now, next.last_chance())

  // If the plan already favors the pass, a Give changes nothing before that handover.
  if @already_favors(passes, id, now) { last_chance } else { min(comes_near, last_chance) }
}

// Returns whether this pass would keep the dish until it sets, if no handover came.
fn Plan.already_favors(self, passes: [Pass], id: Int, now: Int) -> Bool {
  not @is_contested(passes, id, now, ahead: [])
}

spec fn Plan.after_giving(self, id: Int) -> Plan {
  var next = self
  next.give(id)
  next
}

pub proof fn giving_changes_nothing_sooner(
  plan: Plan,
  passes: [Pass],
  id: Int,
  now: Int,
  ahead: [Ending],
  tick: Int,
) {
  require 0 <= id < passes.size and now <= tick
  claim if plan.give_can_wait_until(passes, id, now, ahead) returns first and tick < first {
    plan.after_giving(id).goal(passes, tick) == plan.goal(passes, tick)
  }
}

// Returns whether another satellite holds any of what is left of this pass, once the handovers that
// are ahead have happened.
pub fn Plan.is_contested(self, passes: [Pass], id: Int, now: Int, ahead: [Ending]) -> Bool {
  for tick in max(now, passes[id].rises)..passes[id].sets() {
    holder = if ahead.last_where(ending => is_in_force(ending, passes, tick)) is some(ending) {
      some(ending.handover.pass)
    } else {
      @holder(passes, tick)
    }

    if holder != id { return true }
  }

  false
}

fn is_in_force(ending: Ending, passes: [Pass], tick: Int) -> Bool {
  ending.outcome == :happens and ending.tick <= tick and is_up(passes, ending.handover.pass, tick)
}
