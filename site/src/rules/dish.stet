// The one dish. It can be sent anywhere at any tick, and keeps its own rules whatever it is told.
import ./aim { Aim, degree, is_within_reach }
import ./fleet { Satellite }
import ./ticks { tick_seconds }

// After a turn, the dish has to hold steady for this many ticks before it can hear anything.
pub const settling_ticks = 4
pub const parked = Aim { azimuth: 150 * degree, elevation: 65 * degree }

// Where to point, and whether the satellite is there yet.
pub data Target { satellite: Satellite, aim: Aim, is_up: Bool }

pub type Activity = idle | jammed | turning(Satellite) | waiting(Satellite) | serving(Satellite)

pub spec fn Activity.is_for(self, satellite: Satellite) -> Bool {
  self == :turning(satellite) or self == :waiting(satellite) or self == :serving(satellite)
}

// One thing that the dish did, from the start of the tick `from` to the start of `until`.
pub data Stint { activity: Activity, from: Int, until: Int, first_aim: Aim, last_aim: Aim }

// The rule has its own figure, so that it doesn't follow a change to `settling_ticks`.
spec fn leaves_time_to_turn(earlier: Stint, later: Stint) -> Bool {
  seconds = (later.from - earlier.until) * tick_seconds
  seconds >= 20 and is_within_reach(earlier.last_aim, later.first_aim, seconds)
}

pub type Dish {
  pub readonly past: List<Stint> = [],
  pub readonly current: Stint,
  steady_ticks: Int = 0,
}
  // Any two contacts are apart by enough time for the dish to turn from one to the other.
  claim every later in 0..@past.size {
    every earlier in 0..later { are_apart(@past[earlier], @past[later]) }
  }
  claim every stint in @past { are_apart(stint, @current) }
  // The rest is what the next contact relies on.
  claim every stint in @past {
    is_within_reach(
      stint.last_aim,
      @current.last_aim,
      (@current.until - stint.until) * tick_seconds,
    )
  }
  claim every stint in @past { stint.until <= @current.from }
  claim 0 <= @steady_ticks and @current.from <= @current.until
  claim if @current.activity is :serving(_) { @steady_ticks > settling_ticks }
  claim every stint in @past {
    if stint.activity is :serving(_) { stint.until + @steady_ticks <= @current.until }
  }

spec fn are_apart(earlier: Stint, later: Stint) -> Bool {
  are_contacts = earlier.activity is :serving(_) and later.activity is :serving(_)
  not are_contacts or leaves_time_to_turn(earlier, later)
}

pub fn Dish.new() -> Dish {
  Dish {
    current: Stint { activity: :idle, from: 0, until: 0, first_aim: parked, last_aim: parked },
  }
}

pub fn Dish.aim(self) -> Aim { @current.last_aim }
pub fn Dish.activity(self) -> Activity { @current.activity }

// This is the record that the charts are drawn from.
pub fn Dish.stints(self) -> List<Stint> {
  claim result.last() == @current and result[..result.size - 1] == @past
  claim every later in 0..result.size {
    every earlier in 0..later { are_apart(result[earlier], result[later]) }
  }

  @past + [@current]
}

// The stints are a true record, so what is claimed of them holds of what the dish really did.
pub spec fn Dish.is_one_tick_after(self, before: Dish) -> Bool {
  is_recorded = if @activity() == before.activity() {
    @past == before.past
      and @current.from == before.current.from
      and @current.first_aim == before.current.first_aim
  } else {
    @past == before.past + [before.current]
      and @current.from == before.current.until
      and @current.first_aim == before.aim()
  }

  is_recorded
    and @current.until == before.current.until + 1
    and is_within_reach(before.aim(), @aim(), tick_seconds)
}

// Spends one tick on the target, or on parking if there is none.
pub fn Dish.step(edit self, target: Target?, is_jammed: Bool) {
  claim @is_one_tick_after(old self)
  claim (@activity() == :jammed) == is_jammed
  claim if is_jammed { @aim() == old @aim() }

  // It only serves a satellite that is up, and that it is pointing straight at.
  claim if @activity() is :serving(satellite) {
    target == Target { satellite, aim: @aim(), is_up: true }
  }

  // A dish that is free is busy with its target, and turns toward it at full speed.
  claim if not is_jammed and target is some(goal) {
    @activity().is_for(goal.satellite) and @aim() == (old @aim()).toward(goal.aim)
  }

  aim = if is_jammed { @aim() } else { @aim().toward(target?.aim else parked) }
  is_steady = not is_jammed and target is some(goal) and goal.aim == aim and @is_holding(goal)
  steady_ticks = if is_steady { @steady_ticks + 1 } else { 0 }
  activity = if is_jammed { Activity.jammed } else { activity_for(target, steady_ticks) }

  if activity != @current.activity {
    @past.push(@current)
    @current = Stint { ..@current, activity, from: @current.until, first_aim: @current.last_aim }
  }

  @current.until += 1
  @current.last_aim = aim
  @steady_ticks = steady_ticks
}

// Returns whether the dish is already busy with this pass. A new pass has to settle afresh.
fn Dish.is_holding(self, target: Target) -> Bool {
  match @activity() {
    :turning(satellite) | :waiting(satellite) => satellite == target.satellite
    :serving(satellite) => satellite == target.satellite and target.is_up
    :idle | :jammed => false
  }
}

fn activity_for(target: Target?, steady_ticks: Int) -> Activity {
  goal = target else return :idle
  if steady_ticks <= settling_ticks { return :turning(goal.satellite) }
  if goal.is_up { :serving(goal.satellite) } else { :waiting(goal.satellite) }
}
