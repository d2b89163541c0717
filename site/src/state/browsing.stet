// Which group of passes the operator is looking at.
import ../rules/orbit
import ./shift

var picked: Int? = none

pub live groups = orbit.groups_of(shift.tonight.passes)

// These two are places in the list of groups.
pub live current: Int = @groups.find_where(group => shift.now < group.until) else (@groups.size - 1)
pub live shown: Int = @picked else @current

pub fn follow_the_clock() { @picked = none }

pub fn show(place: Int) {
  @picked = if place == @current { none } else { place }
}

// Once the night catches up with the group that was picked, the panel follows the clock again.
task rejoin_the_clock {
  restart on @current

  if @picked is some(place) and place <= @current { @picked = none }
}
