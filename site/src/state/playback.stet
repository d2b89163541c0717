// How fast the night goes by.
import ../rules/night { dawn }
import ../rules/ticks
import ./choosing
import ./commands
import ./shift

pub const speeds = [1, 3, 10]

// At the lowest speed, one real second is this many of the night's.
const seconds_per_second = 30
const speed_under_empty_sky = 10

// A shift that is picked up again waits for the operator.
pub var is_playing = not shift.is_resumed
pub var speed = 1

// This is how far the clock is toward the next tick, from 0 to 1, so that drawings move smoothly.
pub var between_ticks = 0.0

pub live is_running = @is_playing and not shift.is_over
pub live is_sky_empty = shift.station.plan.goal(shift.tonight.passes, shift.now) is none

pub fn toggle() { @is_playing = not @is_playing }
pub fn set_playing(is_on: Bool) { @is_playing = is_on }
pub fn set_speed(chosen: Int) { @speed = chosen }

pub fn skip_to_next_pass() {
  rises = shift.tonight.passes.map(pass => pass.rises)
  shift.advance_to((rises.first_where(tick => tick >= shift.now) else dawn) + 1)
}

task keep_time {
  run while @is_running and not commands.shows_help and choosing.pass_id is none

  var last_frame = await Window.next_frame()
  loop {
    frame = await Window.next_frame()

    // A hidden tab gets no frames, and the night waits for the operator to come back.
    pass_time(min(frame - last_frame, 250.0) / 1000.0)
    last_frame = frame
  }
}

fn pass_time(real_seconds: F64) {
  pace = seconds_per_second * if @is_sky_empty { speed_under_empty_sky } else { @speed }
  due = @between_ticks + real_seconds * F64(pace) / F64(ticks.tick_seconds)
  @between_ticks = due - due.floor()
  shift.advance_to(shift.now + due.floor().to_int_clamped(0, dawn))
}
