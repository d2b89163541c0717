import ./ticks
import ./watch { Watch }
import ./whims { Whims, worked }

// Plays one tick, and returns the satellites that lost a piece of a file that was on board.
fn losers_on_next_tick(edit watch: Watch) -> List<Satellite> {
  files = watch.station.recorders.flat_map(recorder => recorder.queue)
  watch.advance_to(watch.now() + 1)
  Satellite.all.filter(
    satellite => files.any(
      file => watch.station.recorder(satellite).file(file.picture.id) is some(after)
        and after.pieces.count(:missing) > file.pieces.count(:missing)
    )
  )
}

test "a satellite is sending to nobody just while a jam is losing its pieces" (
  number: u32,
  whims: Whims,
  pause: u8,
) {
  set_time_limit(120s)
  var watch = worked(number, whims, is_hurried: true)
  watch.advance_to(watch.now() + pause)
  if not watch.station.is_jammed {
    expect sending_to_nobody(watch.night, watch.station) is none
    expect watch.order(:jam)
  }

  // No pass lasts this long.
  for _ in 0..15 * ticks.per_minute {
    said = sending_to_nobody(watch.night, watch.station)
    expect losers_on_next_tick(edit watch) == Satellite.all.filter(satellite => said == satellite)
  }
}
