import codec
import sha256
import ./logbook
import ./night
import ./tally { Tally }
import ./watch { Watch }

// Returns the score at dawn, and a digest of the log, the dish's record and every piece on board.
fn ending_of(save: Str) -> (Int, Text) {
  var watch = Watch.resume(json.decode<Progress>(save)) else panic("it was refused")
  watch.advance_to(night.dawn)
  var story = ""
  for line in logbook.lines(watch.station.journal, watch.night) {
    story += "{line.source} {line.event} {line.detail} at {watch.station.journal[line.number].tick}\n"
  }

  for stint in watch.station.dish.stints() {
    story += "{stint.until}: {stint.last_aim.azimuth} {stint.last_aim.elevation}\n"
  }

  for file in watch.station.recorders.flat_map(recorder => recorder.queue) {
    story += "{file.picture.id}: {file.pieces.states.map(piece => piece.name).join(" ")}\n"
  }

  (Tally.of(watch.station.recorders).score, codec.hex(sha256.sha256(story)[..8]))
}

const old_saves = [
  `{"night_number":1,"now":48,"orders":[]}`,
  `{"night_number":1,"now":720,"orders":[{"tick":48,"order":{"give":1}},{"tick":168,"order":{"give":2}},{"tick":180,"order":"jam"},{"tick":192,"order":"free"},{"tick":480,"order":{"give":4}}]}`,
  `{"night_number":1,"now":900,"orders":[{"tick":60,"order":{"reorder":["floe",11,9]}},{"tick":108,"order":{"give":1}},{"tick":108,"order":{"give":19}}]}`,
  `{"night_number":7,"now":4320,"orders":[{"tick":50,"order":{"give":2}},{"tick":50,"order":{"give":1}},{"tick":90,"order":"jam"},{"tick":130,"order":"free"},{"tick":4000,"order":"jam"}]}`,
]

// Saves have no version, so these answers must never change. They are from before handovers.
test "an old save opens with the history and score that it had" {
  expect old_saves.map(save => ending_of(save)) == [
    (48, "e0bb2c32a9b1d6a4"), (60, "b46d13e3164ea936"), (53, "59039a09b3919817"),
    (41, "4157fb630f18f59a"),
  ]
}

const save_with_handovers = `{"night_number":1,"now":720,"orders":[{"tick":48,"order":{"hand_over":{"pass":1,"cue":{"at":108}}}},{"tick":480,"order":{"hand_over":{"pass":4,"cue":{"at":600}}}}]}`

test "so does a save from before Request now" {
  expect ending_of(save_with_handovers) == (58, "42e883937f2ed41b")
}

test "saved text can move a file to the end of its queue, and request it" {
  save = `{"night_number":1,"now":48,"orders":[{"tick":48,"order":{"reorder":["petrel",0,null]}},{"tick":48,"order":{"request":0}}]}`
  expect json.decode<Progress>(save).orders.map(timed => timed.order)
    == [:reorder(:petrel, 0, none), :request(0)]
}
