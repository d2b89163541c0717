import ./samples { picture }

test "stars count for a picture that is home, against one that is lost, and not while on board" {
  var recorder = Recorder(48)

  // These have three stars, one and two.
  for id in [2, 0, 1] { _ = recorder.store(picture(id)) }
  for _ in 0..24 { _ = recorder.send(true) }
  _ = recorder.clear_finished()
  expect Tally.of([recorder, recorder]) == Tally { home: 2, lost: 2, on_board: 2, score: 2 }
}
