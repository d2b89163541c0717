import ./samples { picture }

fn holding(count: Int) -> Recorder {
  var recorder = Recorder(96)
  for id in 1..=count { _ = recorder.store(picture(id)) }
  recorder
}

fn ids(files: [Download]) -> List<Int> { files.map(file => file.picture.id) }

fn after_moving(id: Int, before: Int?) -> List<Int> {
  var recorder = holding(4)
  recorder.reorder(id, before)
  ids(recorder.queue)
}

expect after_moving(3, 1) == [3, 1, 2, 4]
expect after_moving(1, 4) == [2, 3, 1, 4]
expect after_moving(2, none) == [1, 3, 4, 2]
expect after_moving(2, 2) == [1, 2, 3, 4]
expect after_moving(9, 1) == [1, 2, 3, 4]
expect after_moving(1, 9) == [1, 2, 3, 4]

test "a picture that doesn't fit is lost, and a smaller one can still fill the recorder" {
  var recorder = holding(3)
  expect not recorder.store(picture(4, format: :medium))
  expect recorder.store(picture(5))
  expect ids(recorder.queue) == [1, 2, 3, 5] and recorder.used() == 96
  expect recorder.lost == [picture(4, format: :medium)]
}

test "one missing piece keeps a whole file on board until it has been sent again" {
  var recorder = holding(2)
  for at in 0..24 { expect recorder.send(at != 6) == 1 }
  expect recorder.clear_finished() is none and recorder.used() == 48

  // The satellite goes on to the next file until it hears the request.
  expect recorder.send(true) == 2
  expect recorder.request_automatically()
    == Request { picture: picture(1), runs: [Run { first: 6, last: 6 }] }
  expect recorder.request_automatically() is none
  expect recorder.send(true) == 1
  expect recorder.clear_finished() == picture(1)
  expect recorder.used() == 24 and ids(recorder.cleared) == [1]
}

test "an empty recorder has nothing to do" {
  var recorder = holding(0)
  expect recorder.send(true) is none
  expect recorder.request_automatically() is none
  expect recorder.clear_finished() is none
}
