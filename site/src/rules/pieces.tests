// Sends a whole file once. A # is a piece that is heard, and a dot is one that isn't.
fn sent(pattern: Str) -> Pieces {
  var pieces = Pieces(pattern.size)
  for mark in pattern.bytes { pieces.send(mark == '#') }
  pieces
}

fn request_for(pattern: Str) -> Text? {
  var pieces = sent(pattern)
  describe_runs(try pieces.mark_requested())
}

expect request_for("##.###...#") == "3, 7–9"
expect request_for(".##..") == "1, 4–5"
expect request_for("....") == "1–4"
expect request_for("####") is none
expect request_for("") is none

test "nothing is requested until the whole file has been sent once" {
  var pieces = Pieces(3)
  pieces.send(false)
  expect pieces.mark_requested() is none
  expect pieces.states == [:missing, :unsent, :unsent]
}

test "a piece that is lost twice is requested twice" {
  var pieces = sent("#..#")
  _ = pieces.mark_requested()
  pieces.send(true)
  expect pieces.mark_requested() is none
  pieces.send(false)
  expect pieces.mark_requested() == [Run { first: 2, last: 2 }]
  expect not pieces.is_complete()
  pieces.send(true)
  expect pieces.is_complete()
}

test "the words of a request read back as the pieces that weren't heard" (heard: List<Bool>) {
  words = request_for(heard.map(is_heard => if is_heard { "#" } else { "." }).join("")) else ""
  var read_back = List.filled(heard.size, true)
  for part in words.replace(",", "").words() {
    (first, last) = part.cut_text("–")
    for number in (first.to_int() else 0)..=((last else first).to_int() else 0) {
      read_back[number - 1] = false
    }
  }

  expect read_back == heard
}
