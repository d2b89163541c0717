// The pieces of one file, and the repeat requests that fill its holes.

// A piece is missing once it was sent and didn't arrive, and requested once the satellite has been
// asked to send it again.
pub type Piece = unsent | missing | requested | received

// The pieces from first to last, inclusive. They are counted from 0.
pub data Run { first: Int, last: Int }

pub type Pieces { pub readonly states: List<Piece> }

pub fn Pieces.new(count: Size) -> Pieces {
  claim result.states.size == count and every piece in result.states { piece == :unsent }

  Pieces { states: List.filled(count, Piece.unsent) }
}

pub fn Pieces.count(self, state: Piece) -> Int { @states.count(piece => piece == state) }

pub fn Pieces.is_complete(self) -> Bool {
  claim result == every piece in @states { piece == :received }

  @states.all(piece => piece == :received)
}

// A missing piece isn't sent again until it has been requested.
pub spec fn is_due(piece: Piece) -> Bool { piece == :unsent or piece == :requested }

pub fn Pieces.next_to_send(self) -> Size? {
  claim (result is none) == every piece in @states { not is_due(piece) }
  claim if result is some(at) { at < @states.size and is_due(@states[at]) }

  @states.find_where(piece => piece is :unsent | :requested)
}

// Only the piece that was sent changes, and it counts as received only if it was heard.
pub spec fn Pieces.is_after_sending(self, before: Pieces, is_heard: Bool) -> Bool {
  @states.size == before.states.size and every at in 0..@states.size {
    if before.next_to_send() == at {
      @states[at] == if is_heard { Piece.received } else { Piece.missing }
    } else {
      @states[at] == before.states[at]
    }
  }
}

// Sends the next piece, if there is one.
pub fn Pieces.send(edit self, is_heard: Bool) {
  claim @is_after_sending(old self, is_heard)
  claim @count(:received)
    == old @count(:received) + if is_heard and old @next_to_send() is not none { 1 } else { 0 }

  // A piece that is on the ground is never lost again.
  claim every at in 0..@states.size {
    if old @states[at] == :received { @states[at] == :received }
  }

  next = @next_to_send() else return
  @states[next] = if is_heard { :received } else { :missing }
}

// A request is due when the satellite has nothing more to send, and the file still has holes.
pub fn Pieces.needs_request(self) -> Bool {
  claim result == (@states.has(:missing) and every piece in @states { not is_due(piece) })

  @next_to_send() is none and not @is_complete()
}

pub spec fn names(runs: [Run], at: Int) -> Bool {
  any run in runs { run.first <= at <= run.last }
}

// Returns the pieces that are in this state, as the fewest runs.
pub fn Pieces.runs_of(self, state: Piece) -> List<Run> {
  claim every at in 0..@states.size { names(result, at) == (@states[at] == state) }
  claim every run in result { 0 <= run.first <= run.last < @states.size }
  claim every i in 1..result.size { result[i - 1].last + 1 < result[i].first }

  var runs = List<Run>()
  for at, piece in @states {
    if piece != state { continue }
    if runs.size > 0 and runs[runs.size - 1].last == at - 1 {
      runs[runs.size - 1].last = at
    } else {
      runs.push(Run { first: at, last: at })
    }
  }

  runs
}

// Marks the missing pieces as requested if a request is due, whoever makes it, and returns the runs
// that it names.
pub fn Pieces.mark_requested(edit self) -> List<Run>? {
  claim (result is not none) == old @needs_request()
  claim @states.size == old @states.size
  claim every at in 0..@states.size { (@states[at] == :received) == (old @states[at] == :received) }
  claim if result is some(runs) { names_the_holes(runs, old self) and not @needs_request() }
  claim if result is some(runs) { is_exact_request(runs, self) } else { identical(self, old self) }

  if not @needs_request() { return none }
  @states = @states.map(piece => if piece == :missing { Piece.requested } else { piece })
  @runs_of(:requested)
}

// The runs name every piece that isn't on the ground and nothing else, and those are the pieces
// that the satellite will send again.
pub spec fn is_exact_request(runs: [Run], pieces: Pieces) -> Bool {
  names_the_holes(runs, pieces)
    and every at, piece in pieces.states { names(runs, at) == (piece == :requested) }
}

pub spec fn names_the_holes(runs: [Run], pieces: Pieces) -> Bool {
  every run in runs { 0 <= run.first <= run.last < pieces.states.size }
    and every at, piece in pieces.states { names(runs, at) == (piece != :received) }
}

// Writes runs for a person, who counts from 1, as in "3, 7–9".
pub fn describe_runs(runs: [Run]) -> Text { runs.map(describe_run).join(", ") }

fn describe_run(run: Run) -> Text {
  if run.first == run.last { "{run.first + 1}" } else { "{run.first + 1}–{run.last + 1}" }
}
