// A satellite's recorder, which holds each picture until the ground has all of it.
import ./fleet { Picture }
import ./pieces { Piece, Pieces, Run, is_due, is_exact_request, names_the_holes }

pub data Download { picture: Picture, pieces: Pieces }
pub data Request { picture: Picture, runs: List<Run> }

pub fn Download.size(self) -> Size { @picture.size() }
pub fn Download.received(self) -> Int { @pieces.count(:received) }

// The request is for this file, and names just the pieces of it that aren't on the ground.
pub spec fn Request.is_right_for(self, file: Download) -> Bool {
  opaque

  @picture == file.picture and names_the_holes(@runs, file.pieces)
}

// The pieces that weren't on the ground are marked to be sent again, and the rest are still there.
pub spec fn Download.is_after_requesting(self, before: Download) -> Bool {
  @picture == before.picture
    and @pieces.states.size == before.pieces.states.size
    and every at, piece in before.pieces.states {
      @pieces.states[at] == if piece == :received { Piece.received } else { Piece.requested }
    }
}

pub type Recorder {
  pub readonly capacity: Size,
  // These are the files on board, in the order that they will be sent.
  pub readonly queue: List<Download> = [],
  pub readonly cleared: List<Download> = [],
  // These pictures were taken when there was no room for them.
  pub readonly lost: List<Picture> = [],
  pub readonly taken: List<Picture> = [],
}
  // A file is cleared for deletion only after every piece is on the ground.
  claim every file in @cleared {
    every piece in file.pieces.states { piece == :received }
  }
  claim every file in @cleared { file.pieces.states.size == file.size() }
  claim every file in @queue { file.pieces.states.size == file.size() }
  // No picture vanishes, and none is counted twice.
  claim is_permutation(
    @taken,
    @queue.map(file => file.picture) + @cleared.map(file => file.picture) + @lost,
  )
  claim @queue.sum(file => file.size()) <= @capacity
  // These cover any method that is added later, too.
  claim every method { @capacity == old @capacity }
  claim every method except [store] { @taken == old @taken and @lost == old @lost }
  claim every method except [send] { @on_the_ground() == old @on_the_ground() }
  claim every method except [send] {
    if old @has_piece_due() { @has_piece_due() }
  }
  claim every method except [clear_finished] { @cleared == old @cleared }

pub fn Recorder.new(capacity: Size) -> Recorder { Recorder { capacity } }

pub fn Recorder.used(self) -> Int { @queue.sum(file => file.size()) }

// Returns how many pieces the ground has had from this recorder.
pub spec fn Recorder.on_the_ground(self) -> Int {
  @queue.sum(file => file.received()) + @cleared.sum(file => file.received())
}

// Returns false if the recorder overflows. The new picture is then lost, and the old ones are kept.
pub fn Recorder.store(edit self, picture: Picture) -> Bool {
  claim @taken == old @taken + [picture]

  // The rule adds up the room for itself, so that it doesn't follow a slip in `used`.
  claim result == ((old @queue).sum(file => file.size()) + picture.size() <= @capacity)
  claim if result {
    @lost == old @lost
      and @queue.size == old @queue.size + 1
      and @queue[..old @queue.size] == old @queue
      and @queue[old @queue.size].picture == picture
      and every piece in @queue[old @queue.size].pieces.states { piece == :unsent }
  } else {
    @lost == old @lost + [picture] and @queue == old @queue
  }

  has_room = @used() + picture.size() <= @capacity
  @taken.push(picture)
  if has_room {
    @queue.push(Download { picture, pieces: Pieces(picture.size()) })
  } else {
    @lost.push(picture)
  }

  has_room
}

pub spec fn Recorder.has_piece_due(self) -> Bool {
  any file in @queue {
    any piece in file.pieces.states { is_due(piece) }
  }
}

// Returns the place in the queue of the first file that has a piece to send.
pub fn Recorder.next_to_send(self) -> Size? {
  claim if result is some(at) {
    every file in @queue[..at] {
      every piece in file.pieces.states { not is_due(piece) }
    }
  }

  @queue.find_where(file => file.pieces.next_to_send() is not none)
}

// Sends one piece, and returns the id of the picture that it belongs to.
pub fn Recorder.send(edit self, is_heard: Bool) -> Int? {
  claim (result is not none) == old @has_piece_due()
  claim @on_the_ground()
    == old @on_the_ground() + if is_heard and result is not none { 1 } else { 0 }

  // Only the file whose turn it is changes, and only by that one piece.
  claim @queue.size == old @queue.size
  claim every at, file in old @queue {
    if old @next_to_send() == at {
      result == file.picture.id
        and @queue[at].picture == file.picture
        and @queue[at].pieces.is_after_sending(file.pieces, is_heard)
    } else {
      @queue[at] == file
    }
  }

  at = try @next_to_send()
  @queue[at].pieces.send(is_heard)
  @queue[at].picture.id
}

pub spec fn Recorder.has_marked_the_holes_of(self, before: Recorder) -> Bool {
  @queue.size == before.queue.size and every at, file in before.queue {
    if file.pieces.needs_request() { @queue[at].is_after_requesting(file) }
  }
}

// Only the file that the request is for changes, and the pieces that it names are marked.
pub spec fn Recorder.is_after_making(self, request: Request, before: Recorder) -> Bool {
  @queue.size == before.queue.size and any at, file in before.queue {
    file.pieces.needs_request()
      and request.is_right_for(file)
      and @queue[at].is_after_requesting(file)
      and is_exact_request(request.runs, @queue[at].pieces)
      and not @queue[at].pieces.needs_request()
      and every other in 0..@queue.size { other == at or @queue[other] == before.queue[other] }
  }
}

// Makes the station's own repeat request, which is for the first file that needs one.
pub fn Recorder.request_automatically(edit self) -> Request? {
  claim (result is none) == every file in old @queue { not file.pieces.needs_request() }
  claim if result is none { @queue == old @queue }
  claim if result is some(request) { @taken.has(request.picture) }
  claim @queue.size == old @queue.size
  claim if result is some(request) { @is_after_making(request, old self) }

  @request_at(try @queue.find_where(file => file.pieces.needs_request()))
}

pub fn Recorder.needs_request_for(self, id: Int) -> Bool {
  @queue.any(file => file.picture.id == id and file.pieces.needs_request())
}

// Makes the repeat request of Request now, which is for this picture's file if it needs one.
pub fn Recorder.request_for_operator(edit self, id: Int) -> Request? {
  claim (result is not none) == old @needs_request_for(id)
  claim if result is some(request) {
    request.picture.id == id and @taken.has(request.picture) and @is_after_making(request, old self)
  } else {
    @queue == old @queue
  }

  @request_at(try @queue.find_where(file => file.picture.id == id and file.pieces.needs_request()))
}

fn Recorder.request_at(edit self, at: Size) -> Request? {
  runs = try @queue[at].pieces.mark_requested()
  Request { picture: @queue[at].picture, runs }
}

// Clears the first file that is whole on the ground, which frees its room.
pub fn Recorder.clear_finished(edit self) -> Picture? {
  claim (result is none) == every file in old @queue { not file.pieces.is_complete() }
  claim @cleared.map(file => file.picture)
    == (old @cleared).map(file => file.picture)
      + if result is some(picture) { [picture] } else { [] }
  claim if result is some(picture) { @taken.has(picture) }

  // The other files stay in the order that the operator gave them.
  claim @queue == old @queue
    or any at in 0..old @queue.size { @queue == (old @queue)[..at] + (old @queue)[at + 1..] }

  // The only copy of a piece is never deleted.
  claim every file in old @queue { file.pieces.is_complete() or @queue.has(file) }

  at = try @queue.find_where(file => file.pieces.is_complete())
  file = @queue.remove(at)
  @cleared.push(file)
  file.picture
}

// The file is just before the other one, or last, and the rest are in the order that they were.
pub spec fn is_after_moving(queue: [Download], was: [Download], id: Int, before: Int?) -> Bool {
  is_possible =
    was.any(file => file.picture.id == id) and was.any(file => file.picture.id == (before else id))
  is_in_place = any at, file in queue {
    file.picture.id == id and queue.get(at + 1)?.picture.id == before
  }

  queue.filter(file => file.picture.id != id) == was.filter(file => file.picture.id != id)
    and if is_possible and before != id { is_in_place } else { queue == was }
}

// Moves a file to just before another, or to the end. Nothing moves if either has been cleared.
pub fn Recorder.reorder(edit self, id: Int, before: Int?) {
  claim is_permutation(@queue, old @queue) and is_after_moving(@queue, old @queue, id, before)

  from = @place_of(id) else return
  gap = if before is some(other) { @place_of(other) else return } else { @queue.size }
  file = @queue.remove(from)
  to = if gap > from { gap - 1 } else { gap }
  @queue.insert(to, file)

  // Without this step, the proof needs a long search.
  prove before == id or @queue.get(to + 1)?.picture.id == before
}

pub fn Recorder.file(self, id: Int) -> Download? {
  claim if result is some(file) { file.picture.id == id and @taken.has(file.picture) }

  if @place_of(id) is some(at) { return @queue[at] }
  try @cleared.first_where(file => file.picture.id == id)
}

fn Recorder.place_of(self, id: Int) -> Size? { @queue.find_where(file => file.picture.id == id) }
