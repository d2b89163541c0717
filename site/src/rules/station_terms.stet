// The terms that the station's claims are written in. None of this is built into the page.
part of station

// Each picture that has been taken so far went to its own satellite's recorder, once and on time.
pub spec fn Station.has_kept_up_with(self, night: Night) -> Bool {
  @has_taken_from(night) and every at, picture in night.pictures {
    (at < @pictures_taken) == (picture.taken_at < @now())
  }
}

spec fn Station.has_taken_from(self, night: Night) -> Bool {
  0 <= @pictures_taken <= night.pictures.size
    and every satellite: Satellite {
      @recorder(satellite).taken == of(satellite, night.pictures[..@pictures_taken])
    }
    and every entry in @journal { is_on_time(entry) }
}

spec fn Station.received_from(self, satellite: Satellite) -> Int {
  @recorder(satellite).on_the_ground()
}

spec fn Station.gain_since(self, before: Station, satellite: Satellite) -> Int {
  @received_from(satellite) - before.received_from(satellite)
}

// Returns how many of a tick's two pieces would be above the noise.
spec fn audible_slots(night: Night, pass: Pass, tick: Int) -> Int {
  (if night.gets_through(pass, tick, 0) { 1 } else { 0 })
    + (if night.gets_through(pass, tick, 1) { 1 } else { 0 })
}

// Each request that has been written since went to the satellite that is being served, and names
// just the pieces that one of its files was missing.
spec fn Station.has_asked_rightly_since(self, before: Station) -> Bool {
  every at in before.journal.size..@journal.size {
    if @journal[at].event is :requested(request) {
      @dish.activity() == :serving(request.picture.satellite)
        and any file in before.recorder(request.picture.satellite).queue {
          file.pieces.needs_request() and request.is_right_for(file)
        }
    }
  }
}

spec fn Station.has_asked_for(self, file: Download, before: Station) -> Bool {
  any at in before.journal.size..@journal.size {
    @journal[at].event is :requested(request) and request.is_right_for(file)
  }
}

// Each of this satellite's files that had holes, and nothing left to send, has had its request.
spec fn Station.has_asked_fully_since(self, before: Station, satellite: Satellite) -> Bool {
  every file in before.recorder(satellite).queue {
    if file.pieces.needs_request() { @has_asked_for(file, before) }
  }
}

spec fn Station.can_request(self, id: Int) -> Bool {
  not @is_jammed
    and @dish.activity() is :serving(satellite)
    and @recorder(satellite).needs_request_for(id)
}

// The newest entry is a request for this picture, which the satellite that is served has marked.
spec fn Station.has_just_requested(self, id: Int, before: Station) -> Bool {
  @journal.last() is some(entry)
    and entry.tick == @now()
    and entry.event is :requested(request)
    and request.picture.id == id
    and @dish.activity() is :serving(satellite)
    and @recorder(satellite).is_after_making(request, before.recorder(satellite))
}

spec fn Station.has_dated_entries_since(self, before: Station, tick: Int) -> Bool {
  every at in before.journal.size..@journal.size { is_written_on(@journal[at], tick) }
}

// The new entries are those of the one tick that was played, and then just these endings.
spec fn Station.has_written_since(self, before: Station, endings: [Entry]) -> Bool {
  first_ending = @journal.size - endings.size
  first_ending >= before.journal.size
    and @journal[first_ending..] == endings
    and every at in before.journal.size..first_ending { is_written_on(@journal[at], before.now()) }
}

// A handover ends between two ticks, and never during one.
spec fn is_written_on(entry: Entry, tick: Int) -> Bool {
  entry.tick == tick and entry.event is not :settled(_, _)
}

spec fn Station.has_asked_nothing_since(self, before: Station) -> Bool {
  every at in before.journal.size..@journal.size { @journal[at].event is not :requested(_) }
}

// These three say what becomes of the waiting handovers when the clock reaches `now`.

spec fn left_of(
  waiting: [Handover],
  passes: [Pass],
  recorders: [Recorder],
  now: Int,
) -> [Handover] {
  waiting.filter(planned => planned.rightful_outcome(passes, recorders, now) is none)
}

spec fn endings_of(
  waiting: [Handover],
  passes: [Pass],
  recorders: [Recorder],
  now: Int,
) -> [Entry] {
  waiting.flat_map(planned => if planned.rightful_outcome(passes, recorders, now) is some(outcome) {
    [Entry { tick: now, event: :settled(planned, outcome) }]
  } else {
    []
  })
}

spec fn given_after(
  given: [Int],
  waiting: [Handover],
  passes: [Pass],
  recorders: [Recorder],
  now: Int,
) -> [Int] {
  last = waiting.last() else return given
  before = given_after(given, waiting[..waiting.size - 1], passes, recorders, now)
  if last.rightful_outcome(passes, recorders, now) == :happens {
    with_latest(before, last.pass)
  } else {
    before
  }
}

// The rest say what a helper leaves alone, so that its callers' claims can be proved.

spec fn Station.has_controls_of(self, other: Station) -> Bool {
  @dish == other.dish
    and @plan == other.plan
    and @waiting == other.waiting
    and @is_jammed == other.is_jammed
    and @sender == other.sender
}

// No piece has come down, and each satellite that had something to send still has.
spec fn Station.has_pieces_of(self, before: Station) -> Bool {
  every satellite: Satellite {
    @received_from(satellite) == before.received_from(satellite)
      and (@recorder(satellite).has_piece_due() or not before.recorder(satellite).has_piece_due())
  }
}

// No picture has been taken, or written down as taken.
spec fn Station.has_pictures_of(self, before: Station) -> Bool {
  @pictures_taken == before.pictures_taken
    and every satellite: Satellite {
      @recorder(satellite).taken == before.recorder(satellite).taken
    }
    and (every entry in @journal { is_on_time(entry) }
      or not every entry in before.journal { is_on_time(entry) })
}

// The same files are owed a request.
spec fn Station.has_holes_of(self, before: Station) -> Bool {
  every satellite: Satellite {
    @recorder(satellite).queue.starts_with(before.recorder(satellite).queue)
      and every at in before.recorder(satellite).queue.size..@recorder(satellite).queue.size {
        not @recorder(satellite).queue[at].pieces.needs_request()
      }
  }
}
