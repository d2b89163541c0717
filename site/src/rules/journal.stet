// The station's record of the night. The gallery, the log, the alarms and the timeline read it.
import ./fleet { Picture, Satellite }
import ./handovers { Handover, Outcome }
import ./recorder { Recorder, Request }
import ./station { Order }

pub type Event =
  | stored(Picture)
  | lost(Picture)
  | requested(Request)
  | cleared(Picture)
  | ordered(Order)
  | settled(Handover, Outcome)

pub data Entry { tick: Int, event: Event }

// The journal has the same pictures of this satellite's as its recorder does, in the same order.
pub spec fn agrees_with(entries: [Entry], satellite: Satellite, recorder: Recorder) -> Bool {
  of(satellite, taken_in(entries)) == recorder.taken
    and of(satellite, lost_in(entries)) == recorder.lost
    and of(satellite, cleared_in(entries)) == recorder.cleared.map(file => file.picture)
}

// A picture's entry has the time at which it was taken.
pub spec fn is_on_time(entry: Entry) -> Bool {
  if entry.event is :stored(picture) | :lost(picture) {
    entry.tick == picture.taken_at
  } else {
    true
  }
}

pub spec fn is_request_for(entry: Entry, id: Int) -> Bool {
  entry.event is :requested(request) and request.picture.id == id
}

pub spec fn of(satellite: Satellite, pictures: [Picture]) -> [Picture] {
  pictures.filter(picture => picture.satellite == satellite)
}

pub spec fn taken_in(entries: [Entry]) -> [Picture] {
  entries.flat_map(entry => if entry.event is :stored(one) | :lost(one) { [one] } else { [] })
}

pub spec fn lost_in(entries: [Entry]) -> [Picture] {
  entries.flat_map(entry => if entry.event is :lost(one) { [one] } else { [] })
}

pub spec fn cleared_in(entries: [Entry]) -> [Picture] {
  entries.flat_map(entry => if entry.event is :cleared(one) { [one] } else { [] })
}

// An entry adds its picture to its own satellite's lists, and changes no others.
pub proof fn one_more_entry(entries: [Entry], entry: Entry) {
  claim every satellite: Satellite {
    of(satellite, taken_in(entries + [entry]))
      == of(satellite, taken_in(entries))
        + if entry.event is :stored(one) | :lost(one) and one.satellite == satellite {
          [one]
        } else {
          []
        }
  }

  claim every satellite: Satellite {
    of(satellite, lost_in(entries + [entry]))
      == of(satellite, lost_in(entries))
        + if entry.event is :lost(one) and one.satellite == satellite { [one] } else { [] }
  }

  claim every satellite: Satellite {
    of(satellite, cleared_in(entries + [entry]))
      == of(satellite, cleared_in(entries))
        + if entry.event is :cleared(one) and one.satellite == satellite { [one] } else { [] }
  }
}
