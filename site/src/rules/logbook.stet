// The station's journal, in words.
import fields
import ./fleet { Picture }
import ./journal { Entry, Event }
import ./night { Night }
import ./pieces { describe_runs }
import ./station { Order }
import ./ticks

pub data Line { number: Int, time: Text, source: Text, event: Text, detail: Text }
pub Line is fields.Fields

// Returns a line for each entry, with the newest first.
pub fn lines(journal: [Entry], tonight: Night) -> List<Line> {
  var written = List<Line>()
  for number, entry in reverse journal {
    (source, event, detail) = describe(entry.event, tonight)
    written.push(Line { number, time: ticks.clock(entry.tick), source, event, detail })
  }

  written
}

fn describe(event: Event, tonight: Night) -> (Text, Text, Text) {
  match event {
    :stored(picture) => about(picture, "Recorded", "{picture.size()} MB")
    :lost(picture) => about(picture, "Overflow", "no room for {picture.size()} MB")
    :requested(request) => about(request.picture, "Repeat", describe_runs(request.runs))
    :cleared(picture) => about(picture, "Cleared", "all {picture.size()} pieces")
    :ordered(order) => describe_order(order, tonight)
    :settled(planned, outcome) => {
      verb = if outcome == :happens { "Happened" } else { "Lapsed" }
      source = tonight.passes[planned.pass].satellite.title
      (source, "Handover", "{verb}: hand over {planned.cue.in_words(tonight.passes).phrase}")
    }
  }
}

fn about(picture: Picture, event: Str, detail: Str) -> (Text, Text, Text) {
  (picture.satellite.title, event, "{picture.title}: {detail}")
}

fn describe_order(order: Order, tonight: Night) -> (Text, Text, Text) {
  match order {
    :give(id) => {
      pass = tonight.passes[id]
      (pass.satellite.title, "Order", "Given its {ticks.clock(pass.rises)} pass")
    }
    :reorder(_, id, some(next)) =>
      about(tonight.pictures[id], "Order", "before {tonight.pictures[next].title}")
    :reorder(_, id, none) => about(tonight.pictures[id], "Order", "last")
    :jam => ("Dish", "Order", "Jammed")
    :free => ("Dish", "Order", "Freed")
    :hand_over(planned) => {
      source = tonight.passes[planned.pass].satellite.title
      (source, "Order", "Planned: hand over {planned.cue.in_words(tonight.passes).phrase}")
    }
    :cancel(id) => {
      pass = tonight.passes[id]
      (pass.satellite.title, "Order", "Canceled: hand over to its {ticks.clock(pass.rises)} pass")
    }
    :request(id) => about(tonight.pictures[id], "Order", "repeat requested by the operator")
  }
}
