import ./fleet { Satellite }
import ./night { Night, dawn }
import ./samples { lasting }
import ./shifts { at, night_with }
import ./station { Order, Station, TimedOrder }
import ./tally { Tally }
import ./watch { Watch }
import ./whims { Whims, worked }

fn cues(id: Int, now: Int) -> List<Cue> {
  passes = [lasting(0, 24, 48), lasting(1, 40, 70), lasting(2, 48, 61)]
  choices(passes, id, now).map(choice => choice.cue)
}

// A pass is up when it rises and not when it sets, so passes 0 and 2 are never up together.
expect cues(0, 0) == [:at(24), :at(36), :when_empty(1)]
expect cues(0, 24) == [:at(36), :when_empty(1)]
expect cues(0, 46) == [:when_empty(1)] and cues(0, 47) == []
expect cues(1, 0) == [:at(48), :at(60), :when_empty(0), :when_empty(2)]
expect cues(2, 59) == [:at(60), :when_empty(1)] and cues(2, 60) == []

expect best([-2, 4, 6, 6]) == 2 and best([0, -1]) is none and best([]) is none

// These are the ids of night 1's first passes.
const petrel = 0
const floe = 1
const ember = 2

fn to(pass: Int, cue: Cue) -> Order { :hand_over(Handover { pass, cue }) }

fn settled(watch: Watch) -> List<(Int, Int, Outcome)> {
  watch.station.journal.filter_map(entry => match entry.event {
    :settled(planned, outcome) => some((entry.tick, planned.pass, outcome))
    else => none
  })
}

// Returns the contacts with a satellite in the first half hour.
fn served(watch: Watch, satellite: Satellite) -> List<(Int, Int)> {
  watch.station.dish.stints()
    .filter(stint => stint.activity == :serving(satellite) and stint.from < at(30))
    .map(stint => (stint.from, stint.until))
}

fn score(watch: Watch) -> Int { Tally.of(watch.station.recorders).score }

test "a handover takes the dish at its minute, with the usual turn" {
  watch = night_with([(at(4), to(floe, :at(at(9))))])
  expect settled(watch) == [(at(9), floe, :happens)] and score(watch) == 52
  expect served(watch, :petrel) == [(at(1, second: 45), at(9))]
  expect served(watch, :floe) == [(at(9, second: 35), at(18, second: 50))]
}

test "a handover waits for a recorder to be empty" {
  watch = night_with([(at(4), to(floe, :when_empty(petrel)))])
  expect settled(watch) == [(at(10, second: 50), floe, :happens)]
  expect served(watch, :floe) == [(at(11, second: 30), at(18, second: 50))]
}

test "it lapses if the holes from a jam aren't mended before the satellite sets" {
  watch = night_with([(at(4), to(floe, :when_empty(petrel))), (at(8), :jam), (at(9), :free)])
  expect settled(watch) == [(at(13, second: 10), floe, :lapses)]
  expect watch.station.plan.given.is_empty()
}

test "if the recorder is already empty, it happens on the next step" {
  watch = night_with([(at(12), to(floe, :when_empty(petrel)))])
  expect settled(watch) == [(at(12, second: 5), floe, :happens)]
}

test "of two handovers that are due together, the one that was planned last takes the dish" {
  to_floe = (at(4), to(floe, :at(at(15))))
  to_ember = (at(4), to(ember, :at(at(15))))
  watch = night_with([to_floe, to_ember])
  expect settled(watch) == [(at(15), floe, :happens), (at(15), ember, :happens)]
  expect served(watch, :floe)[0].1 == at(15) and served(watch, :ember)[0].0 == at(16, second: 40)
  expect score(watch) == 52

  again = night_with([to_floe, to_ember, to_floe])
  expect settled(again) == [(at(15), ember, :happens), (at(15), floe, :happens)]
  expect served(again, :floe)[0].1 == at(18, second: 50) and score(again) == 48
}

test "a handover that was canceled never happens" {
  watch = night_with([(at(4), to(floe, :at(at(9)))), (at(8, second: 55), :cancel(floe))])
  expect settled(watch).is_empty() and watch.station.dish == night_with([]).station.dish
}

test "a jam doesn't delay a handover, but the dish stays still until it is freed" {
  watch = night_with([(at(4), to(floe, :at(at(9)))), (at(8, second: 30), :jam), (at(10), :free)])
  expect settled(watch) == [(at(9), floe, :happens)]
  expect served(watch, :floe)[0].0 == at(10, second: 30)
}

test "a handover outranks an earlier Give, but not one at its own moment" {
  planned = (at(4), to(floe, :at(at(9))))
  expect score(night_with([planned, (at(8, second: 55), :give(ember))])) == 52
  watch = night_with([planned, (at(9), :give(ember))])
  expect served(watch, :ember)[0].0 == at(15, second: 5) and score(watch) == 53
}

// This operator has no handovers. She keeps notes instead, watches the clock, and presses Give.
// Returns her station at dawn, and what became of each note.
fn by_hand(night: Night, orders: [TimedOrder]) -> (Station, List<(Int, Int, Outcome)>) {
  var station = Station(), notes = List<Handover>(), done = List<(Int, Int, Outcome)>()
  for now in 0..dawn {
    for note in copy notes {
      own = night.passes[note.pass]
      (is_due, is_too_late) = match note.cue {
        :at(tick) => (tick == now, false)
        :when_empty(id) => {
          other = night.passes[id]
          recorder = station.recorder(other.satellite)
          is_empty = recorder.taken.size == recorder.cleared.size + recorder.lost.size
          are_up = own.aim_at(now) is not none and other.aim_at(now) is not none
          (are_up and is_empty, now == own.sets() or now == other.sets())
        }
      }

      if is_due { station.obey(:give(note.pass)) }
      if is_due or is_too_late {
        done.push((now, note.pass, if is_due { :happens } else { :lapses }))
        notes.retain(other => other != note)
      }
    }

    for timed in orders {
      if timed.tick != now { continue }
      match timed.order {
        :hand_over(note) => notes = notes.filter(other => other.pass != note.pass) + [note]
        :cancel(pass) => notes.retain(other => other.pass != pass)
        else => station.obey(timed.order)
      }
    }

    station.step(night)
  }

  (station, done)
}

test "a night with handovers ends as if Give had been pressed at their moments" (
  number: u32,
  whims: Whims,
  is_hurried: Bool,
) {
  set_time_limit(120s)
  var watch = worked(number, whims, is_hurried: is_hurried)
  watch.advance_to(dawn)
  (station, done) = by_hand(watch.night, watch.orders)
  expect watch.station.dish == station.dish and watch.station.recorders == station.recorders
  expect settled(watch) == done and watch.station.waiting.is_empty()
}
