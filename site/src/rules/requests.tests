// Request now, from the operator's order to the file's coming home.
import ./fleet { Picture }
import ./forecast { foresee }
import ./night { Night, dawn }
import ./pieces { Piece, describe_runs }
import ./recorder { Download }
import ./shifts { at, night_with, opens }
import ./tally { Tally }
import ./ticks
import ./watch { Watch }
import ./whims { Whims, worked }

// This is the id of the file that is waiting when night 1 opens.
const amber_shoals = 0
const its_holes = "1–2, 7–11, 14, 19–20, 22, 28, 32, 34, 37, 45–46, 54"

fn file_of(watch: Watch, id: Int) -> Download {
  watch.station.recorder(watch.night.pictures[id].satellite).file(id) else panic("there is no file")
}

fn counts(watch: Watch, id: Int) -> List<Int> {
  [Piece.received, :missing, :requested, :unsent].map(
    state => file_of(watch, id).pieces.count(state)
  )
}

// Returns a file's requests, and what the clock shows once it is home.
fn story(watch: Watch, id: Int) -> List<Text> {
  foresee(watch.night, watch.orders).journal.filter_map(entry => match entry.event {
    :requested(request) if request.picture.id == id =>
      some("{ticks.to_the_second(entry.tick)} {describe_runs(request.runs)}")
    :cleared(picture) if picture.id == id => some("{ticks.to_the_second(entry.tick + 1)} home")
    else => none
  })
}

test "left alone, a file waits for the minute" {
  expect story(Watch(1), amber_shoals) == ["22:04:45 {its_holes}", "22:05:45 8", "22:05:50 home"]
}

test "her request goes up at once, and the automatic one keeps its time" {
  var watch = Watch(1)
  expect watch.order(:request(amber_shoals)) and counts(watch, amber_shoals) == [36, 0, 18, 0]
  expect not watch.order(:request(amber_shoals))
  expect story(watch, amber_shoals)
    == ["22:04:00 {its_holes}", "22:04:45 10–11, 20", "22:04:55 home"]
}

test "she can ask again for the pieces that were lost again" {
  var watch = night_with([(at(4, second: 10), :request(amber_shoals))], now: at(4, second: 55))
  expect counts(watch, amber_shoals) == [50, 4, 0, 0] and watch.order(:request(amber_shoals))
  expect story(watch, amber_shoals)
    == ["22:04:10 {its_holes}", "22:04:55 2, 7, 10, 54", "22:05:05 home"]
}

test "asking just as the automatic request is due makes one request" {
  watch = night_with([(at(4, second: 45), :request(amber_shoals))], now: at(5))
  expect story(watch, amber_shoals) == ["22:04:45 {its_holes}", "22:05:45 8", "22:05:50 home"]
}

test "a file that was requested waits for its turn in the queue" {
  watch = night_with(
    [(at(4), :reorder(:petrel, amber_shoals, none)), (at(4), :request(amber_shoals))],
    now: at(6),
  )
  expect watch.station.recorder(:petrel).queue.last()?.picture.id == amber_shoals
  expect counts(watch, amber_shoals) == [36, 0, 18, 0]
  expect story(watch, amber_shoals).last() == "22:10:50 home"
}

test "one request can win a star" {
  var watch = night_with([], now: at(58, second: 15))
  juno =
    watch.night.pictures.find_where(picture => picture.title == "Storm Juno") else panic("gone")
  expect counts(watch, juno) == [43, 11, 0, 0] and watch.order(:request(juno))
  expect story(watch, juno).has("22:58:15 9, 26, 28, 33–34, 40, 44, 47, 49–50, 53")
  expected = Tally.of(foresee(watch.night, watch.orders).recorders)
  expect (expected.score, expected.home, expected.lost) == (49, 36, 6)
  watch.advance_to(dawn)
  expect Tally.of(watch.station.recorders) == expected
}

test "a save is refused if it requests a file that is home, or isn't there" {
  expect opens([(at(4), :request(amber_shoals))], now: at(7))
  expect not opens([(at(6), :request(amber_shoals))], now: at(7))
  last = Night(1).pictures.size - 1
  expect not opens([(at(4), :request(each(-1, last, last + 1, Int.max_value())))], now: at(7))
}

test "a request doesn't reach a satellite that the dish isn't serving" {
  var watch = each(
    night_with([(at(4), :jam)], now: each(at(4), at(5))),
    night_with([(at(4), :jam), (at(5), :free)], now: each(at(5), at(5, second: 10))),
    night_with([(at(4), :jam), (at(7), :give(1)), (at(7), :free)], now: each(at(10), at(30))),
  )
  expect counts(watch, amber_shoals) == [36, 18, 0, 0] and not watch.order(:request(amber_shoals))
}

test "she can ask until the dish moves away, or the satellite sets" {
  // Floe sets at 22:18:50, while Walrus Gate is waiting. Ember has risen by then.
  (walrus_gate, last_chance) = (9, at(18, second: 45))
  expect opens([(last_chance, :give(2)), (last_chance, :request(walrus_gate))])
  var watch = night_with([], now: last_chance + 1)
  expect watch.station.dish.activity() == :serving(:floe)
  expect file_of(watch, walrus_gate).pieces.needs_request()
    and not watch.order(:request(walrus_gate))
}

test "a request doesn't leave out pieces that are still to be sent" {
  // Mako Strait is on its way down for the first time.
  var early = night_with([], now: at(4, second: 25))
  expect counts(early, 1)[1] > 0 and counts(early, 1)[3] > 0 and not early.order(:request(1))

  var again = night_with([(at(4), :request(amber_shoals))], now: at(4, second: 20))
  expect counts(again, amber_shoals) == [42, 2, 10, 0] and not again.order(:request(amber_shoals))
}

// Returns whether the button should work, from what the page would show.
fn is_enabled(watch: Watch, file: Download) -> Bool {
  satellite = file.picture.satellite
  pass = watch.night.passes[watch.station.sender else return false]
  not watch.is_over()
    and not watch.station.is_jammed
    and watch.station.dish.activity() == :serving(satellite)
    and watch.now() < pass.sets()
    and file.pieces.count(:missing) > 0
    and file.pieces.count(:missing) + file.received() == file.size()
}

fn press_and_check(edit watch: Watch, file: Download) {
  if not is_enabled(watch, file) {
    expect not watch.order(:request(file.picture.id))
    return
  }

  before = copy watch.station
  expect watch.order(:request(file.picture.id))
  [asked, sent] = watch.station.journal[before.journal.size..] else panic("two lines are written")
  :requested(request) = sent.event else panic("the second is the request")
  expect asked.event == :ordered(:request(file.picture.id)) and request.picture == file.picture
  expect asked.tick == watch.now() and sent.tick == watch.now()
  for place, piece in file.pieces.states {
    expect request.runs.any(run => run.first <= place <= run.last) == (piece == :missing)
    expect file_of(watch, file.picture.id).pieces.states[place]
      == if piece == :missing { Piece.requested } else { piece }
  }

  for place, recorder in watch.station.recorders {
    expect recorder.queue.size == before.recorders[place].queue.size
    for turn, was in before.recorders[place].queue {
      expect if was == file {
        recorder.queue[turn].picture == file.picture
      } else {
        recorder.queue[turn] == was
      }
    }
  }
}

fn press_every_button(edit watch: Watch, until: Int) {
  while watch.now() < until {
    for file in watch.station.recorders.flat_map(recorder => recorder.queue) {
      press_and_check(edit watch, file)
    }

    watch.advance_to(watch.now() + 1)
  }
}

test "each press names the red pieces and changes no others, or is refused" (
  number: u32,
  whims: Whims,
) {
  set_time_limit(120s)
  var watch = worked(number, whims, is_hurried: true)
  press_every_button(edit watch, watch.now() + ticks.per_hour)
}

test "a night of pressing every button ends as forecast, and comes back from its save" {
  set_time_limit(120s)
  var watch = Watch(each(1, 2, 3))
  press_every_button(edit watch, dawn)
  expect watch.orders.size > 50 and foresee(watch.night, watch.orders) == watch.station
  expect Watch.resume(watch.progress()) == watch
}
