import ./aim { Aim }
import ./night { Noise }
import ./pieces { Piece, describe_runs }
import ./samples { lasting, picture }
import ./shifts { timed_orders }
import ./signal { Percent, Shower }

// Petrel is up in the north from tick 30 to 70, and Ember in the east from 40 to 100.
fn two_passes(noise: Noise = [0]) -> Night {
  Night {
    number: 1,
    passes: [lasting(0, 30, 70), lasting(1, 40, 100, satellite: :ember, azimuth: 90)],
    pictures: [picture(0), picture(1), picture(2, satellite: :ember)],
    showers: [],
    noise,
  }
}

fn play(night: Night, orders: [(Int, Order)]) -> Station {
  Station.replay(night, timed_orders(orders), 120)
}

fn story(station: Station) -> List<Text> {
  station.journal.filter_map(entry => match entry.event {
    :requested(request) =>
      some("{entry.tick}: repeat {describe_runs(request.runs)} of {request.picture.id}")
    :cleared(cleared) => some("{entry.tick}: clear {cleared.id}")
    else => none
  })
}

test "the first to rise keeps the dish, and the next waits for it to turn" {
  // A file takes 12 ticks. So does the turn, which is nine ticks of moving and three more to
  // settle.
  expect story(play(two_passes(), [])) == ["41: clear 0", "53: clear 1", "93: clear 2"]
}

test "a pass that is given away leaves the first satellite's file unfinished and on board" {
  station = play(two_passes(), [(0, :give(1))])
  expect story(station) == ["63: clear 2"]
  expect station.recorder(:petrel).queue.map(file => file.received()) == [20, 0]
}

test "a file that is moved ahead interrupts the one that is coming down" {
  station = play(two_passes(), [(35, :reorder(:petrel, 1, 0))])
  expect story(station) == ["46: clear 1", "53: clear 0", "93: clear 2"]
}

test "the pieces that were sent during a jam are requested afterward" {
  station = play(two_passes(), [(33, :jam), (43, :free)])
  expect story(station)[..2] == ["48: repeat 7–24 of 0", "56: clear 0"]
}

test "a piece that the noise drowns is requested at the next minute" {
  var noise: List<Percent> = List.filled(240, 0)
  noise[2 * 31 + 1] = 98
  expect story(play(two_passes(noise: noise), []))[..2] == ["42: repeat 4 of 0", "42: clear 0"]
}

test "a satellite that rises during a jam sends nothing" {
  station = play(two_passes(), [(20, :jam)])
  expect station.recorder(:petrel).queue.map(file => file.pieces.count(:unsent)) == [24, 24]
}

test "a satellite stops sending to a jammed dish when it sets" {
  station = play(Night { ..two_passes(), pictures: [picture(0, format: :large)] }, [(60, :jam)])
  sent = station.recorder(:petrel).queue[0].pieces
  expect (sent.count(:received), sent.count(:missing), sent.count(:unsent)) == (60, 20, 16)
}

// The whims in whims.tests are only orders that a watch accepts. The station has to keep its rules
// without a watch, so these are given blindly: for a pass that has set, to jam a jammed dish, or to
// request a file that is home, still coming down, or on a satellite that isn't being served.
type BlindOrder = give(u8) | send_last(Satellite) | jam | free | request(u8)

fn BlindOrder.order_to(self, station: Station) -> Order {
  match self {
    :give(pass) => :give(pass % 20)
    :send_last(satellite) =>
      :reorder(satellite, station.recorder(satellite).queue.first()?.picture.id else 0, none)
    :jam => :jam
    :free => :free
    :request(id) => :request(id % 15)
  }
}

// Returns the pieces of a picture on board that the ground doesn't have.
fn holes(station: Station, wanted: Picture) -> List<Int> {
  file = station.recorder(wanted.satellite).queue.first_where(other => other.picture == wanted)
    else panic("it isn't on board")
  List.filled_by(wanted.size(), at => Int(at)).filter(at => file.pieces.states[at] != :received)
}

fn check_since(before: Station, station: Station) {
  for entry in station.journal[before.journal.size..] {
    if entry.event is :requested(request) {
      named =
        request.runs.flat_map(run => List.filled_by(run.last - run.first + 1, at => run.first + at))
      expect named == holes(before, request.picture) and not named.is_empty()
      expect station.dish.activity() == :serving(request.picture.satellite)
    }

    if entry.event is :cleared(cleared) {
      expect 1 <= holes(before, cleared).size <= signal.pieces_per_tick
    }
  }
}

test "the journal tells the truth, whatever the operator does" (orders: List<(u8, BlindOrder)>) {
  set_time_limit(120s)
  night = Night(1)
  var station = Station()
  for (pause, blind) in orders {
    for _ in 0..pause % 32 {
      before = copy station
      station.step(night)
      check_since(before, station)
    }

    before = copy station
    station.obey(blind.order_to(station))
    check_since(before, station)
  }
}

test "a piece gets through only if the signal, at its height and in its rain, is above the noise" {
  // At 15 degrees the signal is 71 in clear air. At the peak of a shower of 50, it is 41.
  low = Pass { ..lasting(0, 30, 70), track: List.filled(40, Aim { azimuth: 0, elevation: 150 }) }
  (heaviest, noise, states) = each(
    (0, [70, 71], [Piece.received, :missing]),
    (0, [71, 70], [Piece.missing, :received]),
    (50, [40, 41], [Piece.received, :missing]),
  )
  night = Night {
    ..two_passes(noise: noise.map(level => Percent(level))),
    passes: [low],
    showers: [Shower { from: 0, until: 60, heaviest }],
  }

  expect Station.replay(night, [], 31).recorder(:petrel).queue[0].pieces.states[..3]
    == states[..] + [Piece.unsent]
}

test "a picture goes to its own recorder on the tick that it is taken" {
  late = picture(1, satellite: :floe, taken_at: 7)
  night = Night { ..two_passes(), pictures: [picture(0), late] }
  expect Station.replay(night, [], 7).recorder(:floe).taken.is_empty()
  station = Station.replay(night, [], 8)
  expect station.recorder(:floe).taken == [late] and station.recorder(:petrel).taken == [picture(0)]
  expect station.journal.last() == Entry { tick: 7, event: :stored(late) }
}
