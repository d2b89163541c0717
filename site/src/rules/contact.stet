// What passes between the dish and the satellites at the time on the clock. Ask here, and not the
// dish, whose activity is a record of the last tick: it may have been jammed since, or its
// satellite may have set.
import ./fleet { Picture, Satellite }
import ./night { Night }
import ./station { Station }

// Returns the satellite that the dish hears, which is the only one that a request can reach.
pub fn heard(night: Night, station: Station) -> Satellite? {
  claim every satellite: Satellite {
    (result == satellite)
      == (not station.is_jammed
        and station.dish.activity() == :serving(satellite)
        and any pass in night.passes { pass.satellite == satellite and pass.is_up(station.now()) })
  }

  if station.is_jammed { return none }
  :serving(satellite) = station.dish.activity() else return none
  is_up = night.passes.any(pass => pass.satellite == satellite and pass.is_up(station.now()))
  if is_up { satellite } else { none }
}

pub type Obstacle = not_heard | not_ready

// Returns what stops the operator from requesting this picture's missing pieces, if anything does.
// The watch and the Request now button both go by this.
pub fn obstacle_to_request(picture: Picture, night: Night, station: Station) -> Obstacle? {
  if heard(night, station) != picture.satellite { return :not_heard }
  if station.recorder(picture.satellite).needs_request_for(picture.id) { none } else { :not_ready }
}

// Returns the satellite that is losing pieces to a jam.
pub fn sending_to_nobody(night: Night, station: Station) -> Satellite? {
  claim if result is some(satellite) {
    station.is_jammed
      and station.recorder(satellite).has_piece_due()
      and any pass in night.passes { pass.satellite == satellite and pass.is_up(station.now()) }
  }

  if not station.is_jammed { return none }
  pass = night.passes[try station.sender]
  has_more = station.recorder(pass.satellite).next_to_send() is not none
  if has_more and pass.is_up(station.now()) { pass.satellite } else { none }
}
