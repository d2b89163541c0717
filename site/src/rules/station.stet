// The whole station, moved on one tick at a time.
import ./dish { Dish, Target }
import ./fleet { Picture, Satellite }
import ./handovers { Handover }
import ./history { are_in_order, played }
import ./journal { Entry, agrees_with, is_on_time, is_request_for, of }
import ./night { Night }
import ./orbit { Pass }
import ./pieces { Run }
import ./plan { Plan, with_latest }
import ./recorder { Download, Recorder, is_after_moving }
import ./signal
import ./ticks

part station_terms

pub type Order =
  | give(pass: Int)
  | reorder(satellite: Satellite, id: Int, before: Int?)
  | jam
  | free
  | hand_over(Handover)
  | cancel(pass: Int)
  | request(picture: Int)

pub data TimedOrder { tick: Int, order: Order }

pub type Station {
  pub readonly dish: Dish = Dish(),
  pub readonly plan: Plan = Plan(),
  // These are in the order that they were planned.
  pub readonly waiting: List<Handover> = [],
  pub readonly is_jammed: Bool = false,
  pub readonly recorders: List<Recorder>,
  pub readonly journal: List<Entry> = [],
  // This is the id of the pass whose satellite is transmitting.
  pub readonly sender: Int? = none,
  // This is the id of the picture that the latest piece belonged to.
  pub readonly last_sent: Int? = none,
  pictures_taken: Int = 0,
}
  claim @recorders.size == Satellite.all.size and @dish.current.until >= 0
  claim every satellite: Satellite { @recorders[Int(satellite)].capacity == satellite.capacity }
  claim every satellite: Satellite { agrees_with(@journal, satellite, @recorders[Int(satellite)]) }
  // A pass has one waiting handover at most.
  claim every later, planned in @waiting {
    every earlier in 0..later { @waiting[earlier].pass != planned.pass }
  }
  // The journal is only ever added to.
  claim every method { @journal.starts_with(old @journal) }

pub fn Station.new() -> Station {
  claim result.now() == 0 and not result.is_jammed and result.journal.is_empty()
  claim result.waiting.is_empty()
  claim every night: Night { result.has_kept_up_with(night) }

  Station { recorders: Satellite.all.map(satellite => Recorder(satellite.capacity)) }
}

// Plays a night from its start, giving each order at its time.
pub fn Station.replay(night: Night, orders: [TimedOrder], until: Int) -> Station {
  claim result.has_kept_up_with(night)
  claim if orders.is_empty() { result.waiting.is_empty() }
  claim if until >= 0 and are_in_order(orders, until) {
    result.now() == until and played(night, orders, until) == result
  }

  var station = Station()
  for done, timed in orders {
    invariant if until >= 0 and are_in_order(orders, until) {
      station.now() == (if done == 0 { 0 } else { orders[done - 1].tick })
        and played(night, orders[..done], station.now()) == station
    }

    if timed.tick > until { break }
    station.run_until(night, timed.tick)
    station.obey(timed.order)
  }

  station.run_until(night, until)
  station
}

// Returns how many ticks have been played, which is also the number of the next one.
pub fn Station.now(self) -> Int { @dish.current.until }
pub fn Station.recorder(self, satellite: Satellite) -> read Recorder { @recorders[Int(satellite)] }

// Returns the pictures that are whole on the ground, in the order that they got there.
pub fn Station.pictures_home(self) -> List<Picture> {
  claim every satellite: Satellite {
    of(satellite, result) == @recorder(satellite).cleared.map(file => file.picture)
  }

  @journal.flat_map(entry => if entry.event is :cleared(picture) { [picture] } else { [] })
}

// Returns the pictures that found their recorders full, in the order that they were taken.
pub fn Station.pictures_lost(self) -> List<Picture> {
  claim every satellite: Satellite { of(satellite, result) == @recorder(satellite).lost }

  @journal.flat_map(entry => if entry.event is :lost(picture) { [picture] } else { [] })
}

// Returns when the last repeat request for a picture went up, and what it named.
pub fn Station.latest_request(self, id: Int) -> (Int, List<Run>)? {
  claim (result is none) == every entry in @journal { not is_request_for(entry, id) }
  claim if result is some((tick, runs)) {
    any at, entry in @journal {
      entry.event is :requested(request)
        and request.picture.id == id
        and entry.tick == tick
        and request.runs == runs
        and every later in at + 1..@journal.size { not is_request_for(@journal[later], id) }
    }
  }

  for entry in reverse @journal {
    if entry.event is :requested(request) and request.picture.id == id {
      return (entry.tick, request.runs)
    }
  }

  none
}

pub fn Station.obey(edit self, order: Order) {
  spec written = Entry { tick: old @now(), event: :ordered(order) }

  // An order can't move the dish, clear a file or bring down a piece by itself.
  claim @dish == old @dish
  claim every satellite: Satellite {
    @recorder(satellite).cleared == old @recorder(satellite).cleared
      and @received_from(satellite) == old @received_from(satellite)
  }

  claim every night: Night {
    if (old self).has_kept_up_with(night) { @has_kept_up_with(night) }
  }

  // Only an order to jam or free moves the jam, and only an order to give changes the plan.
  claim @is_jammed == (order == :jam or (old @is_jammed and order != :free))
  claim if order is :give(pass) {
    @plan.given == with_latest(old @plan.given, pass)
  } else {
    @plan == old @plan
  }

  // A new handover goes last, in place of its pass's old one. Only that and Cancel drop one.
  claim @waiting == match order {
    :hand_over(planned) => (old @waiting).filter(other => other.pass != planned.pass) + [planned]
    :cancel(pass) => (old @waiting).filter(other => other.pass != pass)
    else => old @waiting
  }

  // Each order is written down. If it asks for a request that can be made, that is written next.
  claim if order is :request(id) and (old self).can_request(id) {
    @journal.last() is some(sent)
      and @journal == old @journal + [written, sent]
      and @has_just_requested(id, old self)
  } else {
    @journal == old @journal + [written]
  }

  // Her requests are as exact as the station's own, and go only to the satellite that it serves.
  claim @has_asked_rightly_since(old self)
  claim if @is_jammed { @has_asked_nothing_since(old self) }

  // An order to move a file does just that, and only that or a request touches a queue.
  claim every satellite: Satellite {
    if order is :reorder(whose, id, before) and whose == satellite {
      is_after_moving(@recorder(satellite).queue, old @recorder(satellite).queue, id, before)
    } else if not (order is :request(id)
        and (old self).can_request(id)
        and @dish.activity() == :serving(satellite)) {
      @recorder(satellite).queue == old @recorder(satellite).queue
    }
  }

  @journal.push(Entry { tick: @now(), event: :ordered(order) })
  match order {
    :give(pass) => @plan.give(pass)
    :reorder(satellite, id, before) => @recorders[Int(satellite)].reorder(id, before)
    :jam => @is_jammed = true
    :free => @is_jammed = false
    :hand_over(planned) => {
      @waiting.retain(other => other.pass != planned.pass)
      @waiting.push(planned)
    }
    :cancel(pass) => @waiting.retain(other => other.pass != pass)
    :request(id) => @request_for_operator(id)
  }
}

// An order doesn't come with the night's passes, so it is for the watch to refuse a request to a
// satellite that has just set.
fn Station.request_for_operator(edit self, id: Int) {
  if @is_jammed { return }
  :serving(satellite) = @dish.activity() else return
  request = @recorders[Int(satellite)].request_for_operator(id) else return
  @journal.push(Entry { tick: @now(), event: :requested(request) })
}

fn Station.run_until(edit self, night: Night, tick: Int) {
  claim if (old self).has_kept_up_with(night) { @has_kept_up_with(night) }
  claim @now() == max(old @now(), tick)
  claim if (old @waiting).is_empty() { @waiting.is_empty() }
  claim every orders: List<TimedOrder> {
    if are_in_order(orders, old @now()) and played(night, orders, old @now()) == old self {
      played(night, orders, @now()) == self
    }
  }

  while @now() < tick { @step(night) }
}

pub fn Station.step(edit self, night: Night) {
  spec tick_played = old @now()
  claim @dish.is_one_tick_after(old @dish)
  claim @is_jammed == old @is_jammed
  claim if (old self).has_kept_up_with(night) { @has_kept_up_with(night) }

  // The handovers whose moment has come stop waiting, and are written down after the tick's own
  // entries. Those that happen are given the dish in the order planned, and nothing else is.
  claim @waiting == left_of(old @waiting, night.passes, @recorders, @now())
  claim every planned in @waiting {
    (old @waiting).has(planned)
      and planned.rightful_outcome(night.passes, @recorders, @now()) is none
  }

  claim @plan.given == given_after(old @plan.given, old @waiting, night.passes, @recorders, @now())
  claim @has_written_since(old self, endings_of(old @waiting, night.passes, @recorders, @now()))

  // The dish stays still while it is jammed.
  claim (@dish.activity() == :jammed) == @is_jammed
  claim if @is_jammed { @dish.aim() == old @dish.aim() }

  // Otherwise it goes to the pass that the plan picks.
  claim if not @is_jammed and (old @plan).holder(night.passes, tick_played) is some(id) {
    @dish.activity().is_for(night.passes[id].satellite)
  }

  // It serves a satellite only while it points at that satellite's place in the sky.
  claim if @dish.activity() is :serving(satellite) {
    @sender is some(id)
      and (old @plan).holder(night.passes, tick_played) == id
      and night.passes[id].satellite == satellite
      and night.passes[id].aim_at(tick_played) == @dish.aim()
  }

  // Even to a jammed dish, a satellite sends only while it is up.
  claim if @sender is some(id) { night.passes[id].is_up(tick_played) }

  // Nothing reaches the ground from any satellite but the one that the dish is serving.
  claim every satellite: Satellite {
    @dish.activity() == :serving(satellite)
      or @received_from(satellite) == old @received_from(satellite)
  }

  // That satellite gains no more pieces than got through the noise.
  claim if @dish.activity() is :serving(satellite) and @sender is some(id) {
    @gain_since(old self, satellite) <= audible_slots(night, night.passes[id], tick_played)
  }

  // And it does gain, if it had a piece to send and the first one got through.
  claim if @dish.activity() is :serving(satellite) and @sender is some(id) {
    if (old @recorder(satellite)).has_piece_due()
        and night.gets_through(night.passes[id], tick_played, 0) {
      @gain_since(old self, satellite) > 0
    }
  }

  // Requests are exact, and go up when a contact begins and every 60 seconds after that.
  claim @has_asked_rightly_since(old self)
  claim if @dish.activity() is :serving(satellite)
      and (tick_played - @dish.current.from) * ticks.tick_seconds % 60 == 0 {
    @has_asked_fully_since(old self, satellite)
  } else {
    @has_asked_nothing_since(old self)
  }

  tick = @now()
  @take_pictures(night, tick)
  goal = @plan.goal(night.passes, tick)
  @dish.step(goal.map(id => target_of(night.passes[id], tick)), @is_jammed)
  @sender = match @dish.activity() {
    :serving(_) => goal
    // A jammed dish can't tell the satellite to stop, so it goes on sending to nobody.
    :jammed if @sender is some(id) and night.passes[id].is_up(tick) => id
    else => none
  }

  if @sender is some(id) { @listen(night, night.passes[id], tick) }

  // The clock has now moved on, so these come before any order at its new time.
  @settle_handovers(night)
}

fn Station.settle_handovers(edit self, night: Night) {
  claim @dish == old @dish and @is_jammed == old @is_jammed and @sender == old @sender
  claim @recorders == old @recorders and @has_pictures_of(old self)
  claim @waiting == left_of(old @waiting, night.passes, @recorders, @now())
  claim every planned in @waiting {
    (old @waiting).has(planned)
      and planned.rightful_outcome(night.passes, @recorders, @now()) is none
  }

  claim @plan.given == given_after(old @plan.given, old @waiting, night.passes, @recorders, @now())
  claim @journal == old @journal + endings_of(old @waiting, night.passes, @recorders, @now())
  claim @has_asked_nothing_since(old self)

  now = @now()
  for done, planned in @waiting {
    invariant @plan.given
      == given_after(old @plan.given, @waiting[..done], night.passes, @recorders, now)
    invariant @journal == old @journal + endings_of(@waiting[..done], night.passes, @recorders, now)
    invariant every satellite: Satellite {
      agrees_with(@journal, satellite, @recorders[Int(satellite)])
    }

    outcome = planned.outcome(night.passes, @recorders, now) else continue
    if outcome == :happens { @plan.give(planned.pass) }
    proof journal.one_more_entry(@journal, Entry { tick: now, event: :settled(planned, outcome) })
    @journal.push(Entry { tick: now, event: :settled(planned, outcome) })
  }

  @waiting.retain(planned => planned.outcome(night.passes, @recorders, now) is none)
}

fn target_of(pass: Pass, tick: Int) -> Target {
  Target {
    satellite: pass.satellite,
    aim: pass.aim_at(tick) else pass.track[0],
    is_up: pass.is_up(tick),
  }
}

fn Station.take_pictures(edit self, night: Night, tick: Int) {
  claim @has_controls_of(old self) and @has_pieces_of(old self)
  claim @has_holes_of(old self) and @has_asked_nothing_since(old self)
  claim @has_dated_entries_since(old self, tick)
  claim if (old self).has_kept_up_with(night) and tick == old @now() {
    @has_taken_from(night) and every at, picture in night.pictures {
      (at < @pictures_taken) == (picture.taken_at <= tick)
    }
  }

  while night.pictures.get(@pictures_taken) is some(picture) and picture.taken_at <= tick {
    invariant if (old self).has_kept_up_with(night) and tick == old @now() {
      @has_taken_from(night)
        and old @pictures_taken <= @pictures_taken
        and every at in 0..@pictures_taken { night.pictures[at].taken_at <= tick }
    }

    @take_picture(picture, tick)
  }
}

fn Station.take_picture(edit self, picture: Picture, tick: Int) {
  claim @has_controls_of(old self) and @has_pieces_of(old self)
  claim @has_holes_of(old self)
  claim @pictures_taken == old @pictures_taken + 1
  claim every satellite: Satellite {
    @recorder(satellite).taken == old @recorder(satellite).taken + of(satellite, [picture])
  }

  claim @journal == old @journal + [Entry { tick, event: :stored(picture) }]
    or @journal == old @journal + [Entry { tick, event: :lost(picture) }]

  has_room = @recorders[Int(picture.satellite)].store(picture)
  entry = Entry { tick, event: if has_room { :stored(picture) } else { :lost(picture) } }

  // Without this step, the proof needs a long search.
  proof journal.one_more_entry(@journal, entry)
  @journal.push(entry)
  @pictures_taken += 1
}

fn Station.listen(edit self, night: Night, pass: Pass, tick: Int) {
  claim @has_controls_of(old self) and @has_pictures_of(old self)
  claim @has_dated_entries_since(old self, tick)
  claim every satellite: Satellite {
    @dish.activity() == :serving(satellite)
      or @received_from(satellite) == old @received_from(satellite)
  }

  claim if @dish.activity() == :serving(pass.satellite) {
    @gain_since(old self, pass.satellite) <= audible_slots(night, pass, tick)
  }

  claim if @dish.activity() == :serving(pass.satellite)
      and (old @recorder(pass.satellite)).has_piece_due()
      and night.gets_through(pass, tick, 0) {
    @gain_since(old self, pass.satellite) > 0
  }

  claim @has_asked_rightly_since(old self)
  claim if @dish.activity() == :serving(pass.satellite)
      and (tick - @dish.current.from) * ticks.tick_seconds % 60 == 0 {
    @has_asked_fully_since(old self, pass.satellite)
  } else {
    @has_asked_nothing_since(old self)
  }

  // Each piece is heard just when the dish serves its satellite, and it is above its own noise.
  claim before Recorder.send(_, is_heard) {
    is_heard
      == (old @dish.activity() == :serving(pass.satellite)
        and night.gets_through(pass, tick, Recorder.send.calls.size))
  }

  // By the time that the satellite sends, it has marked the pieces that were just requested.
  claim before Recorder.send(sending, _) {
    if Recorder.send.calls.size == 0
        and old @dish.activity() == :serving(pass.satellite)
        and (tick - old @dish.current.from) * ticks.tick_seconds % 60 == 0 {
      sending.has_marked_the_holes_of(old @recorder(pass.satellite))
    }
  }

  is_served = @dish.activity() == :serving(pass.satellite)

  // Repeat requests go up when a contact begins, and once a minute after that.
  if is_served and (tick - @dish.current.from) % ticks.per_minute == 0 {
    @request_automatically(pass.satellite, tick)
  }

  for slot in 0..signal.pieces_per_tick {
    is_heard = is_served and night.gets_through(pass, tick, slot)
    @last_sent = @recorders[Int(pass.satellite)].send(is_heard) else break
    @clear_finished(pass.satellite, tick)
  }
}

fn Station.request_automatically(edit self, satellite: Satellite, tick: Int) {
  claim @has_controls_of(old self) and @has_pieces_of(old self) and @has_pictures_of(old self)
  claim if @dish.activity() == :serving(satellite) { @has_asked_rightly_since(old self) }
  claim @has_asked_fully_since(old self, satellite) and @has_dated_entries_since(old self, tick)
  claim @recorder(satellite).has_marked_the_holes_of(old @recorder(satellite))

  while @recorders[Int(satellite)].request_automatically() is some(request) {
    invariant @recorders[Int(satellite)].queue.size == old @recorder(satellite).queue.size
    invariant every at, file in old @recorder(satellite).queue {
      @recorders[Int(satellite)].queue[at] == file
        or (not @recorders[Int(satellite)].queue[at].pieces.needs_request()
          and @recorders[Int(satellite)].queue[at].is_after_requesting(file)
          and @has_asked_for(file, old self))
    }

    invariant every other: Satellite { agrees_with(@journal, other, @recorders[Int(other)]) }

    proof journal.one_more_entry(@journal, Entry { tick, event: :requested(request) })
    @journal.push(Entry { tick, event: :requested(request) })
  }
}

fn Station.clear_finished(edit self, satellite: Satellite, tick: Int) {
  claim @has_controls_of(old self) and @has_pieces_of(old self) and @has_pictures_of(old self)
  claim @has_asked_nothing_since(old self) and @has_dated_entries_since(old self, tick)

  picture = @recorders[Int(satellite)].clear_finished() else return
  prove picture.satellite == satellite
  proof journal.one_more_entry(@journal, Entry { tick, event: :cleared(picture) })
  @journal.push(Entry { tick, event: :cleared(picture) })
}
