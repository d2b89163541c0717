// Each satellite's recorder: how full it is, when it will overflow, and its queue of files.
import icons { Icon }
import extra/sortable { Sortable }
import ../rules/fleet { Satellite }
import ../rules/forecast
import ../rules/recorder { Download }
import ../rules/ticks
import ../state/shift
import ./file_dialog
import ./piece_map { PieceMap, Stars }

pub view Recorders() {
  <div class="recorders">
    for satellite in Satellite.all { <RecorderCard satellite={satellite}/> }
  </div>
}

view RecorderCard(satellite: Satellite) {
  live used = shift.station.recorder(satellite).used()

  <section
    class="panel recorder of-{satellite.name}"
    class.served={shift.last_activity == :serving(satellite)}
    aria-label="{satellite.title}'s recorder"
  >
    <header>
      <h2 class="own">"{satellite.title} " <small>{satellite.job}</small></h2>
      <p class="used">"{@used} / {satellite.capacity} MB"</p>
    </header>
    <div class="gauge"><div style.width="{100 * @used / satellite.capacity}%"></div></div>
    if not shift.is_over { <Prediction satellite={satellite}/> }
    <Queue satellite={satellite}/>
  </section>
}

view Queue(satellite: Satellite) {
  live queue = shift.station.recorder(satellite).queue
  live first = @queue.first()?.picture.id
  live label = "{satellite.title}'s downloads"

  if @queue.is_empty() { <p class="nothing">"Nothing on board."</p> }
  if shift.is_over {
    <ul class="queue final" aria-label={@label}>
      for file in @queue key file.picture.id { <li><QueuedFile file={file} first={@first}/></li> }
    </ul>
  } else {
    <Sortable
      class="queue"
      items={@queue}
      id={file => file.picture.id}
      name={file => file.picture.title}
      label={@label}
      on.move={shift.order(:reorder(satellite, value.id, value.before))}
    >
      view row(file) { <QueuedFile file={file} first={@first}/> }
    </Sortable>
  }
}

view Prediction(satellite: Satellite) {
  live on_this_plan = forecast.next_overflow(shift.at_dawn, satellite, shift.now)
  live if_unheard = forecast.overflow_if_unheard(shift.station, shift.tonight, satellite)

  <p class="prediction">
    if @on_this_plan is some(picture) {
      <b class="danger">"Overflows at {ticks.clock(picture.taken_at)}"</b>
      <small>"No room for {picture.title} " <Stars picture={picture}/></small>
    } else {
      <b class="success">"No overflow ahead on this plan"</b>
      <small>
        if @if_unheard is some(tick) {
          "Without the dish, overflows at {ticks.clock(tick)}"
        } else {
          "It has room for the rest of the night"
        }
      </small>
    }
  </p>
}

view QueuedFile(file: Download, first: Int?) {
  picture = file.picture

  <div class="file">
    <button class="plain" aria-label="Open {picture.title}" on.click={file_dialog.open(picture.id)}>
      <PieceMap file={file}/>
    </button>
    <span class="words">
      <span class="title">{picture.title}</span>
      <small><Stars picture={picture}/> " {file.received()}/{file.size()}"</small>
    </span>
    <button
      class="ghost icon small"
      aria-label="Send {picture.title} first"
      data-tip="Send first"
      disabled={first == picture.id or shift.is_over}
      on.click={shift.order(:reorder(picture.satellite, picture.id, first))}
    >
      <Icon name={icons.arrow_up_to_line}/>
    </button>
  </div>
}
