// One file in detail: its pieces, and the latest request for those that are missing.
import ../rules/contact { obstacle_to_request }
import ../rules/pieces { Piece, describe_runs }
import ../rules/recorder { Download }
import ../rules/ticks
import ../state/shift
import ./piece_map { PieceMap, Stars }
import ./runs { Runs }

const ticks_to_admire = 8

// Repeats make the link hop between files. The panel is calmer than that: it stays with the file at
// the head of the queue, and lingers on one that has just been finished.
fn featured() -> Download? {
  for entry in reverse shift.station.journal {
    if entry.tick < shift.now - ticks_to_admire { break }
    if entry.event is :cleared(picture) { return shift.file(picture.id) }
  }

  latest = try shift.file(try shift.station.last_sent)
  shift.station.recorder(latest.picture.satellite).queue.first() else latest
}

pub view Downlink() {
  live file = featured()

  <section class="panel downlink" aria-label="Downlink">
    if @file is some(file) {
      <FileDetail file={file}>
        view title() { <h2><FileName file={file}/></h2> }
      </FileDetail>
    } else {
      <p class="empty">"Nothing has been sent yet."</p>
    }
  </section>
}

pub view FileName(file: Download) {
  "{file.picture.title} " <Stars picture={file.picture}/>
}

pub view FileDetail(file: Download, title: view()) {
  <header class="of-{file.picture.satellite.name}">
    title()
    <p>
      if file.pieces.is_complete() { "Home from " } else { "On board " } <b class="own">
        {file.picture.satellite.title}
      </b>
    </p>
  </header>
  <PieceMap file={file} is_large/>
  <ul class="legend">
    for state in [Piece.received, :missing, :requested, :unsent] {
      <li><i class="key-{state.name}"></i>"{file.pieces.count(state)} {state.name}"</li>
    }
  </ul>

  // This takes the focus when the button goes.
  <div class="requests" tabindex="-1">
    <Uplink file={file}/>
    if file.pieces.count(:missing) > 0 and not shift.is_over { <RequestButton file={file}/> }
  </div>
}

view Uplink(file: Download) {
  <p class="uplink">
    if file.pieces.is_complete() {
      <span class="success">"Every piece is on the ground. Cleared for deletion."</span>
    } else if shift.station.latest_request(file.picture.id) is some((tick, runs)) {
      "Repeat request at {ticks.clock(tick)}: " <b><Runs text={describe_runs(runs)}/></b>
    } else if file.pieces.count(:unsent) == 0 {
      "These pieces haven't been requested yet."
    } else {
      "Missing pieces are requested once the whole file has been sent."
    }
  </p>
}

view RequestButton(file: Download) {
  live obstacle = obstacle_to_request(file.picture, shift.tonight, shift.station)

  <div class="request">
    <button
      class="small"
      disabled={@obstacle is not none}
      on.click={shift.order(:request(file.picture.id))}
    >
      "Request now"
    </button>
    match @obstacle {
      some(:not_heard) => <small>"The dish isn't serving {file.picture.satellite.title}."</small>
      some(:not_ready) => <small>"Other pieces have to be sent first."</small>
      none => {}
    }
  </div>
}
