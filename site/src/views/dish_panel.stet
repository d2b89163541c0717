// What the dish is doing, and its instruments.
import icons { Icon }
import ../rules/aim { degree }
import ../rules/signal
import ../rules/watch { can_hear, sending_to_nobody }
import ../state/shift
import ./sky { Sky }

live status: Text = match shift.activity {
  _ if shift.is_over => "The shift is over"
  _ if sending_to_nobody(shift.tonight, shift.station) is some(satellite) =>
    "Jammed, and {satellite.title} is sending to nobody"
  _ if shift.station.is_jammed => "Jammed"
  :jammed => "Freed"
  :idle => "Empty sky, so the clock hurries"
  :turning(satellite) => "Turning to {satellite.title}"
  :waiting(satellite) => "Waiting for {satellite.title} to rise"
  :serving(satellite) if shift.station.recorder(satellite).queue.is_empty() =>
    "{satellite.title} has nothing left to send"
  :serving(satellite) if not can_hear(satellite, shift.tonight, shift.station) =>
    "{satellite.title} has set"
  :serving(satellite) => "Locked on {satellite.title}"
}

pub view DishPanel() {
  live is_jammed = shift.station.is_jammed

  <section class="panel dish-panel" aria-label="Dish">
    <div class="scene">
      <header>
        <h2 class.danger={@is_jammed}>{@status}</h2>
        <button
          class="small"
          class.danger={@is_jammed}
          disabled={shift.is_over}
          on.click={shift.toggle_jam()}
        >
          <Icon name={icons.wrench}/>
          if @is_jammed { "Free the dish" } else { "Jam the dish" }
        </button>
      </header>
      <div class="view"><Sky/></div>
    </div>
    <Instruments/>
  </section>
}

view Instruments() {
  live pointing = shift.station.dish.aim()
  live sender = shift.station.sender.map(id => shift.tonight.passes[id])
  live quality = if @sender is some(pass)
      and can_hear(pass.satellite, shift.tonight, shift.station) {
    shift.tonight.quality(pass, shift.last_tick)
  } else {
    0
  }

  <dl class="instruments">
    <div><dt>"Azimuth"</dt><dd>"{@pointing.azimuth / degree}°"</dd></div>
    <div><dt>"Elevation"</dt><dd>"{@pointing.elevation / degree}°"</dd></div>
    <div>
      <dt>"Weather"</dt><dd>{signal.describe_rain(shift.tonight.rain_at(shift.last_tick))}</dd>
    </div>
    <div tabindex="0" data-tip="The chance that each piece gets through">
      <dt>"Signal"</dt>
      <dd class="signal" class.weak={@quality < 65}>
        <span class="bars"><span style.width="{@quality}%"></span></span>"{@quality}%"
      </dd>
    </div>
  </dl>
}
