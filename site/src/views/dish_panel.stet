// What the dish is doing, and its instruments.
import icons { Icon }
import ../rules/aim { degree }
import ../rules/contact { sending_to_nobody }
import ../rules/fleet { Satellite }
import ../rules/signal
import ../state/shift
import ./sky { Sky }

// The dish's last activity is a tick old, so whatever has happened since then comes first. Dawn
// outranks a jam, because nothing is sent after it.
live status: Text = if shift.is_over {
  "The shift is over"
} else if shift.station.is_jammed {
  describe_jam()
} else {
  describe_free_dish()
}

fn describe_jam() -> Text {
  satellite = sending_to_nobody(shift.tonight, shift.station) else return "Jammed"
  "Jammed, and {satellite.title} is sending to nobody"
}

fn describe_free_dish() -> Text {
  match shift.last_activity {
    :jammed => "Freed"
    :idle => "Empty sky, so the clock hurries"
    :turning(satellite) => "Turning to {satellite.title}"
    :waiting(satellite) => "Waiting for {satellite.title} to rise"
    :serving(satellite) => describe_contact(satellite)
  }
}

fn describe_contact(satellite: Satellite) -> Text {
  // This comes first, since it is still true once the satellite has set.
  if shift.station.recorder(satellite).queue.is_empty() {
    return "{satellite.title} has nothing left to send"
  }

  if shift.heard == satellite { "Locked on {satellite.title}" } else { "{satellite.title} has set" }
}

pub view DishPanel() {
  live is_jammed = shift.station.is_jammed

  <section class="panel dish-panel" aria-label="Dish">
    <div class="scene">
      <header>
        <h2 class.danger={@is_jammed}>{@status}</h2>
        <button
          class="small"
          class.danger={@is_jammed}
          disabled={shift.is_over}
          on.click={shift.toggle_jam()}
        >
          <Icon name={icons.wrench}/>
          if @is_jammed { "Free the dish" } else { "Jam the dish" }
        </button>
      </header>
      <div class="view"><Sky/></div>
    </div>
    <Instruments/>
  </section>
}

view Instruments() {
  live pointing = shift.station.dish.aim()
  live sender = shift.station.sender.map(id => shift.tonight.passes[id])
  live quality = if @sender is some(pass) and shift.heard == pass.satellite {
    shift.tonight.quality(pass, shift.last_tick)
  } else {
    0
  }

  <dl class="instruments">
    <div><dt>"Azimuth"</dt><dd>"{@pointing.azimuth / degree}°"</dd></div>
    <div><dt>"Elevation"</dt><dd>"{@pointing.elevation / degree}°"</dd></div>
    <div>
      <dt>"Weather"</dt><dd>{signal.describe_rain(shift.tonight.rain_at(shift.last_tick))}</dd>
    </div>
    <div tabindex="0" data-tip="The chance that each piece gets through">
      <dt>"Signal"</dt>
      <dd class="signal" class.weak={@quality < 65}>
        <span class="bars"><span style.width="{@quality}%"></span></span>"{@quality}%"
      </dd>
    </div>
  </dl>
}
