// The clock, its controls and the score.
import icons { Icon }
import ./gain { figure }
import ./nights { NightMenu }
import ../rules/ticks
import ../state/commands
import ../state/playback
import ../state/shift

pub view TopBar() {
  <header class="top-bar">
    <hgroup>
      <h1><Icon name={icons.satellite_dish}/>"Satellite Pass Console"</h1>
      <p>"One dish, five satellites. Get the pictures home before the recorders fill."</p>
    </hgroup>
    <div class="controls time">
      <p class="clock" role="timer" aria-label="Station time">
        {ticks.clock(shift.now)}<small>":{ticks.seconds(shift.now)}"</small>
      </p>
      <Transport/>
    </div>
    <Scores/>
    <div class="controls">
      <NightMenu/><button on.click={commands.show_help(true)}>"How it works"</button>
    </div>
    if shift.is_unsaved {
      <p class="alert warning unsaved" role="alert">
        "This shift isn't being saved, so leaving the page may lose it."
      </p>
    }
  </header>
}

view Transport() {
  live label = if playback.is_running { "Pause" } else { "Play" }

  <button
    class="primary icon"
    aria-label={@label}
    data-tip={@label}
    disabled={shift.is_over}
    on.click={playback.toggle()}
  >
    <Icon name={if playback.is_running { icons.pause } else { icons.play }}/>
  </button>
  <button
    class="icon"
    aria-label="Skip to the next pass"
    data-tip="Skip to the next pass"
    disabled={shift.is_over}
    on.click={playback.skip_to_next_pass()}
  >
    <Icon name={icons.skip_forward}/>
  </button>
  <div class="segmented" role="group" aria-label="Speed">
    for speed in playback.speeds {
      <button aria-pressed={speed == playback.speed} on.click={playback.set_speed(speed)}>
        "{speed}×"
      </button>
    }
  </div>
}

view Scores() {
  live lead = shift.expected.score - shift.on_autopilot.score

  <dl class="scores">
    <div
      tabindex="0"
      data-tip="The stars of the pictures that are home, less those of the ones that were lost"
    >
      <dt>"Score"</dt><dd>"{figure(shift.so_far.score)}★"</dd>
    </div>
    <div tabindex="0" data-tip="Your score at 04:00, if you change nothing more">
      <dt>"Forecast"</dt>
      <dd class.success={@lead > 0} class.danger={@lead < 0}>"{figure(shift.expected.score)}★"</dd>
    </div>
    <div tabindex="0" data-tip="What the station would score tonight on autopilot">
      <dt>"To beat"</dt><dd>"{figure(shift.on_autopilot.score)}★"</dd>
    </div>
  </dl>
}
