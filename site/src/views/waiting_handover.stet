// What will become of a pass's waiting handover, and the button that cancels it.
import ../rules/handovers { Ending }
import ../rules/orbit { Pass }
import ../rules/ticks
import ../state/shift
import ./gain { Gain }

pub view WaitingHandover(pass: Pass, ending: Ending) {
  // Canceling comes to the same on any tick until then, so this isn't forecast on every tick.
  live prospect = shift.what_if(:cancel(pass.id), ending.last_chance())
  live time = ticks.to_the_second(ending.tick)

  <div class="waiting">
    <div>
      "Handover {ending.handover.cue.in_words(shift.tonight.passes).phrase} "
      match ending.outcome {
        :happens => <small>"Will happen at {@time}"</small>
        :lapses => <small class="lapsing">"Will lapse at {@time}"</small>
      }
    </div>
    <button class="small cancel" on.click={shift.order(:cancel(pass.id))}>
      "Cancel " <span class="sr-only">"the handover to {pass.satellite.title} "</span>
      <Gain stars={@prospect.gain}/>
    </button>
  </div>
}
