// The moments at which the dish could be handed to a pass, and what each would gain or cost.
import widgets/dialog { Dialog }
import ../rules/handovers { Handover }
import ../rules/orbit { Pass }
import ../state/choosing
import ../state/shift
import ./dialog_title { DialogTitle }
import ./gain { Gain }

pub view HandoverList(pass: Pass) {
  live title = "Hand over to {pass.satellite.title}"
  live choices = handovers.choices(shift.tonight.passes, pass.id, shift.now)
  live gains = @choices.map(choice => shift.what_if(:hand_over(choice), shift.now).gain)
  live best = handovers.best(@gains)

  <Dialog aria-label={@title} on.close={choosing.close()}>
    <DialogTitle>{@title}</DialogTitle>
    <ul class="choices">
      for place, choice in @choices key place {
        <li>
          <button on.click={choose(choice)}>
            <span class="cue">{choice.cue.in_words(shift.tonight.passes).label}</span>
            if shift.station.waiting.has(choice) { " " <span class="badge">"Planned"</span> }
            if place == @best { " " <span class="badge success">"Best"</span> }
            " " <Gain stars={@gains[place]}/>
          </button>
        </li>
      }
    </ul>
    <footer><button on.click={choosing.close()}>"Close"</button></footer>
  </Dialog>
}

fn choose(choice: Handover) {
  shift.order(:hand_over(choice))
  choosing.close()
}
