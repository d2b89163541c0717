// One pass in the close-up: how much of the dish it gets, and the orders that could change that.
import ../rules/aim { degree }
import ../rules/forecast
import ../rules/handovers
import ../rules/orbit { Group, Pass }
import ../rules/ticks
import ../state/choosing
import ../state/shift
import ./give_button { GiveButton }
import ./signal_chart { SignalChart }
import ./waiting_handover { WaitingHandover }

pub view PassRow(pass: Pass, group: Group) {
  live served = forecast.contacts(shift.at_dawn, pass).sum(stint => stint.until - stint.from)
  live is_contested =
    shift.station.plan.is_contested(shift.tonight.passes, pass.id, shift.now, shift.endings_ahead)
  live has_choices = not handovers.choices(shift.tonight.passes, pass.id, shift.now).is_empty()
  live ending = shift.endings_ahead.first_where(ending => ending.handover.pass == pass.id)

  <div class="pass of-{pass.satellite.name}">
    <p>
      <b class="own">{pass.satellite.title}</b>
      <small>
        "{pass.peak() / degree}° high, gets {if @served == 0 { "no time" } else { ticks.length(@served) }}"
      </small>
    </p>
    <div class="orders">
      if @is_contested {
        <GiveButton pass={pass}/>
      } else {
        <small class="standing">
          if shift.now >= pass.sets() { "Has set" } else { "Has priority" }
        </small>
      }
      if @has_choices {
        <button
          class="small"
          aria-label="Hand over to {pass.satellite.title}"
          aria-haspopup="dialog"
          on.click={choosing.open(pass.id)}
        >
          "Hand over"
        </button>
      }
    </div>
    <SignalChart pass={pass} group={group} ending={@ending}/>
    if @ending is some(ending) { <WaitingHandover pass={pass} ending={ending}/> }
  </div>
}
