// The button that gives a pass the dish, and says what that would gain or cost.
import widgets/floating { Placement }
import widgets/tooltips { HoverCard }
import ../rules/orbit { Pass }
import ../state/shift
import ./gain { Gain }

pub view GiveButton(pass: Pass) {
  // The order does nothing until then, so there is no need to forecast on every tick.
  live can_wait_until = shift.station.plan.give_can_wait_until(
    shift.tonight.passes, pass.id, shift.now, shift.endings_ahead,
  )
  live prospect = shift.what_if(:give(pass.id), @can_wait_until)
  live losses =
    "Pictures lost by dawn: {@prospect.lost} if you do, {shift.expected.lost} if you don't"

  // A tooltip would keep the figures that it opened with, while a card follows the clock.
  <HoverCard placement={Placement { align: :center }} popup_class="losses" delay={300ms}>
    view label() {
      <button class="small give" aria-description={@losses} on.click={shift.order(:give(pass.id))}>
        "Give to {pass.satellite.title} "
        <Gain stars={@prospect.gain}/>
      </button>
    }
    {@losses}
  </HoverCard>
}
