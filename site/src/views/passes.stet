// A close-up of the passes that compete for the dish, where the operator chooses among them.
import icons { Icon }
import widgets/floating { Placement }
import widgets/tooltips { HoverCard }
import ../rules/aim { degree }
import ../rules/forecast
import ../rules/handovers { Ending }
import ../rules/orbit { Group, Pass }
import ../rules/ticks
import ../state/browsing
import ../state/choosing
import ../state/shift
import ./gain { Gain }

pub view Passes() {
  live group = browsing.groups[browsing.shown]

  <section class="panel passes" id="passes" aria-label="Passes" tabindex="-1">
    <header>
      <h2>"Passes " <small>"{ticks.clock(@group.from)}–{ticks.clock(@group.until)}"</small></h2>
      <Pager/>
    </header>
    for pass in @group.passes { <PassRow pass={pass} group={@group}/> }
    <ul class="legend">
      <li><i class="key-signal"></i>"Signal"</li>
      <li><i class="key-served"></i>"Has the dish"</li>
      <li><i class="key-turning"></i>"Dish turning"</li>
      <li><i class="key-handover"></i>"Handover"</li>
    </ul>
  </section>
}

view Pager() {
  <div class="pager">
    if browsing.shown != browsing.current {
      <button class="ghost small" on.click={browsing.follow_the_clock()}>"Now"</button>
    }
    <button
      class="ghost icon small"
      aria-label="Earlier passes"
      disabled={browsing.shown == 0}
      on.click={browsing.show(browsing.shown - 1)}
    >
      <Icon name={icons.chevron_left}/>
    </button>
    <button
      class="ghost icon small"
      aria-label="Later passes"
      disabled={browsing.shown == browsing.groups.size - 1}
      on.click={browsing.show(browsing.shown + 1)}
    >
      <Icon name={icons.chevron_right}/>
    </button>
  </div>
}

view PassRow(pass: Pass, group: Group) {
  live served = forecast.contacts(shift.at_dawn, pass).sum(stint => stint.until - stint.from)
  live is_contested =
    shift.station.plan.is_contested(shift.tonight.passes, pass.id, shift.now, shift.endings_ahead)
  live has_choices = not handovers.choices(shift.tonight.passes, pass.id, shift.now).is_empty()
  live ending = shift.endings_ahead.first_where(ending => ending.handover.pass == pass.id)

  <div class="pass of-{pass.satellite.name}">
    <p>
      <b class="own">{pass.satellite.title}</b>
      <small>
        "{pass.peak() / degree}° high, gets {if @served == 0 { "no time" } else { ticks.length(@served) }}"
      </small>
    </p>
    <div class="orders">
      if @is_contested {
        <GiveButton pass={pass}/>
      } else {
        <small class="standing">
          if shift.now >= pass.sets() { "Has set" } else { "Has priority" }
        </small>
      }
      if @has_choices {
        <button
          class="small"
          aria-label="Hand over to {pass.satellite.title}"
          aria-haspopup="dialog"
          on.click={choosing.open(pass.id)}
        >
          "Hand over"
        </button>
      }
    </div>
    <SignalChart pass={pass} group={group} ending={@ending}/>
    if @ending is some(ending) { <WaitingHandover pass={pass} ending={ending}/> }
  </div>
}

view WaitingHandover(pass: Pass, ending: Ending) {
  // Canceling comes to the same on any tick until then, so this isn't forecast on every tick.
  live prospect = shift.what_if(:cancel(pass.id), ending.last_chance())
  live time = ticks.to_the_second(ending.tick)

  <div class="waiting">
    <div>
      "Handover {ending.handover.cue.in_words(shift.tonight.passes).phrase} "
      match ending.outcome {
        :happens => <small>"Will happen at {@time}"</small>
        :lapses => <small class="lapsing">"Will lapse at {@time}"</small>
      }
    </div>
    <button class="small cancel" on.click={shift.order(:cancel(pass.id))}>
      "Cancel " <span class="sr-only">"the handover to {pass.satellite.title} "</span>
      <Gain stars={@prospect.gain}/>
    </button>
  </div>
}

view GiveButton(pass: Pass) {
  // The order does nothing until then, so there is no need to forecast on every tick.
  live can_wait_until = shift.station.plan.give_can_wait_until(
    shift.tonight.passes, pass.id, shift.now, shift.endings_ahead,
  )
  live prospect = shift.what_if(:give(pass.id), @can_wait_until)
  live losses =
    "Pictures lost by dawn: {@prospect.lost} if you do, {shift.expected.lost} if you don't"

  // A tooltip would keep the figures that it opened with, while a card follows the clock.
  <HoverCard placement={Placement { align: :center }} popup_class="losses" delay={300ms}>
    view label() {
      <button class="small give" aria-description={@losses} on.click={shift.order(:give(pass.id))}>
        "Give to {pass.satellite.title} "
        <Gain stars={@prospect.gain}/>
      </button>
    }
    {@losses}
  </HoverCard>
}

// The chart's units are ticks across, and percent of signal up.
view SignalChart(pass: Pass, group: Group, ending: Ending?) {
  live turns = shift.at_dawn.dish.stints().filter(
    stint => stint.activity == :turning(pass.satellite)
      and stint.until > group.from
      and stint.from < group.until
  )

  <svg
    viewBox="{group.from} -108 {group.until - group.from} 108"
    preserveAspectRatio="none"
    role="img"
    aria-label="{pass.satellite.title}'s signal, from {ticks.clock(pass.rises)} to {ticks.clock(pass.sets())}"
  >
    <polygon class="heard" points={under_signal(pass, pass.rises, pass.sets())}/>
    for stint in forecast.contacts(shift.at_dawn, pass) key stint.from {
      <polygon class="served" points={under_signal(pass, stint.from, stint.until)}/>
    }
    for stint in @turns key stint.from {
      <path class="turning" d="M{stint.from} -14H{stint.until}"/>
    }
    if ending is some(due) and due.outcome == :happens {
      <path class="handover" d="M{due.tick} 0V-108"/>
    }
    <path class="now" d="M{shift.now} 0V-108"/>
  </svg>
}

fn under_signal(pass: Pass, from: Int, until: Int) -> Text {
  var points = "{from},0"
  for tick in from..=until {
    points += " {tick},{-shift.tonight.quality(pass, min(tick, until - 1))}"
  }

  "{points} {until},0"
}
