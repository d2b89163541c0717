// A pass's signal from rise to set, and when the dish turns to it and serves it.
import ../rules/forecast
import ../rules/handovers { Ending }
import ../rules/orbit { Group, Pass }
import ../rules/ticks
import ../state/shift

// The chart's units are ticks across, and percent of signal up.
pub view SignalChart(pass: Pass, group: Group, ending: Ending?) {
  live turns = shift.at_dawn.dish.stints().filter(
    stint => stint.activity == :turning(pass.satellite)
      and stint.until > group.from
      and stint.from < group.until
  )

  <svg
    viewBox="{group.from} -108 {group.until - group.from} 108"
    preserveAspectRatio="none"
    role="img"
    aria-label="{pass.satellite.title}'s signal, from {ticks.clock(pass.rises)} to {ticks.clock(pass.sets())}"
  >
    <polygon class="heard" points={under_signal(pass, pass.rises, pass.sets())}/>
    for stint in forecast.contacts(shift.at_dawn, pass) key stint.from {
      <polygon class="served" points={under_signal(pass, stint.from, stint.until)}/>
    }
    for stint in @turns key stint.from {
      <path class="turning" d="M{stint.from} -14H{stint.until}"/>
    }
    if ending is some(due) and due.outcome == :happens {
      <path class="handover" d="M{due.tick} 0V-108"/>
    }
    <path class="now" d="M{shift.now} 0V-108"/>
  </svg>
}

fn under_signal(pass: Pass, from: Int, until: Int) -> Text {
  var points = "{from},0"
  for tick in from..=until {
    points += " {tick},{-shift.tonight.quality(pass, min(tick, until - 1))}"
  }

  "{points} {until},0"
}

pub view ChartLegend() {
  <ul class="legend">
    <li><i class="key-signal"></i>"Signal"</li>
    <li><i class="key-served"></i>"Has the dish"</li>
    <li><i class="key-turning"></i>"Dish turning"</li>
    <li><i class="key-handover"></i>"Handover"</li>
  </ul>
}
