// A close-up of the passes that compete for the dish, where the operator chooses among them.
import icons { Icon }
import ../rules/ticks
import ../state/browsing
import ./pass_row { PassRow }
import ./signal_chart { ChartLegend }

pub view Passes() {
  live group = browsing.groups[browsing.shown]

  <section class="panel passes" id="passes" aria-label="Passes" tabindex="-1">
    <header>
      <h2>"Passes " <small>"{ticks.clock(@group.from)}–{ticks.clock(@group.until)}"</small></h2>
      <Pager/>
    </header>
    for pass in @group.passes { <PassRow pass={pass} group={@group}/> }
    <ChartLegend/>
  </section>
}

view Pager() {
  <div class="pager">
    if browsing.shown != browsing.current {
      <button class="ghost small" on.click={browsing.follow_the_clock()}>"Now"</button>
    }
    <button
      class="ghost icon small"
      aria-label="Earlier passes"
      disabled={browsing.shown == 0}
      on.click={browsing.show(browsing.shown - 1)}
    >
      <Icon name={icons.chevron_left}/>
    </button>
    <button
      class="ghost icon small"
      aria-label="Later passes"
      disabled={browsing.shown == browsing.groups.size - 1}
      on.click={browsing.show(browsing.shown + 1)}
    >
      <Icon name={icons.chevron_right}/>
    </button>
  </div>
}
