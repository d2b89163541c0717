// The whole night at a glance. What lies to the right of the clock's line is the forecast.
import icons { Icon }
import ../rules/dish { Stint }
import ../rules/fleet { Satellite }
import ../rules/forecast
import ../rules/night { dawn }
import ../rules/ticks
import ../state/browsing
import ../state/shift

fn percent(tick: Int) -> F64 { (100.0 * F64(tick) / F64(dawn)).round_to(2) }

pub view Timeline() {
  <section class="panel timeline" aria-label="Tonight">
    <header>
      <h2>"How the recorders fill tonight"</h2>
      <ul class="legend">
        <li><i class="key-pass"></i>"Pass"</li>
        <li><i class="key-overflow"></i>"No room for a picture"</li>
      </ul>
      <p class="outlook">
        if shift.is_over {
          "In the end: "
        } else if shift.station.is_jammed {
          "If the dish stays jammed: "
        } else {
          "By 04:00 on this plan: "
        }
        <b class="success">"{shift.expected.home} home"</b>", "
        <b class.danger={shift.expected.lost > 0}>"{shift.expected.lost} lost to overflow"</b>
        ", {shift.expected.on_board} still on board"
      </p>
    </header>
    <div class="scroller">
      <div class="chart">
        <div class="lane thin"><span>"Rain"</span><RainLane/></div>
        <div class="lane thin"><span>"Dish"</span><DishLane/></div>
        for satellite in Satellite.all {
          <div class="lane of-{satellite.name}">
            <span class="own">{satellite.title}</span><RecorderLane satellite={satellite}/>
          </div>
        }
        <Overlay/>
      </div>
    </div>
  </section>
}

view RainLane() {
  live curve = List.filled_by(dawn / 24, step => "L{step * 24} {-shift.tonight.rain_at(step * 24)}")

  <svg viewBox="0 -100 {dawn} 100" preserveAspectRatio="none" aria-hidden="true">
    <path class="rainfall" d="M0 0{@curve.join("")}L{dawn} 0z"/>
  </svg>
}

view DishLane() {
  <svg viewBox="0 0 {dawn} 10" preserveAspectRatio="none" aria-hidden="true">
    for place, stint in shift.at_dawn.dish.stints() key place {
      match stint.activity {
        :serving(satellite) => <path class="contact of-{satellite.name}" d={bar(stint)}/>
        :turning(_) => <path class="turn" d={bar(stint)}/>
        :jammed => <path class="jam" d={bar(stint)}/>
        :idle | :waiting(_) => {}
      }
    }
  </svg>
}

fn bar(stint: Stint) -> Text { "M{stint.from} 5H{stint.until}" }

// The top of the lane is a full recorder.
view RecorderLane(satellite: Satellite) {
  live steps = forecast.levels(shift.at_dawn, satellite).map(level => "H{level.tick}V{-level.used}")

  <div class="plot">
    <svg
      viewBox="0 {-satellite.capacity} {dawn} {satellite.capacity}"
      preserveAspectRatio="none"
      aria-hidden="true"
    >
      for pass in shift.tonight.passes if pass.satellite == satellite {
        <rect
          class="overhead"
          x={pass.rises}
          y={-satellite.capacity}
          width={pass.track.size}
          height={satellite.capacity}
        />
      }
      <path class="level" d="M0 0{@steps.join("")}H{dawn}V0"/>
    </svg>
    for picture in shift.at_dawn.recorder(satellite).lost {
      words = "{ticks.clock(picture.taken_at)}: no room for {picture.title}"
      <span
        class="overflow"
        role="img"
        tabindex="0"
        aria-label={words}
        data-tip={words}
        style.left="{percent(picture.taken_at)}%"
      >
        <Icon name={icons.x}/>
      </span>
    }
  </div>
}

view Overlay() {
  <div class="overlay">
    for tick in 0..dawn by ticks.per_hour {
      <span class="hour" style.left="{percent(tick)}%">{ticks.clock(tick)}</span>
    }
    for place, group in browsing.groups {
      <button
        class="plain group"
        aria-label="Show the passes at {ticks.clock(group.from)}"
        aria-current={place == browsing.shown}
        style.left="{percent(group.from)}%"
        style.width="{percent(group.until - group.from)}%"
        on.click={show_passes(place)}
      ></button>
    }
    <span class="present" style.left="{percent(shift.now)}%"></span>
  </div>
}

fn show_passes(place: Int) {
  browsing.show(place)
  Window.focus("passes")
}
