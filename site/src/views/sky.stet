// The dish under the sky, with the satellites that are up.
import ../drawing/dish_model
import ../drawing/space { Bearing, Vector, direction, outline }
import ../rules/orbit { Pass }
import ../rules/plan { lead_ticks }
import ../state/playback
import ../state/shift
import ./scenery { Rain, Scenery }

pub view Sky() {
  live rain = shift.tonight.rain_at(shift.last_tick)
  live near =
    shift.tonight.passes.filter(pass => pass.rises - lead_ticks <= shift.last_tick < pass.sets())

  // The box has room for a label at the very top of the dome.
  <svg
    class="sky"
    viewBox="20 -22 600 372"
    role="img"
    aria-label="The dish, and the satellites above it"
  >
    <Scenery/>
    if @rain > 0 { <Rain percent={@rain}/> }
    for pass in @near {
      <g class="of-{pass.satellite.name}">
        <polyline
          class="track"
          points={outline(pass.track.map(aim => Bearing.of(aim).on_screen()))}
        />
        <Spacecraft pass={pass}/>
      </g>
    }
    <Antenna/>
  </svg>
}

view Spacecraft(pass: Pass) {
  aim = pass.aim_at(shift.last_tick) else return
  bearing = Bearing.between(pass.aim_at(shift.last_tick - 1) else aim, aim, playback.between_ticks)
  spot = bearing.on_screen()
  quality = shift.tonight.quality(pass, shift.last_tick)

  if shift.heard == pass.satellite {
    <g class="beam" opacity={0.2 + F64(quality) / 125.0}>
      <polyline class="glow" points={outline([spot, space.center])}/>
      <polyline
        class="packets"
        points={outline([spot, space.center])}
        stroke-dashoffset={-16.0 * playback.between_ticks}
      />
    </g>
  }
  <g class="spacecraft" transform="translate({spot.x.to_fixed(1)} {spot.y.to_fixed(1)})">
    <circle class="halo" r="17"/>
    <g transform="rotate(-24)">
      <path class="wings" d="M-17 -4h11v8h-11zM6 -4h11v8h-11zM-6 -0.6h12v1.2h-12z"/>
      <rect x="-3.5" y="-5" width="7" height="10" rx="1.5" fill="white"/>
    </g>
    <text x={(space.center.x - spot.x) / 10.0} y="-20">"{pass.satellite.title} {quality}%"</text>
  </g>
}

view Antenna() {
  live bearing =
    Bearing.between(shift.previous_aim, shift.station.dish.aim(), playback.between_ticks).as_drawn()
  live forward = direction(@bearing.azimuth, @bearing.elevation)
  live faces_away = @forward.depth() > -0.3

  <g class="antenna" class.jammed={shift.station.is_jammed}>
    if @faces_away { <Feed forward={@forward}/> } else { <Pedestal/> }
    for place, face in dish_model.faces(@bearing) key place {
      <polygon points={face.outline} fill="hsl(218 30% {face.lightness.round()}%)"/>
    }
    if @faces_away { <Pedestal/> } else { <Feed forward={@forward}/> }
  </g>
}

view Feed(forward: Vector) {
  spot = dish_model.feed(forward).on_screen()

  <circle class="lamp" cx={spot.x} cy={spot.y} r="3.2"/>
}

view Pedestal() {
  <ellipse cx="320" cy="333" rx="27" ry="6" fill="#42546f"/>
  <path d="M314 286h12l9 46q-15 5-30 0z" fill="#8fa1bd"/>
  <path d="M321 286h5l9 46q-6 2-12 2.5z" fill="#61738f"/>
  <circle cx="320" cy="286" r="8" fill="#b4c2d9"/>
  <circle class="lamp" cx="320" cy="286" r="3"/>
}
