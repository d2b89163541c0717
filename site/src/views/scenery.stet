// The backdrop of the sky view, and its weather.
import random
import ../drawing/space { Bearing, Point, outline }

const stars = scatter(1, 260)
const drops = scatter(2, 220)

// The scenery runs well past the view's box, so that it fills a panel of any shape.
fn scatter(seed: Int, count: Size) -> List<Point> {
  var rng = random.new(seed)
  List.filled_by(count, _ => Point {
    x: F64(rng.between(-200, 840)),
    y: F64(rng.between(-140, 260)),
  })
}

fn strokes(starts: [Point], step: Str) -> Text {
  starts.map(start => "M{start.x} {start.y}l{step}").join("")
}

fn ring(elevation: F64) -> Text {
  outline(List.filled_by(72, step => Bearing { azimuth: 5.0 * F64(step), elevation }.on_screen()))
}

pub view Scenery() {
  <defs>
    <linearGradient id="night-sky" gradientUnits="userSpaceOnUse" x1="0" y1="0" x2="0" y2="260">
      <stop offset="0" stop-color="#070c20"/>
      <stop offset="0.6" stop-color="#122250"/>
      <stop offset="1" stop-color="#2b5a78"/>
    </linearGradient>
    <radialGradient id="floodlight">
      <stop offset="0" stop-color="#34506b"/>
      <stop offset="1" stop-color="#34506b" stop-opacity="0"/>
    </radialGradient>
  </defs>
  <rect x="-600" y="-400" width="1840" height="700" fill="url(#night-sky)"/>
  <path class="stars faint" d={strokes(stars[50..], "0 0.1")}/>
  <path class="stars" d={strokes(stars[..50], "0 0.1")}/>
  <path
    fill="#172c47"
    d="M-600 230l520-6 70-22 50 14 55-26 48 24 40-8 70 20 110 2 60-16 42 8 58-30 46 22 44-10 70 24 560 4v300h-1843z"
  />
  <path fill="#0c1728" d="M-600 250l560-12q180-14 360-11t360 11l560 12v400h-1840z"/>
  <ellipse cx="320" cy="322" rx="190" ry="44" fill="url(#floodlight)"/>
  <path fill="#22334d" d="M392 326v-15l20-8 26 8v15z"/>
  <path fill="#ffd583" d="M398 314h8v6h-8zM411 314h8v6h-8z"/>
  for elevation in [0, 30, 60] { <polygon class="dome" points={ring(F64(elevation))}/> }
  for quarter, letter in ["N", "E", "S", "W"] key quarter {
    spot = Bearing { azimuth: 90.0 * F64(quarter), elevation: 0.0 }.on_screen()
    <text class="compass" x={spot.x + F64([0, 12, 0, -12][quarter])} y={spot.y - 3.0}>
      {letter}
    </text>
  }
}

pub view Rain(percent: Int) {
  <defs>
    <radialGradient id="cloud">
      <stop offset="0.3" stop-color="#5b6b86" stop-opacity="0.75"/>
      <stop offset="1" stop-color="#5b6b86" stop-opacity="0"/>
    </radialGradient>
  </defs>
  <g class="rain" opacity={min(F64(percent) / 70.0, 1.0)}>
    for cloud in 0..9 {
      <ellipse
        cx={cloud * 110 - 120}
        cy={40 + cloud * 37 % 60}
        rx="150"
        ry="62"
        fill="url(#cloud)"
      />
    }
    <g class="drops">
      for sheet in -1..=1 {
        <path transform="translate({-80 * sheet} {400 * sheet})" d={strokes(drops, "-2.4 12")}/>
      }
    </g>
  </g>
}
