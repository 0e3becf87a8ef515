// The sky and the far hills, which play no part in the game.
import ../rules/themes { Climate }
import ./frame { horizon, scatter }

pub view Backdrop(climate: Climate, width: Int) {
  if climate == :night { <Stars/> }
  <g transform="translate({width + 70} -215)">
    <circle class="halo" r="95"/>
    <circle class="halo" r="64"/>
    <circle class="sun" r="38"/>
  </g>
  <path class="far" d={ridge(step: 85, low: 95, rise: 120)}/>
  for index in 0..14 { <Cloud index={index}/> }
  <path class="near" d={hills(step: 190, low: 35, rise: 85)}/>
}

view Stars() {
  for index in 0..140 {
    <circle
      class="star"
      cx={scatter(index, 1700) - 620}
      cy={-130 - scatter(index + 500, 520)}
      r={0.7 + F64(index % 3) * 0.45}
      style.animation-delay="{-(index % 7)}s"
    />
  }
}

view Cloud(index: Int) {
  x = index * 170 - 900
  y = -190 - scatter(index + 3, 270)
  size = 0.55 + F64(scatter(index, 70)) / 100.0

  <g transform="translate({x} {y}) scale({size})">
    <path
      class="cloud"
      style.animation-delay="{-index * 9}s"
      d="M0 0 a14 14 0 0 1 6 -27 a22 22 0 0 1 38 -13 a19 19 0 0 1 33 12 a14 14 0 0 1 7 28 z"
    />
  </g>
}

fn ridge(step: Int, low: Int, rise: Int) -> Text {
  var path = "M{-horizon} 10"
  for index in 0..=2 * horizon / step {
    peak = if index % 2 == 0 { rise / 2 } else { 0 }
    path.add(" L{index * step - horizon} {-low - peak - scatter(index, rise / 2)}")
  }

  path + " V10 z"
}

fn hills(step: Int, low: Int, rise: Int) -> Text {
  var path = "M{-horizon} 10"
  for index in 1..=2 * horizon / step {
    x = index * step - horizon
    y = -low - scatter(index + 11, rise)
    path.add(" S{x - step / 2} {y} {x} {y}")
  }

  path + " V10 z"
}
