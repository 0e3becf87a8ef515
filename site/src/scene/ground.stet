// The uneven ground, with its spires and its water, and the country on either side.
import ../rules/landscape { Plot }
import ../rules/themes { Climate }
import ./block { Block }
import ./frame { cell, horizon, left_of, scatter, y_of }

pub view Ground(plots: [Plot], climate: Climate) {
  width = left_of(plots.size)

  for index in 0..22 {
    distance = 34 + index * 46 + scatter(index, 30)
    <Tree climate={climate} x={-distance} index={index}/>
    <Tree climate={climate} x={width + distance} index={index + 40}/>
  }

  <path class="earth" d="{outline(plots)} V{horizon} H{-horizon} z"/>
  <path class="turf" d={outline(plots)}/>
  for index, plot in plots key index {
    <g class="plot" transform="translate({left_of(index)} {y_of(plot.level)})">
      if plot.spire.is_empty() { <Water/> } else { <Spire letters={plot.spire}/> }
      for row in 0..plot.level { <Pebbles y={row * cell} index={index * 4 + row}/> }
    </g>
  }
}

// The line of the surface, from one horizon to the other.
fn outline(plots: [Plot]) -> Text {
  var path = "M{-horizon} 4"
  for index, plot in plots { path.add(" H{left_of(index)} V{y_of(plot.level) + 4}") }
  path + " H{left_of(plots.size)} V4 H{horizon}"
}

view Spire(letters: Str) {
  top = y_of(letters.size)

  <path class="battlement" d="M3 {top + 6} v-10 h7 v4 h6.5 v-4 h7 v4 h6.5 v-4 h7 v10 z"/>
  for row, letter in letters.bytes key row {
    <Block letter={letter} material={:stone} x={0} y={top + row * cell}/>
  }
}

view Water() {
  <path class="water" d="M0 -1 h40 v10 q0 13 -13 13 h-14 q-13 0 -13 -13 z"/>
  <path class="ripple" d="M7 7 q3 -3 6 0 t6 0 M20 14 q3 -3 6 0 t6 0"/>
}

view Pebbles(y: Int, index: Int) {
  <ellipse class="pebble" cx={12 + scatter(index, 8)} cy={y + 20} rx="5" ry="3"/>
  <ellipse class="pebble" cx={20 + scatter(index + 9, 9)} cy={y + 33} rx="3.5" ry="2.2"/>
}

view Tree(climate: Climate, x: Int, index: Int) {
  <g transform="translate({x} 2) scale({0.7 + F64(scatter(index, 60)) / 100.0})">
    match climate {
      :meadow | :night => {
        <path class="trunk" d="M0 0 v-26"/>
        <path
          class="leaves"
          d="M-9 -18 a12 12 0 0 1 -6 -22 a15 15 0 0 1 30 0 a12 12 0 0 1 -6 22 z"
        />
      }
      :forest | :snow => {
        <path class="trunk" d="M0 0 v-14"/>
        <path
          class="leaves"
          d="M-18 -10 l10 -17 h-5 l8 -15 h-4 l9 -20 l9 20 h-4 l8 15 h-5 l10 17 z"
        />
      }
      :shore => {
        <path class="trunk" d="M0 0 q-2 -26 6 -46"/>
        <path class="leaves" d="M6 -46 q-18 -4 -26 12 q0 -22 22 -16 q-8 -10 -18 -9 q16 -9 23 7 z"/>
        <path class="leaves" d="M5 -50 q9 -16 25 -7 q-12 0 -18 8 q20 -2 19 17 q-8 -15 -25 -14 z"/>
      }
      :desert => if index % 3 != 1 {
        <path class="cactus" d="M0 0 v-40 M0 -14 q-12 0 -12 -14 M0 -20 q11 0 11 -13"/>
      }
    }
  </g>
}
