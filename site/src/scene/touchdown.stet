// What is seen when the kingdom comes down. The origin is the kingdom's.
import ../game
import ../rules/balance { Outcome, stars }
import ../rules/landing { Landing }
import ../rules/legs { is_sound }
import ./frame { cell, left_of, middle_of, scatter, y_of }
import ./gaps { Gaps }
import ./kingdom { Hanger, Kingdom }

// The kingdom ends up turned by `degrees` about the point `pivot_x` on its underside.
data Pose { pivot_x: Int, degrees: Int = 0, fall: Int = 0 }

fn pose(landing: Landing, outcome: Outcome) -> Pose {
  center = middle_of(landing.land.center)
  match outcome {
    :stands => Pose { pivot_x: center }
    :tips_left(pivot) => Pose { pivot_x: left_of(pivot), degrees: -17 }
    :tips_right(pivot) => Pose { pivot_x: left_of(pivot + 1), degrees: 17 }
    :teeters => Pose { pivot_x: center, degrees: 21 }
    :drops => Pose { pivot_x: center, degrees: -6, fall: least_clearance(landing) * cell + 10 }
  }
}

fn least_clearance(landing: Landing) -> Int {
  columns = landing.land.hangers.size
  List.filled_by(columns, column => landing.land.clearance(landing.spot, column)).min() else 0
}

// Sound legs stay upright on their spires, and the other letters go wherever the kingdom does.
pub view Landed(outcome: Outcome) {
  land = game.landing.land
  width = left_of(land.hangers.size)
  ending = pose(game.landing, outcome)

  if outcome == :stands {
    <Fireworks count={3 * stars(game.landing)} width={width}/>
  }
  <Gaps/>
  <g
    id="landed"
    class={if outcome == :stands { "settling" } else { "falling" }}
    class.teetering={outcome == :teeters}
    style.transform-origin="{ending.pivot_x}px 0"
    style.rotate="{ending.degrees}deg"
    style.translate="0 {ending.fall}px"
  >
    <Kingdom land={land}/>
    for column, letters in land.hangers if not is_sound(game.landing, column) key column {
      <Hanger letters={letters} column={column}/>
    }
  </g>
  for column, letters in land.hangers if is_sound(game.landing, column) key column {
    <Hanger letters={letters} column={column}/>
  }

  if outcome != :stands {
    <Dust width={width} y={-y_of(game.landing.spot.height - 3)}/>
  }
}

// A perfect landing is marked by a rainbow, which rises from the ground behind the kingdom.
pub view Rainbow(x: Int) {
  for band in 0..6 {
    radius = 400 - band * 11
    <path
      class="rainbow"
      d="M{x - radius} 0 a{radius} {radius} 0 0 1 {2 * radius} 0"
      pathLength="1"
      stroke="hsl({band * band * 6 + band * 26} 95% 66%)"
    />
  }
}

view Fireworks(count: Int, width: Int) {
  for index in 0..count {
    x = scatter(index + 4, 60) + (index * 5 % count) * (width + 240) / count - 120
    <g
      class="firework"
      transform="translate({x} {-95 - scatter(index, 75)})"
      style.color="hsl({index * 67 + 345} 95% 62%)"
    >
      <g class="burst" style.animation-delay="{600 + index * 290}ms">
        for spark in 0..14 {
          <path d="M0 -{22 + spark % 2 * 9} v-11" transform="rotate({spark * 26})"/>
        }
      </g>
    </g>
  }
}

view Dust(width: Int, y: Int) {
  for index in 0..=width / 22 {
    <circle
      class="dust"
      cx={index * 22}
      cy={y + scatter(index, 26)}
      r={15 + scatter(index + 7, 12)}
      style.animation-delay="{850 + scatter(index, 220)}ms"
    />
  }
}
