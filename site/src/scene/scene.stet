// The whole picture: the sky, the ground and the kingdom between them.
import ../game
import ../rules/balance { is_perfect }
import ./backdrop { Backdrop }
import ./flight { Flying }
import ./frame { left_of, view_box, y_of }
import ./gaps { Pillars }
import ./ground { Ground }
import ./touchdown { Landed, Rainbow }

pub view Scene() {
  (land, spot) = (game.landing.land, game.landing.spot)
  climate = game.place.theme().climate

  <svg
    id="scene"
    viewBox={view_box(land)}
    preserveAspectRatio="xMidYMax meet"
    role="img"
    aria-label="The kingdom, over plot {spot.offset + 1} at height {spot.height}"
  >
    <g class="scenery">
      <Backdrop climate={climate} width={left_of(land.ground.size)}/>
      if game.is_down and is_perfect(game.landing) {
        <Rainbow x={left_of(spot.offset) + left_of(land.hangers.size) / 2}/>
      }
      <g transform="translate({left_of(spot.offset)} {y_of(spot.height)})"><Pillars/></g>
      <Ground plots={land.ground} climate={climate}/>
    </g>
    <g
      id="flight"
      class.down={game.is_down}
      style.translate="{left_of(spot.offset)}px {y_of(spot.height)}px"
    >
      if game.verdict is some(outcome) { <Landed outcome={outcome}/> } else { <Flying/> }
    </g>
  </svg>
}
