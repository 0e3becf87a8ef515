// The whole picture: the sky, the ground and the kingdom between them.
import ../rules/landing { Landing }
import ../rules/themes { Climate }
import ./backdrop { Backdrop }
import ./frame { left_of, middle_of, view_box, y_of }
import ./ground { Ground }
import ./kingdom { Kingdom }

pub view Scene(landing: Landing, climate: Climate) {
  (land, spot) = (landing.land, landing.spot)

  <svg
    id="scene"
    viewBox={view_box(land)}
    preserveAspectRatio="xMidYMax meet"
    role="img"
    aria-label="The kingdom, over plot {spot.offset + 1} at height {spot.height}"
  >
    <Backdrop climate={climate} width={left_of(land.ground.size)}/>
    <path class="plumb" d="M{middle_of(spot.offset + land.center)} {y_of(spot.height)} V0"/>
    <Ground plots={land.ground} climate={climate}/>
    <g id="kingdom" style.translate="{left_of(spot.offset)}px {y_of(spot.height)}px">
      <Kingdom land={land}/>
    </g>
  </svg>
}
