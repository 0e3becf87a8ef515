// The gaps between the hanging letters and the spires. The origin is the kingdom's.
import ../rules/landing { Landing }
import ./frame { cell, left_of }

pub view Gaps(landing: Landing) {
  for column, hanger in landing.land.hangers key column {
    <g class="gap" data-column={column}>
      for row in 0..landing.gap(column) {
        <g class="slot" transform="translate({left_of(column)} {(hanger.size + row) * cell})">
          <rect class="socket" x="5" y="3" width={cell - 10} height={cell - 6} rx="5"/>
        </g>
      }
    </g>
  }
}
