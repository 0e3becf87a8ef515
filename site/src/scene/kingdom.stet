// The flying kingdom. Its origin is the left end of its underside.
import ../rules/landscape { Landscape }
import ./block { Block }
import ./frame { cell, left_of, middle_of, scatter }

// The lawn that the buildings stand on is this far above the underside.
const lawn = -32

pub view Kingdom(land: Landscape) {
  width = left_of(land.hangers.size)

  // This fills the spaces between the towers, so that the kingdom is easy to take hold of.
  <rect fill="transparent" x="-30" y="-150" width={width + 60} height={150 + cell}/>
  <path class="crags" d={crags(land.hangers.size)}/>
  <Propeller x={-13}/>
  <Propeller x={width + 13}/>
  <g transform="translate(0 {lawn})"><Town columns={land.hangers.size} center={land.center}/></g>
  <path class="rock" d="M-18 {lawn} H{width + 18} l-7 19 l-10 13 H-1 l-10 -13 z"/>
  <path class="seam" d="M-6 -13 H{width + 6}"/>
  <rect class="lawn" x="-21" y={lawn - 4} width={width + 42} height="10" rx="5"/>
  <Crest x={middle_of(land.center)}/>
}

pub view Hanger(letters: Str, column: Int) {
  <g class="hanger">
    for row, letter in letters.bytes key row {
      <Block letter={letter} material={:brass} x={left_of(column)} y={row * cell}/>
    }
  </g>
}

fn crags(columns: Int) -> Text {
  var path = "M0 -2"
  for index in 0..columns * 2 {
    x = index * cell / 2
    path.add(" L{x + 9} {12 + scatter(index, 24)} L{x + cell / 2} {3 + scatter(index + 5, 8)}")
  }

  path + " V-2 z"
}

// The keep stands over the center, and the other towers get lower toward the edges.
view Town(columns: Int, center: Int) {
  for column in 1..columns {
    <Cottage x={left_of(column)} height={44 + scatter(column, 16)}/>
  }
  <path class="wall shaded" d="M14 0 v-30 H{left_of(columns) - 14} V0 z"/>
  <path class="merlons" d="M14 -32 H{left_of(columns) - 14}"/>
  for column in 0..columns if column != center {
    height = 68 - 10 * (column - center).abs() + scatter(column + 2, 12)
    <Tower x={middle_of(column)} half_width={11} height={height}/>
  }

  <g class="keep"><Tower x={middle_of(center)} half_width={19} height={82}/></g>
  <path class="gate" d="M{middle_of(center) - 9} 0 v-17 a9 9 0 0 1 18 0 v17 z"/>
}

view Cottage(x: Int, height: Int) {
  <rect class="wall distant" x={x - 12} y={-height} width="24" height={height}/>
  <path class="thatch" d="M{x - 15} {-height} l15 -15 l15 15 z"/>
}

view Tower(x: Int, half_width: Int, height: Int) {
  eaves = half_width + 4
  peak = -half_width * 2 - 6

  <g transform="translate({x} {-height})">
    <rect class="wall" x={-half_width} width={half_width * 2} height={height}/>
    <rect class="shadow" x={half_width / 3} width={half_width - half_width / 3} height={height}/>
    <path class="window" d="M-3.5 22 v-9 a3.5 3.5 0 0 1 7 0 v9 z"/>
    <path class="pole" d="M0 {peak} v-15"/>
    <g transform="translate(0 {peak - 15})"><path class="flag" d="M0 0 l15 4 l-15 4 z"/></g>
    <path class="roof" d="M{-eaves} 1 Q-4 {peak / 2} 0 {peak} Q4 {peak / 2} {eaves} 1 z"/>
    <path class="shadow" d="M4 1 L0 {peak} Q4 {peak / 2} {eaves} 1 z"/>
  </g>
}

view Propeller(x: Int) {
  <g transform="translate({x} {lawn - 34})">
    <path class="mast" d="M0 0 v34"/>
    <path class="blades" d="M0 0 q-12 -6 -24 0 q12 6 24 0 q12 -6 24 0 q-12 6 -24 0"/>
    <circle class="hub" r="3.5"/>
  </g>
}

// The crown that marks the center.
view Crest(x: Int) {
  <g class="crest" transform="translate({x} -16)">
    <path class="shield" d="M-14 -16 h28 v15 q0 11 -14 17 q-14 -6 -14 -17 z"/>
    <path class="crown" d="M-8 4 l-2 -13 l6 5 l4 -7 l4 7 l6 -5 l-2 13 z"/>
  </g>
}
