// One letter of a leg, drawn in the cell whose top left corner is at x and y.
import ./frame { cell }

pub type Material = brass | stone | ivory

pub view Tile(letter: u8, material: Material, x: Int, y: Int, ...g) {
  <g class="tile {material.name}" transform="translate({x} {y})" ...>
    <rect class="edge" x="3" y="0.5" width={cell - 6} height={cell - 1} rx="5"/>
    <rect class="face" x="4.5" y="2" width={cell - 9} height={cell - 7} rx="4"/>
    <text x={cell / 2} y="27">"{Char(letter)}"</text>
  </g>
}
