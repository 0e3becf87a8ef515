// One letter of the picture, which may hang, stand in a spire or be a tile in a gap. The top left
// corner of its square is at x and y.
import ./frame { cell }

pub type Material = brass | stone | ivory

pub view Block(letter: u8, material: Material, x: Int, y: Int, ...g) {
  <g class="block {material.name}" transform="translate({x} {y})" ...>
    <rect class="edge" x="3" y="0.5" width={cell - 6} height={cell - 1} rx="5"/>
    <rect class="face" x="4.5" y="2" width={cell - 9} height={cell - 7} rx="4"/>
    <text x={cell / 2} y="27">"{Char(letter)}"</text>
  </g>
}
