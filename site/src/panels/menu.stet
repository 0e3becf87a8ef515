// The buttons in the corner, and the dialogs that they open.
import icons { Icon }
import ./atlas { Atlas }

pub view Menu() {
  var shows_atlas = false

  <nav class="menu" aria-label="Game">
    <button on.click={@shows_atlas = true}><Icon name={icons.map}/>"Atlas"</button>
  </nav>
  if @shows_atlas { <Atlas on.close={@shows_atlas = false}/> }
}
