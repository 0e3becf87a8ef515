// The buttons in the corner, and the dialogs that they open.
import icons { Icon }
import ../sound
import ./atlas { Atlas }
import ./help { Help }
import ./presses { absorb_echo }

type Opened = atlas | help

pub view Menu() {
  var opened: Opened? = none

  fn open(dialog: Opened, event: PointerEvent) {
    @opened = dialog
    absorb_echo(event)
  }

  // A click doesn't take the focus, so Enter and Space stay with the game, even after a dialog.
  <nav class="menu" aria-label="Game" on.mousedown.prevent={}>
    <button aria-label="Atlas" on.click={open(:atlas, event)}>
      <Icon name={icons.map}/>
      <span>"Atlas"</span>
    </button>
    <button aria-label="How to play" data-tip="How to play" on.click={open(:help, event)}>
      <Icon name={icons.circle_question_mark}/>
    </button>
    <button
      aria-label="Mute"
      data-tip="Mute"
      aria-pressed={sound.is_muted}
      on.click={sound.toggle()}
    >
      if sound.is_muted { <Icon name={icons.volume_x}/> } else { <Icon name={icons.volume_2}/> }
    </button>
  </nav>
  if @opened == :atlas { <Atlas on.close={@opened = none}/> }
  if @opened == :help { <Help on.close={@opened = none}/> }
}
