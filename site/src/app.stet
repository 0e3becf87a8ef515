// Lays out the page. The rules are in rules/, the picture in scene/ and the controls in panels/.
import icons { Icon }
import widgets/tooltips
import ./game
import ./keys
import ./panels/brief { Brief }
import ./panels/helm { Helm }
import ./scene/scene { Scene }

view Page() {
  <main
    id="game"
    class="game light {game.place.theme().climate.name}"
    tabindex="-1"
    on.keydown={keys.press(event)}
  >
    <div class="stage"><Scene/></div>
    <Brief/>
    <div class="console">
      <Helm/>
      <div class="actions">
        <button
          class="control"
          aria-label="Undo"
          data-tip="Undo"
          disabled={not game.can_undo}
          on.click={game.undo_step()}
        >
          <Icon name={icons.undo_2}/>
        </button>
      </div>
    </div>
    <tooltips.Tooltips/>
  </main>
}
