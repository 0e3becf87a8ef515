// A button for each of a convoy's kingdoms, which shows it and says how it's doing.
import ../game
import ../keys
import ../rules/balance { stars }
import ./star_row { StarRow }

pub view Switcher() {
  // A click doesn't take the focus, so Enter stays with the game or with the verdict's button.
  <div class="switcher" role="group" aria-label="Kingdoms" on.mousedown.prevent={}>
    for kingdom in 0..game.fleet.size() { <KingdomButton kingdom={kingdom}/> }
  </div>
}

view KingdomButton(kingdom: Int) {
  <button
    class="plain"
    aria-current={kingdom == game.shown}
    aria-keyshortcuts="{kingdom + 1}"
    on.click={
      game.show(kingdom)
      if event.click_count > 0 and not game.is_down { keys.take_focus() }
    }
  >
    <strong>"{kingdom + 1} {game.name_of(kingdom)}"</strong>
    <small>
      if game.fleet.stands(kingdom) {
        "stands "
        <StarRow earned={stars(game.fleet.landings[kingdom])}/>
      } else if game.fleet.has_fallen(kingdom) {
        "fallen"
      } else {
        "flying"
      }
    </small>
  </button>
}
