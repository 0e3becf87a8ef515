// The buttons that fly the kingdom.
import icons { Icon }
import ../game

pub view Helm() {
  <div class="helm" role="group" aria-label="Helm">
    <Nudge label="Slide left" right={-1}><Icon name={icons.arrow_left}/></Nudge>
    <Nudge label="Lower" up={-1}><Icon name={icons.arrow_down}/></Nudge>
    <Nudge label="Raise" up={1}><Icon name={icons.arrow_up}/></Nudge>
    <Nudge label="Slide right" right={1}><Icon name={icons.arrow_right}/></Nudge>
  </div>
}

view Nudge(label: Str, right: Int = 0, up: Int = 0, children: view()) {
  <button
    class="control"
    aria-label={label}
    data-tip={label}
    disabled={not game.can_nudge(right, up)}
    on.click={game.nudge(right, up)}
  >
    children()
  </button>
}
