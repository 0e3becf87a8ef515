// Lays out the page. The rules are in rules/, the picture in scene/ and the controls in panels/.
import widgets/toasts
import widgets/tooltips
import ./carry
import ./game
import ./keys
import ./panels/brief { Brief }
import ./panels/controls { Controls }
import ./panels/hold { CarriedTile }
import ./panels/ledger { Ledger }
import ./panels/menu { Menu }
import ./panels/presses { EchoCover }
import ./panels/switcher { Switcher }
import ./panels/verdict { ConvoyVerdict, Verdict }
import ./rules/fleet { Fleet }
import ./rules/logbook { Logbook }
import ./rules/play { Play }
import ./saving
import ./scene/scene { Scene }

// Whatever handler is added, only landing brings a kingdom down or records stars. A convoy's
// kingdoms are also put back down as the logbook has them.
claim never uses Play.land except [game.land]
claim never uses Fleet.land except [game.land, Logbook.resume]
claim never uses Logbook.record_landing except [game.land]
claim never uses Logbook.take_up except [saving.Unsaved.take_up_stored]

view Page() {
  <main
    id="game"
    class="game light {game.place.theme().climate.name}"
    class.convoy={game.is_convoy}
    tabindex="-1"
    autofocus
    on.keydown={keys.press(event)}
    on.pointermove={carry.follow(event)}
    on.pointerup={carry.release(event)}
    on.pointercancel={carry.cancel(event)}
  >
    <div class="stage"><Scene/></div>
    if game.is_convoy { <Switcher/> }
    <Brief/>
    <Menu/>
    <Ledger/>
    <Controls/>
    if game.is_convoy and game.fleet.all_stand() {
      <ConvoyVerdict/>
    } else if game.verdict is some(outcome) {
      <Verdict key={game.shown} outcome={outcome}/>
    }
    <CarriedTile/>
    <EchoCover/>
    <toasts.ToastList/>
    <tooltips.Tooltips/>
  </main>
}
