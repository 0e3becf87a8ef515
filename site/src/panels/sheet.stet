// A dialog with a title and a Close button.
import icons { Icon }
import widgets/dialog { Dialog }
import ./presses { EchoCover, absorb_echo }

pub view Sheet(title: Str, on.close, children: view()) {
  var has_been_clicked = false

  <Dialog
    class="parchment"
    aria-label={title}
    on.close={on.close()}
    on.click={
      @has_been_clicked = true
      absorb_echo(event)
    }
  >
    <header>
      <h2>{title}</h2>
      <button class="ghost icon" aria-label="Close" on.click={on.close()}>
        <Icon name={icons.x}/>
      </button>
    </header>
    <div>children()</div>
    // The page's own cover can't be hit while a dialog is open, so the click that opened it needs
    // this.
    if not @has_been_clicked { <EchoCover/> }
  </Dialog>
}
