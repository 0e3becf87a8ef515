// A dialog with a title and a Close button.
import icons { Icon }
import widgets/dialog { Dialog }
import ./presses { absorb_echo }

pub view Sheet(title: Str, on.close, children: view()) {
  <Dialog class="parchment" aria-label={title} on.close={on.close()} on.click={absorb_echo(event)}>
    <header>
      <h2>{title}</h2>
      <button class="ghost icon" aria-label="Close" on.click={on.close()}>
        <Icon name={icons.x}/>
      </button>
    </header>
    <div>children()</div>
  </Dialog>
}
