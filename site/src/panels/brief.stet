// The name of the landscape, and its clue.
import ../game

pub view Brief() {
  theme = game.place.theme()

  <header class="brief">
    <h1>"Landing the Kingdom"</h1>
    <p class="caption">{game.place.caption()}</p>
    <h2>{theme.title}</h2>
    <p class="clue">"For a perfect landing, think of " <strong>{theme.subject}</strong> "."</p>
  </header>
}
