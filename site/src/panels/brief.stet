// The name of the landscape, and its clue.
import ../game
import ./star_row { StarRow }

pub view Brief() {
  theme = game.place.theme()

  <title>"{theme.title} · Landing the Kingdom"</title>
  <header class="brief">
    <h1>"Landing the Kingdom"</h1>
    <p class="caption">
      {game.place.caption()}
      <StarRow earned={game.logbook.stars_at(game.place.code())}/>
    </p>
    <h2>{theme.title}</h2>
    <p class="clue">"For a perfect landing, think of " <strong>{theme.subject}</strong> "."</p>
  </header>
}
