// The name of the landscape and its clue, with the rules in short for a newcomer.
import ../game
import ./star_row { BestTotal, StarRow }

pub view Brief() {
  (place, theme) = (game.place, game.place.theme())

  <title>"{theme.title} · Landing the Kingdom"</title>
  <header class="brief">
    <h1>"Landing the Kingdom"</h1>
    <p class="caption">
      {game.destination.caption()}
      match game.destination {
        :lone(_) => <StarRow earned={game.logbook.stars_at(place.code())}/>
        :convoy(number) => <BestTotal convoy={number}/>
      }
    </p>
    <h2>{theme.title}</h2>
    <p class="clue">"For a perfect landing, think of " <strong>{theme.subject}</strong> "."</p>
    if place.scale().ballast > 0 {
      <p class="ballast">"It can be done with letters to spare."</p>
    }

    if place == :voyage(:first) or game.logbook.has_no_stars() { <Primer/> }
  </header>
}

view Primer() {
  <ol class="primer">
    <li>"Drag the kingdom sideways, up or down."</li>
    <li>"Fill each gap so that it reads down as a word."</li>
    <li>"Land with a word on each side of the crown."</li>
  </ol>
}
