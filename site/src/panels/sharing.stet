// Copies a report of the landing for a friend, which gives away none of its words.
import browser
import widgets/toasts
import ../game
import ../rules/balance { stars }

pub action share() {
  skip if running

  if await Clipboard.write(report()) {
    toasts.show("Copied, with a link to this landscape.", kind: :success)
  } else {
    toasts.show("This browser wouldn't copy it. The page's address leads here too.", kind: :error)
  }
}

fn report() -> Text {
  scores =
    game.fleet.landings.map(landing => "★".repeat(stars(landing)) + "☆".repeat(3 - stars(landing)))
  landed = match game.destination {
    :lone(place) => "the kingdom in {place.theme().title}"
    :convoy(number) => "convoy no. {number} for {game.fleet.stars()} of 9 stars"
  }

  """
    I landed {landed}: {scores.join(" ")} {help_taken()}.
    {window.location.href}
    """
}

pub fn help_taken() -> Text {
  hints = game.logbook.hints_at(game.destination.code())
  if hints == 0 { "with no hints" } else { "with {hints.with_noun("hint", "hints")}" }
}
