// Copies a report of the landing for a friend, which gives away none of its words.
import browser
import widgets/toasts
import ../game
import ../rules/balance { stars }

pub action share() {
  skip if running

  if await Clipboard.write(report()) {
    toasts.show("Copied, with a link to this landscape.", kind: :success)
  } else {
    toasts.show("This browser wouldn't copy it. The page's address leads here too.", kind: :error)
  }
}

fn report() -> Text {
  earned = stars(game.landing)
  score = "★".repeat(earned) + "☆".repeat(3 - earned)
  """
    I landed the kingdom in {game.place.theme().title}: {score} {help_taken()}.
    {window.location.href}
    """
}

pub fn help_taken() -> Text {
  hints = game.logbook.hints_at(game.destination.code())
  if hints == 0 { "with no hints" } else { "with {hints.with_noun("hint", "hints")}" }
}
