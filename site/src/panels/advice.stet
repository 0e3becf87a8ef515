// One line on how the landing is going, and what to try next.
import ../game
import ../rules/balance { idle_legs, outcome }
import ../rules/cursor { slots }
import ../rules/landing { Landing }
import ../rules/legs { leg_state, reading }

pub view Advice() {
  <p class="advice" class.notice={game.notice is not none} role="status">
    {game.notice else advice(game.landing, game.usable_tiles.size)}
  </p>
}

fn advice(landing: Landing, letters: Int) -> Text {
  if unsound_reading(landing) is some(text) { return "{text} is not a word that bears weight." }
  if outcome(landing) != :stands {
    return "{tally(landing, letters)} {next_step(landing, letters)}"
  }

  if idle_legs(landing) == 0 { return "Every leg is a word. Bring the kingdom down!" }
  "The kingdom would stand. Land now, or make every leg a word for three stars."
}

// Letters that meet with no gap between them are not the player's mistake, so they're passed over.
fn unsound_reading(landing: Landing) -> Text? {
  for column in 0..landing.land.hangers.size {
    if leg_state(landing, column) == :unsound and landing.gap(column) > 0 {
      return reading(landing, column)
    }
  }

  none
}

fn tally(landing: Landing, letters: Int) -> Text {
  needed = slots(landing).size.with_noun("letter", "letters")
  "The gaps here take {needed}, and the hold has {letters}."
}

fn next_step(landing: Landing, letters: Int) -> Text {
  cells = slots(landing).size
  if not landing.is_bare() { return "Each side needs a word." }
  if cells == 0 or cells > letters { return "Drag the kingdom sideways, up or down." }

  for column, hanger in landing.land.hangers {
    if leg_state(landing, column) == :over_water { return "{hanger} hangs over water." }
  }

  "Type or tap letters to fill them."
}
