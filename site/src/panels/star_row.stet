// A row of stars, of which some are earned.
import icons { Icon }
import ../game
import ../rules/place { Seed }

pub view StarRow(earned: Int, most: Int = 3) {
  <span class="stars" role="img" aria-label="{earned} of {most} stars">
    for index in 0..most {
      <span
        class="star"
        class.earned={index < earned}
        style.animation-delay="{500 + index * 750 / most}ms"
      >
        <Icon name={icons.star}/>
      </span>
    }
  </span>
}

// Nine stars are too many to draw beside a name.
pub view BestTotal(convoy: Seed) {
  <span class="total">"Best: {game.logbook.best_total(convoy)} of 9"</span>
}
