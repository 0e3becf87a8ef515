// Three stars, of which some are earned.
import icons { Icon }
import ../game
import ../rules/place { Seed }

pub view StarRow(earned: Int) {
  <span class="stars" role="img" aria-label="{earned} of 3 stars">
    for index in 0..3 {
      <span
        class="star"
        class.earned={index < earned}
        style.animation-delay="{500 + index * 250}ms"
      >
        <Icon name={icons.star}/>
      </span>
    }
  </span>
}

// Nine stars are too many to draw beside a name.
pub view BestTotal(convoy: Seed) {
  <span class="total">"Best: {game.logbook.best_total(convoy)} of 9"</span>
}
