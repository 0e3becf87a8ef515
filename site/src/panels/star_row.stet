// Three stars, of which some are earned.
import icons { Icon }

pub view StarRow(earned: Int) {
  <span class="stars" role="img" aria-label="{earned} of 3 stars">
    for index in 0..3 {
      <span
        class="star"
        class.earned={index < earned}
        style.animation-delay="{500 + index * 250}ms"
      >
        <Icon name={icons.star}/>
      </span>
    }
  </span>
}
