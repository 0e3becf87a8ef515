// How the landing went, in place of the controls.
import icons { Icon }
import ../game
import ../keys
import ../rules/balance { Outcome, idle_legs, stars }
import ../rules/landing { Landing }
import ../rules/legs { is_sound, reading }
import ../travel
import ./presses { absorb_echo }
import ./sharing { help_taken }
import ./star_row { StarRow }

pub view Verdict(outcome: Outcome) {
  (heading, detail) = words_for(outcome, idle_legs(game.landing))

  <section class="verdict" aria-label="Verdict">
    if outcome == :stands {
      <div class="score"><StarRow earned={stars(game.landing)}/><small>{help_taken()}</small></div>
    }
    <div role="alert"><h2>{heading}</h2><p>{detail}</p></div>
    <div class="choices" on.click={absorb_echo(event)}>
      <button
        class={if outcome == :stands { "control worded" } else { "gold" }}
        autofocus={outcome != :stands}
        on.click={take_off()}
      >
        "Take off again"
      </button>
      if outcome == :stands {
        if game.fleet.next_to_land(game.shown) is some(next) {
          <button class="gold" autofocus on.click={go_on_to(next)}>
            "On to the {game.name_of(next)}"
          </button>
        } else {
          <Share/>
          <button class="gold" autofocus on.click={fly_on()}>"Fly on"</button>
        }
      }
    </div>
  </section>
}

// This takes the place of the shown kingdom's verdict while all three stand.
pub view ConvoyVerdict() {
  total = game.fleet.stars()

  <section class="verdict of-convoy" aria-label="Verdict">
    <div class="score"><StarRow earned={total} most={9}/><small>{help_taken()}</small></div>
    <div role="alert">
      <h2>"The convoy earns {total} of 9 stars"</h2>
      <p class="words">
        {game.fleet.landings.map(landing => sound_words(landing).join(", ")).join(" · ")}
      </p>
    </div>
    <div class="choices" on.click={absorb_echo(event)}>
      <button class="control worded" on.click={take_off()}>"Take off again"</button>
      <Share/>
      <button class="gold" autofocus on.click={travel.go_to(travel.new_convoy())}>
        "New convoy"
      </button>
    </div>
  </section>
}

view Share() {
  <button class="control" aria-label="Share" data-tip="Share" on.click={sharing.share()}>
    <Icon name={icons.share_2}/>
  </button>
}

fn sound_words(landing: Landing) -> List<Text> {
  var words = List<Text>()
  for column in 0..landing.land.hangers.size {
    if is_sound(landing, column) { words.push(reading(landing, column)) }
  }

  words
}

fn go_on_to(kingdom: Int) {
  game.show(kingdom)
  if not game.is_down { keys.take_focus() }
}

fn take_off() {
  game.take_off()
  keys.take_focus()
}

// The voyage goes on to its next stop, and anywhere else leads to a new landscape of the same size.
fn fly_on() {
  if game.place is :voyage(stop) and stop.next() is some(next) {
    travel.go_to(:lone(:voyage(next)))
  } else {
    travel.go_to(travel.somewhere_new(game.place.scale()))
  }
}

fn words_for(outcome: Outcome, idle: Int) -> (Str, Text) {
  match outcome {
    :stands if idle == 0 and game.place == :voyage(:twelfth) =>
      ("Home at last", "The voyage is over. Uncharted lands lie beyond.")
    :stands if idle == 0 => ("A perfect landing", "Every leg is a word, and the bells are ringing.")
    :stands => (
      "The kingdom stands",
      "{idle.with_noun("leg bears", "legs bear")} no weight. There is a better landing here.",
    )
    :tips_left(_) => ("It tips to the left", "It needs a sound leg to the left of the crown.")
    :tips_right(_) => ("It tips to the right", "It needs a sound leg to the right of the crown.")
    :teeters => ("It teeters, and topples", "A leg under the crown counts for neither side.")
    :drops => ("Down with a crunch", "No leg was a word, so nothing bore the weight.")
  }
}
