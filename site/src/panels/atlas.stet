// The dialog in which to choose a landscape.
import time
import ../game
import ../rules/destination { Destination }
import ../rules/place { Place, Stop }
import ../rules/survey { Scale }
import ../travel
import ./sheet { Sheet }
import ./star_row { BestTotal, StarRow }

pub view Atlas(on.close) {
  var today = time.date(Clock.now() + 1m * Window.utc_offset_minutes())

  fn choose(destination: Destination) {
    on.close()
    travel.go_to(destination)
  }

  <Sheet title="Atlas" on.close={on.close()}>
    <h3>
      "The voyage"
      <small>"{game.logbook.voyage_stars()} of {3 * Stop.all.size} stars"</small>
    </h3>
    <div class="cards">
      for stop in Stop.all key stop {
        <Card place={:voyage(stop)} label="{stop.number()}" on.choose={choose(value)}/>
      }
    </div>
    <div class="beyond">
      <div>
        <h3>"Daily landing"</h3>
        <Card place={:daily(@today)} label="Today" on.choose={choose(value)}/>
      </div>
      <div>
        <h3>"Uncharted lands" <small>"A new one every time"</small></h3>
        <div class="scales">
          for scale in Scale.all key scale {
            <button on.click={choose(travel.somewhere_new(scale))}>
              <strong>{scale.name}</strong>
              <small>"{scale.legs} legs"</small>
            </button>
          }
        </div>
      </div>
    </div>
    <div class="convoys">
      <h3>"Convoys" <small>"Three kingdoms, one hold"</small></h3>
      <button on.click={choose(travel.new_convoy())}><strong>"New convoy"</strong></button>
      if game.logbook.last_convoy is some(number) {
        last = Destination.convoy(number)
        <button aria-current={last == game.destination} on.click={choose(last)}>
          <strong>{last.caption()}</strong>
          <small>"Last played · " <BestTotal convoy={number}/></small>
        </button>
      }
    </div>
  </Sheet>
}

view Card(place: Place, label: Str, on.choose: Destination) {
  <button
    class="postcard plain {place.theme().climate.name}"
    aria-current={game.destination == :lone(place)}
    autofocus={game.destination == :lone(place)}
    on.click={on.choose(:lone(place))}
  >
    <svg viewBox="0 0 160 46" preserveAspectRatio="none" aria-hidden="true">
      <path class="far" d="M0 46 V30 L26 14 L50 29 L82 8 L112 28 L134 17 L160 31 V46 z"/>
      <path class="near" d="M0 46 V37 Q36 25 76 37 T160 33 V46 z"/>
    </svg>
    <span class="label">{label}</span>
    <span class="name">{place.theme().title}</span>
    <span class="earnings">
      <small>"{place.scale().legs} legs"</small>
      <StarRow earned={game.logbook.stars_at(place.code())}/>
    </span>
  </button>
}
