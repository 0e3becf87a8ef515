// What is saved between visits. Each map's keys are the codes of places.
import json { Json }
import ./balance { Stars, stars }
import ./landing { Landing, Slot }
import ./landscape { Spot }
import ./place { Place, Stop }
import ./play { Play }

// A landing that was left part of the way through.
pub data Draft { spot: Spot, places: List<Slot?>, edition: Int = 0 }
Draft is Json

pub fn Draft.of(landing: Landing) -> Draft {
  Draft { spot: landing.spot, places: landing.places, edition: landing.land.edition }
}

pub type Logbook {
  pub readonly best: Map<Text, Stars> = Map(),
  drafts: Map<Text, Draft> = Map(),
  hints: Map<Text, u32> = Map(),
}
  // Stars come only from a landing, and only keeping a draft changes the drafts.
  claim every pub method except [record_landing] { identical(@best, old @best) }
  claim every pub method except [keep_draft] { identical(@drafts, old @drafts) }

pub Logbook is Json

pub fn Logbook.new() -> Logbook {
  claim result.best.is_empty()

  Logbook {}
}

pub fn Logbook.stars_at(self, code: Str) -> Stars { @best.get(code) else 0 }

pub fn Logbook.hints_at(self, code: Str) -> Int { @hints.get(code) else 0 }

pub fn Logbook.count_hint(edit self, code: Str) { @hints.get_or_insert(code, 0) += 1 }

// A kingdom that is down earns its stars for its own place, and for no other.
pub fn Logbook.record_landing(edit self, play: Play) {
  spec earned = if play.is_down { stars(play.landing) } else { 0 }
  claim every place: Place {
    @stars_at(place.code())
      == max(old @stars_at(place.code()), if place == play.place { earned } else { 0 })
  }

  claim identical(self, Logbook { ..old self, best: @best })

  if play.is_down { @award(play.place.code(), stars(play.landing)) }
}

// A worse landing never costs a star, here or anywhere else.
fn Logbook.award(edit self, code: Str, score: Stars) {
  claim @stars_at(code) == max(score, old @stars_at(code))
  claim every other, earned in old @best { @stars_at(other) >= earned }

  if score > @stars_at(code) { @best[code] = score }
}

pub fn Logbook.voyage_stars(self) -> Int {
  Stop.all.sum(stop => Int(@stars_at(Place.voyage(stop).code())))
}

// The first stop of the voyage where the kingdom hasn't stood, or the last if it has stood at all.
pub fn Logbook.next_stop(self) -> Stop {
  Stop.all.first_where(stop => @stars_at(Place.voyage(stop).code()) == 0) else :twelfth
}

pub fn Logbook.keep_draft(edit self, play: Play) {
  spec code = play.place.code()
  claim @resumes_as(code, play.landing)
  claim Play.open(play.place, self).landing == play.landing
  claim every other, draft in old @drafts { other == code or @drafts.get(other) == draft }

  @drafts[play.place.code()] = Draft.of(play.landing)
}

// A draft may have been edited by hand, so it's replayed as moves, which the rules can refuse.
pub fn Logbook.resume(self, code: Str, take start: Landing) -> Landing {
  claim result.land == start.land

  // A draft for another edition is left, since its tiles are other letters here.
  claim if @drafts.get(code) is some(draft)
      and draft.edition == start.land.edition
      and start.land.fits(draft.spot) {
    result == Landing.replay(start.land, draft.spot, draft.places)
  } else {
    result == start
  }

  draft = @drafts.get(code) else return start
  if draft.edition != start.land.edition { return start }
  Landing.replay(start.land, draft.spot, draft.places) else start
}

// Coming back to this place gives exactly this landing.
pub spec fn Logbook.resumes_as(self, code: Str, landing: Landing) -> Bool {
  every start: Landing {
    if start.land == landing.land { @resume(code, start) == landing }
  }
}
