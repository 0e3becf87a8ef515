// What is saved between visits. A map's keys are the codes of destinations, or convoys' numbers.
import json { Json }
import ./balance { Stars, stars }
import ./destination { Destination }
import ./fleet { Fleet }
import ./landing { Landing, Slot }
import ./landscape { Spot }
import ./place { Place, Seed, Stop }
import ./play { Play }

// A landing that was left part of the way through.
pub data Draft { spot: Spot, tile_slots: List<Slot?>, edition: Int = 0 }

// The field is saved under the name that logbooks already have for it.
Draft is Json { tile_slots as "places" }

pub fn Draft.of(landing: Landing) -> Draft {
  Draft { spot: landing.spot, tile_slots: landing.tile_slots, edition: landing.land.edition }
}

// A convoy is saved whole, so that no mix of two tabs' saves can put a tile in two kingdoms.
data FleetDraft { landings: List<Draft>, is_down: List<Bool> }
FleetDraft is Json

fn FleetDraft.of(fleet: Fleet) -> FleetDraft {
  FleetDraft { landings: fleet.drafts(), is_down: fleet.is_down }
}

// The stars of a convoy's three kingdoms together.
type Total = Int where 0 <= it <= 9

pub type Logbook {
  pub readonly best: Map<Text, Stars> = Map(),
  drafts: Map<Text, Draft> = Map(),
  hints: Map<Text, u32> = Map(),
  totals: Map<Seed, Total> = Map(),
  convoy_drafts: Map<Seed, FleetDraft> = Map(),
  pub readonly last_convoy: Seed? = none,
}
  // Stars come only from a landing, and only keeping a draft changes the drafts, in this tab or in
  // another.
  claim every pub method except [record_landing, take_up] {
    identical(@best, old @best) and identical(@totals, old @totals)
  }
  claim every pub method except [keep_without_playing, keep_as_played, take_up] {
    identical(@drafts, old @drafts) and identical(@convoy_drafts, old @convoy_drafts)
  }
  // Only a move counts as playing a convoy.
  claim every pub method except [keep_as_played, take_up] { @last_convoy == old @last_convoy }

pub Logbook is Json

pub fn Logbook.new() -> Logbook {
  claim result.has_no_stars()

  Logbook {}
}

pub fn Logbook.stars_at(self, code: Str) -> Stars { @best.get(code) else 0 }

pub fn Logbook.best_total(self, convoy: Seed) -> Int { @totals.get(convoy) else 0 }

pub fn Logbook.has_no_stars(self) -> Bool { @best.is_empty() and @totals.is_empty() }

pub fn Logbook.hints_at(self, code: Str) -> Int { @hints.get(code) else 0 }

pub fn Logbook.count_hint(edit self, code: Str) { @hints.get_or_insert(code, 0) += 1 }

// A lone kingdom that is down earns its stars for its own place, and for no other. A convoy earns
// its total, and nothing for the places that it borrows.
pub fn Logbook.record_landing(edit self, play: Play) {
  spec earned = if play.is_down() { stars(play.landing()) } else { 0 }
  claim every place: Place {
    @stars_at(place.code())
      == max(old @stars_at(place.code()), if play.destination == :lone(place) { earned } else { 0 })
  }

  claim every convoy: Seed {
    @best_total(convoy) == max(
      old @best_total(convoy),
      if play.destination == :convoy(convoy) { play.fleet.stars() } else { 0 },
    )
  }

  claim identical(self, Logbook { ..old self, best: @best, totals: @totals })

  total = play.fleet.stars()
  match play.destination {
    :lone(place) => @award(place.code(), total)
    :convoy(number) => if total > @best_total(number) { @totals[number] = total }
  }
}

// A worse landing never costs a star, here or anywhere else.
fn Logbook.award(edit self, code: Str, score: Stars) {
  claim @stars_at(code) == max(score, old @stars_at(code))
  claim every other, earned in old @best { @stars_at(other) >= earned }

  if score > @stars_at(code) { @best[code] = score }
}

pub fn Logbook.voyage_stars(self) -> Int {
  Stop.all.sum(stop => Int(@stars_at(Place.voyage(stop).code())))
}

// The first stop of the voyage where the kingdom hasn't stood, or the last if it has stood at all.
pub fn Logbook.next_stop(self) -> Stop {
  Stop.all.first_where(stop => @stars_at(Place.voyage(stop).code()) == 0) else :twelfth
}

// Keeps the draft, and leaves the convoy last played as it is.
pub fn Logbook.keep_without_playing(edit self, play: Play) {
  // Whether a lone kingdom is down isn't kept.
  claim if play.destination is :convoy(_) or not play.is_down() {
    @resumes_as(play.destination, play.fleet)
  }

  claim Play.open(play.destination, self).fleet.landings == play.fleet.landings
  claim every other: Destination {
    other == play.destination or @draft_at(other) == old @draft_at(other)
  }

  match play.destination {
    :lone(place) => @drafts[place.code()] = Draft.of(play.landing())
    :convoy(number) => @convoy_drafts[number] = FleetDraft.of(play.fleet)
  }
}

// Keeps the draft, and makes a convoy the last played if the player can see a change since
// `before`.
pub fn Logbook.keep_as_played(edit self, before: Fleet, play: Play) {
  claim @last_convoy
    == if play.destination is :convoy(number) and not play.fleet.looks_like(before) {
      some(number)
    } else {
      old @last_convoy
    }

  // The draft is kept in just the same way.
  claim identical(self, Logbook { ..with_draft(old self, play), last_convoy: @last_convoy })

  @keep_without_playing(play)
  if play.destination is :convoy(number) and not play.fleet.looks_like(before) {
    @last_convoy = number
  }
}

spec fn with_draft(logbook: Logbook, play: Play) -> Logbook {
  var kept = logbook
  kept.keep_without_playing(play)
  kept
}

// Takes up what other tabs have saved, which turned `before` into `after`. If this one has changed
// the same draft, theirs wins, since it's the later.
pub fn Logbook.take_up(edit self, before: Logbook, after: Logbook) {
  // Neither side loses a star, and none is made up.
  claim every code: Text {
    @stars_at(code) == max(old @stars_at(code), after.stars_at(code))
  }

  claim every convoy: Seed {
    @best_total(convoy) == max(old @best_total(convoy), after.best_total(convoy))
  }

  claim every destination: Destination {
    theirs = after.draft_at(destination)
    @draft_at(destination)
      == if theirs is none or theirs == before.draft_at(destination) {
        old @draft_at(destination)
      } else {
        theirs
      }
  }

  claim @last_convoy == old @last_convoy or @last_convoy == after.last_convoy

  take_higher(edit @best, after.best)
  take_higher(edit @totals, after.totals)
  take_changed(edit @drafts, before.drafts, after.drafts)
  take_changed(edit @convoy_drafts, before.convoy_drafts, after.convoy_drafts)
  for code, count in after.hints {
    earlier = before.hints.get(code) else 0
    if count > earlier { @hints.get_or_insert(code, 0) += count - earlier }
  }

  // They may have moved again in the convoy that was already the last played. A take-off isn't
  // enough to tell, since a look can cause one.
  if after.last_convoy is some(last)
      and (last != before.last_convoy
        or after.convoy_drafts.get(last)?.landings != before.convoy_drafts.get(last)?.landings) {
    @last_convoy = last
  }
}

fn take_higher<K: Key + Copy + Owned, V: Ordered + Copy + Owned>(
  edit mine: Map<K, V>,
  theirs: Map<K, V>,
) {
  claim every key: K {
    mine.get(key)
      == if theirs.get(key) is some(score) and ((old mine).get(key) else score) <= score {
        some(score)
      } else {
        (old mine).get(key)
      }
  }

  for key, score in theirs {
    if (mine.get(key) else score) <= score { mine[key] = score }
  }
}

fn take_changed<K: Key + Copy + Owned, V: Equal + Copy + Owned>(
  edit mine: Map<K, V>,
  before: Map<K, V>,
  after: Map<K, V>,
) {
  claim every key: K {
    mine.get(key)
      == if after.has(key) and after.get(key) != before.get(key) {
        after.get(key)
      } else {
        (old mine).get(key)
      }
  }

  for key, value in after {
    if before.get(key) != value { mine[key] = value }
  }
}

fn Logbook.draft_at(self, destination: Destination) -> FleetDraft? {
  match destination {
    :lone(place) => FleetDraft { landings: [try @drafts.get(place.code())], is_down: [false] }
    :convoy(number) => try @convoy_drafts.get(number)
  }
}

// A draft may have been edited by hand, so it's replayed as moves, which the rules can refuse.
pub fn Logbook.resume(self, destination: Destination, take start: Fleet) -> Fleet {
  claim result.puzzles == start.puzzles

  // It's this destination's own draft or nothing, and never one that was made on another edition.
  claim result == start
    or (@draft_at(destination) is some(draft) and every kingdom, landing in result.landings {
      draft.landings.get(kingdom) is some(kept)
        and kept.edition == landing.land.edition
        and landing == Landing.replay(landing.land, kept.spot, kept.tile_slots)
        and result.is_down[kingdom] == (draft.is_down.get(kingdom) == some(true))
    })

  // What was kept comes back exactly.
  claim every kept: Fleet {
    if kept.puzzles == start.puzzles and @draft_at(destination) == FleetDraft.of(kept) {
      result == kept
    }
  }

  // A lone kingdom's draft is always resumed if it's for this edition and the kingdom fits there.
  claim if destination is :lone(place) and start.landings is [landing] {
    if @drafts.get(place.code()) is some(draft)
        and draft.edition == landing.land.edition
        and landing.land.fits(draft.spot) {
      result.landings[0] == Landing.replay(landing.land, draft.spot, draft.tile_slots)
    } else {
      result == start
    }
  }

  draft = @draft_at(destination) else return start
  var fleet = Fleet(start.puzzles)
  if not fleet.replay(draft.landings) { return start }
  for kingdom in 0..fleet.size() {
    if draft.is_down.get(kingdom) == some(true) { fleet.land(kingdom) }
  }

  fleet
}

// Coming back to this destination gives exactly this fleet.
pub spec fn Logbook.resumes_as(self, destination: Destination, fleet: Fleet) -> Bool {
  every start: Fleet {
    if start.puzzles == fleet.puzzles { @resume(destination, start) == fleet }
  }
}
