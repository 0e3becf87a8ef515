// The kingdoms that draw on one hold: the three of a convoy, or one by itself.
import ./balance { outcome, stars }
import ./cursor { slots }
import ./landing { Landing, Slot }
import ./landscape { Letter }
import ./logbook { Draft }
import ./pooling { can_all_be_solved }
import ./puzzle { Puzzle }

// A kingdom is a position in each of these lists.
pub type Fleet {
  pub readonly puzzles: List<Puzzle>,
  pub readonly landings: List<Landing>,
  pub readonly is_down: List<Bool>,
}
  claim 0 < @puzzles.size and @landings.size == @puzzles.size and @is_down.size == @puzzles.size
  claim can_all_be_solved(@puzzles)
  claim every kingdom, landing in @landings { landing.land == @puzzles[kingdom].answer.land }
  // No tile is in two kingdoms.
  claim share_one_hold(@landings)
  claim every method { @puzzles == old @puzzles }
  claim every method except [land, take_off] { @is_down == old @is_down }
  claim every method {
    every kingdom, landing in old @landings {
      if (old @is_down)[kingdom] { @landings[kingdom] == landing }
    }
  }

fn share_one_hold(landings: [Landing]) -> Bool {
  every kingdom, landing in landings {
    every other, other_landing in landings {
      kingdom == other or landing.shares_hold_with(other_landing)
    }
  }
}

// Every kingdom is flying, and every tile is in the hold.
pub fn Fleet.new(take puzzles: List<Puzzle>) -> Fleet {
  proved require puzzles.size > 0 and can_all_be_solved(puzzles)
  claim result.puzzles == puzzles and not result.is_down.has(true)
  claim result.landings == puzzles.map(puzzle => puzzle.start())

  landings = puzzles.map(puzzle => puzzle.start())
  is_down = List.filled(puzzles.size, false)
  Fleet { puzzles, landings, is_down }
}

pub fn Fleet.size(self) -> Int { @puzzles.size }

pub fn Fleet.hold(self) -> [Letter] {
  claim every landing in @landings { landing.land.hold == result }

  @landings[0].land.hold
}

// The kingdom that has this tile in its gaps. It's none for a tile that is in the hold.
pub fn Fleet.holder(self, tile: Int) -> Int? {
  claim every kingdom, landing in @landings { landing.uses(tile) == (result == some(kingdom)) }
  claim if result is some(kingdom) { 0 <= kingdom < @size() }

  @landings.find_where(landing => landing.uses(tile))
}

// A tile in one kingdom's gaps is out of the hold for the others.
pub fn Fleet.can_use(self, kingdom: Int, tile: Int) -> Bool {
  claim result == every other, landing in @landings { other == kingdom or not landing.uses(tile) }

  (@holder(tile) else kingdom) == kingdom
}

// The first tile with this letter that is still in the hold.
pub fn Fleet.spare_tile(self, letter: Letter) -> Int? {
  claim if result is some(tile) { @hold().get(tile) == letter and @holder(tile) is none }
  claim (result is none)
    == every tile, held in @hold() { held != letter or @holder(tile) is not none }

  for tile, held in @hold() {
    if held == letter and @holder(tile) is none { return tile }
  }

  none
}

// This landing is on the kingdom's own landscape, and uses none of the others' tiles.
pub spec fn Fleet.allows(self, kingdom: Int, landing: Landing) -> Bool {
  0 <= kingdom < @size()
    and landing.land == @landings[kingdom].land
    and every other, other_landing in @landings {
      other == kingdom or landing.shares_hold_with(other_landing)
    }
}

pub fn Fleet.set(edit self, kingdom: Int, take landing: Landing) {
  proved require @allows(kingdom, landing)
  claim @is_down[kingdom] or @landings[kingdom] == landing
  claim every other, was in old @landings { other == kingdom or @landings[other] == was }

  if not @is_down[kingdom] { @landings[kingdom] = landing }
}

// Returns a tile to the hold, unless its kingdom is down.
pub fn Fleet.recall(edit self, tile: Int) {
  claim every kingdom, was in old @landings {
    if was.uses(tile) and not @is_down[kingdom] {
      @landings[kingdom].spot == was.spot
        and @landings[kingdom].tile_slots == was.tile_slots.with_item_at(tile, none)
    } else {
      @landings[kingdom] == was
    }
  }

  kingdom = @holder(tile) else return
  var landing = copy @landings[kingdom]
  landing.take_back(landing.tile_slots[tile] else return)
  @set(kingdom, landing)
}

pub fn Fleet.land(edit self, kingdom: Int) {
  require 0 <= kingdom < @size()
  claim @landings == old @landings
  claim every other, was in old @is_down { @is_down[other] == (was or other == kingdom) }

  @is_down[kingdom] = true
}

pub fn Fleet.take_off(edit self, kingdom: Int) {
  require 0 <= kingdom < @size()
  claim @landings == old @landings
  claim every other, was in old @is_down { @is_down[other] == (was and other != kingdom) }

  @is_down[kingdom] = false
}

pub fn Fleet.stands(self, kingdom: Int) -> Bool {
  require 0 <= kingdom < @size()
  claim result == (@is_down[kingdom] and outcome(@landings[kingdom]) == :stands)

  @is_down[kingdom] and stars(@landings[kingdom]) > 0
}

pub fn Fleet.has_fallen(self, kingdom: Int) -> Bool { @is_down[kingdom] and not @stands(kingdom) }

pub fn Fleet.all_stand(self) -> Bool {
  every kingdom in 0..@size() { @stands(kingdom) }
}

// The next kingdom that is flying, going round. Failing that, one that has fallen in another tab.
pub fn Fleet.next_to_land(self, after: Int) -> Int? {
  require 0 <= after < @size()
  claim (result is none) == @all_stand()
  claim if result is some(next) {
    not @stands(next) and not (@is_down[next] and @is_down.has(false))
  }

  kingdoms = List.filled_by(@size(), kingdom => kingdom)
  in_turn = kingdoms[after + 1..] + kingdoms[..after + 1]
  in_turn.first_where(next => not @is_down[next])
    else try in_turn.first_where(next => @has_fallen(next))
}

pub fn Fleet.stars(self) -> Int {
  claim if not @is_down.has(false) and @landings.all(landing => outcome(landing) == :stands) {
    result == @landings.sum(landing => Int(stars(landing)))
  }

  // A kingdom that is flying or has fallen leaves the others with nothing.
  claim every kingdom, landing in @landings {
    if not @is_down[kingdom] or outcome(landing) != :stands { result == 0 }
  }

  if @all_stand() { @landings.sum(landing => Int(stars(landing))) } else { 0 }
}

// The same kingdoms are down, at the same spots, and each cell has the same letter, if perhaps on
// another tile.
pub fn Fleet.looks_like(self, other: Fleet) -> Bool {
  claim if self == other { result }

  @is_down == other.is_down and every kingdom, landing in @landings {
    twin = other.landings[kingdom]
    landing.spot == twin.spot
      and slots(landing).all(slot => landing.letter_at(slot) == twin.letter_at(slot))
  }
}

pub fn Fleet.drafts(self) -> List<Draft> { @landings.map(landing => Draft.of(landing)) }

// Puts each flying kingdom as its draft has it. Drafts may have been edited by hand, so they're
// replayed as moves, and are all refused if one doesn't fit or they put a tile in two kingdoms.
pub fn Fleet.replay(edit self, drafts: [Draft]) -> Bool {
  claim result or identical(self, old self)
  claim every kept: Fleet {
    if kept.can_follow(old self) and drafts == kept.drafts() {
      result and @landings == kept.landings
    }
  }

  // A kingdom that has the hold to itself takes any draft of its own edition that fits.
  claim if old @landings is [landing] and drafts is [draft] {
    result or draft.edition != landing.land.edition or not landing.land.fits(draft.spot)
  }

  // A draft for another edition is left, since its tiles are other letters here.
  claim if result {
    drafts.size == @size() and every kingdom, landing in @landings {
      draft = drafts[kingdom]
      @is_down[kingdom]
        or (draft.edition == landing.land.edition
          and landing == Landing.replay(landing.land, draft.spot, draft.tile_slots))
    }
  }

  claim never panics

  if drafts.size != @size() { return false }
  var landings = copy @landings
  for kingdom, draft in drafts {
    if @is_down[kingdom] { continue }
    land = @landings[kingdom].land
    if draft.edition != land.edition { return false }
    landings[kingdom] = Landing.replay(land, draft.spot, draft.tile_slots) else return false
  }

  if not share_one_hold(landings) { return false }
  @landings = landings
  true
}

// It has the same puzzles, and differs only in kingdoms that were flying.
pub spec fn Fleet.can_follow(self, before: Fleet) -> Bool {
  @puzzles == before.puzzles and every kingdom, landing in before.landings {
    if before.is_down[kingdom] { @landings[kingdom] == landing }
  }
}

// The kingdoms have the same tiles, and one that is out of the hold is in just one cell of one
// kingdom.
pub proof fn no_tile_is_in_two_places(fleet: Fleet, first: Int, second: Int, a: Slot, b: Slot) {
  require 0 <= first < fleet.size() and 0 <= second < fleet.size()
  claim fleet.landings[first].land.hold == fleet.landings[second].land.hold
  claim if fleet.landings[first].tile_at(a) is some(tile) {
    fleet.holder(tile) == some(first)
      and if fleet.landings[second].tile_at(b) == some(tile) { first == second and a == b }
  }
}
