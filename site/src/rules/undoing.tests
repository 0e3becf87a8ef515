// The first convoy's hold is AAAACDGLLLNORRRUZ, so it has three Rs and just one C.
import ./play { Play }
import ./samples { fill, first_convoy, gap_letters, hamlet, town, village }

// The village has these letters, and slides away from them. Returns the landing that it left.
fn slide_village(edit play: Play, text: Str) -> Landing {
  fill(edit play, village, text)
  before = copy play.landing()
  play.fly_to(before.spot.beside(1, 0))
  before
}

test "a kingdom gets its own tiles back if the others have left them" {
  var play = first_convoy()
  before = slide_village(edit play, "RCRUAR")
  fill(edit play, hamlet, "NG")
  fleet = restored(play.fleet, village, before)
  expect fleet.landings == [play.fleet.landings[hamlet], before, play.fleet.landings[town]]
  expect missing_letter(fleet.landings[village], before) is none
}

test "a tile that has gone to another kingdom is replaced by the same letter from the hold" {
  var play = first_convoy()
  before = slide_village(edit play, "RCRUA")
  fill(edit play, town, "AR")
  fleet = restored(play.fleet, village, before)
  expect gap_letters(fleet) == [gap_letters(play.fleet)[hamlet], "RCRUA_", "AR______"]
  expect missing_letter(fleet.landings[village], before) is none
}

test "a letter that has run out stays in the other kingdom, whether that is flying or down" {
  var play = first_convoy()
  before = slide_village(edit play, "RCRUAR")
  fill(edit play, hamlet, "CRA")
  if each(false, true) { play.land() }
  fleet = restored(play.fleet, village, before)
  expect gap_letters(fleet)[..2] == ["CRA", "R_RUA_"]
  expect missing_letter(fleet.landings[village], before) == 'C'
}

test "a letter that is in its cell already isn't moved to fill an earlier one" {
  var play = first_convoy()
  fill(edit play, village, "R_R")
  before = copy play.landing()
  play.take_back(Slot { column: 0, row: 0 })
  fill(edit play, town, "RR")
  expect restored(play.fleet, village, before) == play.fleet
}

test "a loan goes back only to an empty cell of a kingdom that is flying where it was" {
  var play = first_convoy()
  fill(edit play, hamlet, "CR")
  fill(edit play, village, "R")
  hint = play.hint() else panic("the village needs the C")
  loan = Loan.of(play.fleet, village, hint) else panic("the hamlet has the C")
  for (text, expected) in [("_R", "CR_"), ("_GA", "CGA"), ("NR", "NR_")] {
    fill(edit play, hamlet, text)
    expect gap_letters(repaid(play.fleet, loan))[hamlet] == expected
  }

  fill(edit play, hamlet, "_R")
  if each(false, true) { play.land() } else { play.fly_to(loan.spot.beside(0, 1)) }
  expect play.landing().has_slot(loan.slot) and repaid(play.fleet, loan) == play.fleet
}
