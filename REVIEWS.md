# Reviews

## 2027-01-09, of commit 3514d83

Two bugs were found, both in what is saved. None was found in the rules of landing, or in Undo as
README.md gives it.

### What was tried

The page was played in Chromium, with real key and mouse events.

- 22,000 random keys in 88 convoys, against a separate model of Undo, the hold and the stars. About
  3,500 undid a step. After a reload, the hints led each convoy to nine stars.
- 150 dailies played by hints, with the picture read for unwelcome words at the answer's spot.
- Keys in the middle of a drag, Undo past 1,000 steps, other keyboard layouts, odd addresses and
  dates, and three time zones.
- Two tabs, a frozen tab, Back from another page, full storage, and a logbook of 4,000 drafts, where
  a key took about 65 ms.
- Twenty sizes of window, and 60 convoys and capitals at 390 by 664, flying, fallen and standing.

### Bugs, worst first

**1. After one failed save, a tab can stop saving for good, and its stars are lost.** It takes
storage that was full for a moment, so it's rare.

- Input: open `/?land=voyage-2`, and press Right and Down. Fill the site's local storage with other
  keys, and type L. The page says that it couldn't save. Remove those keys, and dismiss the notice.
  In a second tab, open `/?land=voyage-1`, press Right, and close it. In the first tab, type I, A, I
  and W, press Enter, and reload.
- Right answer: voyage-2 has three stars and its letters. Stars and landings are saved in the
  browser, and there was room for them. That is what happens without the second tab.
- What it did: it showed three stars, and no warning. After the reload it had no stars and no
  letters. If the notice isn't dismissed it stays up, and they're lost all the same. In a convoy,
  such a tab also stops following the others: in convoy-1, two tabs each went on showing the only C.

**2. Looking at a convoy can make it the one last played.**

- Input: open `/?land=convoy-1` and press Enter, so that the hamlet falls. In the atlas, choose New
  convoy, and make a few moves there. Press the browser's Back, and open the atlas.
- Right answer: it offers the new convoy as last played. README.md says that this "is the last in
  which something was done. Looking at one doesn't count."
- What it did: it offered Convoy no. 1. The atlas no longer leads to the unfinished convoy, whose
  number was random. Pressing Up in a convoy that has just opened does the same, though the kingdom
  is at its greatest height and doesn't move.

### For the owner to decide

README.md allows each of these, or doesn't rule it out.

1. **Should undoing a hint refill a cell that the player has since emptied in another kingdom?** In
   convoy-1, press C, 2, Left, Left, R and ?, so that the village's hint takes the hamlet's C. Press
   1 and Undo, which takes back the placing of that C, and then 2 and Undo. The C is in the hamlet
   again, where Undo is now disabled. It also comes back after the hamlet's gaps were emptied. The
   ticket says that steps made in the other two "aren't taken back".
2. **Should a landscape's own answer be screened?** Its letters count as the player's, but everyone
   who follows the clue or the hints sees them. The answer to daily-2027-10-18 spells an ethnic slur
   across its third row, and that to daily-2027-02-23 spells ASS. So it is with a listed word in 8
   of the next 1,095 dailies. ARSING and FAGGED are also still in words.txt.
3. **Should Undo use up a step that it can't wholly take back?** In convoy-1, the village makes its
   three words and slides right, and the hamlet places the C. The village's Undo leaves out the C,
   and says so. Once the hamlet has given it up, the next Undo brings the C but removes the last R,
   so no Undo gives back all three words.
4. **Should a small desktop window fit, as a phone does?** At 670 by 664, the hold is two tiles
   wide. In voyage-12, half of its tiles and part of Land are below the fold, though all fit at 390
   by 664. At 683 by 650, about half of a small laptop's screen, 7 of the 16 are.
5. **May the notice of a failed save cover the buttons?** At 390 by 664, it covers both of the
   verdict's until it's dismissed.

## 2027-01-09, second review, of commit 1c57ab7

This looked where the first didn't: at touch, dragged tiles, the focus, the browser's settings and
the landscapes as they're drawn. It found one small bug, in how the page looks, and none in the
rules or in saving. The code hasn't changed, so the two bugs above still stand.

### What was tried

The released build was played in Chromium. Touch and the color settings were emulated.

- 5,002 landscapes, read from the picture: the voyage, the next 730 dailies and 4,260 uncharted
  lands. A separate search found a three-star landing from the clue's words in each, and no listed
  word, down or across, at any of their 72,914 spots.
- About 4,200 random taps, drags, hints and landings in 56 places and convoys, with two fingers and
  interrupted touches, against a separate reading of the legs, the hold and the stars. Those always
  agreed, but 16 taps were lost. Fifteen came just after a very quick two-finger drag. That wasn't
  reproduced, though Chromium itself was seen to send no click just after a flick. The other came
  just after Take off again, where the page ignores a second tap.
- The focus after each verdict, dialog and switch, Caps Lock, double taps, a script that loads
  slowly, dark mode, and dragging tiles on five screens that are small enough to scroll.
- Storage that is blocked, a logbook that is damaged twice, and a browser that is killed. A landing
  made 10 seconds before the kill was kept. One made a second before wasn't, as Stet's guide to
  storage warns.

### Bug

**1. In high-contrast mode, the current leg, kingdom and atlas card can't be read.** The game can
still be played from the picture.

- Input: turn on forced colors, as Windows' contrast themes do, or emulate `forced-colors: active`
  in Chromium. Open `/?land=convoy-1` and press 2. Then open `/?land=voyage-2`, and its atlas.
- Right answer: the list of legs shows `U____N`, the shown kingdom's button says "2 Village", and
  the atlas names Windfall Vale. They do without that setting, which is there to make text legible.
- What it did: the leg that has the cursor is black on black in a dark theme, and white on pale gray
  in a light one. In a light theme, "2 Village" is also white on cream, and the current card's name,
  number and unearned stars vanish. The other legs, buttons and cards can be read.

### For the owner to decide

README.md allows each of these, or doesn't rule it out.

1. **Should the atlas lead back to an unfinished uncharted land?** Choose Capital in the atlas,
   place a few letters, and later open the site's plain address. The landing is saved, but its
   number was random, and only the browser's history leads to it. A convoy has "Last played".
2. **Should a hint say that it took its letter from another kingdom?** In convoy-1, press ?, C, R
   and A, which make MACRO and GRAPE, and then 2 and three times ?. The hamlet's finished word is
   now `MA_RO`. The page says only "The navigator puts the C in its place", and the hamlet's button
   doesn't change.
3. **Should the list of unwelcome words grow?** In town-203180, Left and Down make a whole leg read
   PIKEY, an ethnic slur in Britain, with no letter placed.
4. **Should a double click on a tile place it?** In voyage-2, press Right and Down, and double-click
   the L. The first click places it and the second takes it back. A double click on Land or Hint
   counts as one.
