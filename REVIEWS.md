# Reviews

## 2027-01-09, at 953ae23

Two bugs were found, and both were seen in the built page, in Chromium. Moves are given by their
keys, from a new game.

### Bugs, worst first

1. **The warning can ask for a letter that the chick doesn't need, and obeying it loses the day.**
   - Input: the sunny nest of 2027-01-09. Play
     `124131q114132q143er1234wdd2d34d223we342x41dr341q11243dde34r2313d3e2wdxxd1x1dx11ddddd1`, and
     then 16 drops. Pip is alone in the nest, with SECO and 3 of its 4 feathers, and must be fed
     within 4. The robin holds the last letter, N, and 1 cough is left.
   - Right answer: the page shouldn't say that Pip needs the N. Pip can't starve with one letter
     left, and one cough leaves SEC, which fledges it. `dxq` wins.
   - What it did: it said "Pip needs this very letter!", and Pip's Cough button didn't stand out.
     Feeding Pip, with `1`, brought "Night fell on the nest." Taking that back costs a star.
   - It's rare: it was found by searching for it, and not by random play.

2. **Some damage to a saved game loses it, or its stars, with no notice.** This needs storage that
   has been corrupted or edited.
   - Input: on 2027-01-09, the journal is
     `{"attempts":{"2027-01-09 sunny":{"moves":"1234","take_backs":0,"best_stars":3}}}`, with one
     byte changed. Open the page.
   - Right answer: README.md says that if a nest's entry can't be read, the page says that a saved
     game couldn't be read. It does so for `"take_backs":-1`.
   - What it did: it gave no notice in any of these cases. With `sunnx` for `sunny`, or `movez` for
     `moves`, a new game opened. With `best_starz`, the calendar showed "begun" in place of three
     stars. With the moves `1?34`, a game opened that was never played, in which Tuck has nothing
     and Dot has R in place of E.

### For the owner to decide

- **Should the warning look at what can still be won, when the last letters are all in sight?** It
  only looks at hunger. Both of these follow the rules as they're written, and both lose a day that
  could be won:
  - 2027-01-08 sunny, after
    `3d2441d43213r4d142dd4w1234r4q12dd44112r132dddddqdddd3dedddddccd2dddw2dd2d22`, 16 drops and
    `cddd`. Only N, E, R and Y are left, and the page says "Digest LOT first, so that Tuck can eat
    in time!" After `w` there's no way to win, while `c222w` wins with LONER.
  - 2027-01-09 sunny, after
    `41234142d2r434114q2w124r4dd221w41232e4r3d321q3ed3ddd2ddddd3dd3dddddddcddd2dddd3e`, 11 drops
    and `cddd`. Tuck has DOI, and "needs this very letter", the last N. That's true, but `2` brings
    the night, while `c2w` wins with DON.
- **Should more words be kept off the cards?** README.md says that a card never suggests a coarse
  word, but only the 20 that you named are screened. Pip's first suggestion is "smut" in 2027-01-05
  breezy after `1d1dd1`, and "butt" in 2026-12-28 sunny after `ddd1d1ddddddddddd1`. The list also
  has tit, bum, nude, lewd and kinky, which aren't screened.
- **Should LIED be added?** README.md says that the list lacks some words, but this is an everyday
  one. In 2027-01-07 stormy, `dd1d1dd1ddd1` gets "No listed word begins with LIED."
- **Is "Skip ahead" right?** The ticket has the button always name a letter, and README.md already
  asks about this. It said "Skip ahead" for 22 of the 128 skips that were tried.

### What was tried, and held

- About 3,000 key presses in 40 nests, with skips, coughs, refused moves, take-backs and reloads,
  beside a separate model of the rules. The cards, the counts, the Skip button and when the day
  ended all agreed, and the page reported no error.
- A search of about 375,000 simulated games for advice that loses a day in its last four letters.
  There, advice to cough never did, and "Try taking back" was never said of a day that could be won.
- Two windows on one nest and on two, starting again while the other plays on, and leaving the
  robin's plan early and at its end. Full storage gets a warning.
- A journal of five years, whole and cut short. It keeps its streak, and a move takes about 45 ms.
- Keys behind the calendar, the help and the question before starting again. Caps Lock, shifted
  digits, Ctrl+S, a held Enter, a double click on "Take back a move", and odd text in the word list.
- 37 games with long messages or many words, at 320 by 640 and 844 by 390. None needed scrolling.

Sound, touch, dragging, midnight, crashes and other browsers weren't tried.

## 2027-01-09, a second review, at b7a3fd1

The code is as it was, so the two bugs above are still open. This review looked where that one
didn't, and found six more. All were seen in the built page, in Chromium. "On a phone" means with
Chromium's emulation of a touch screen. Today is 2027-01-09, unless another date is given.

### Bugs, worst first

1. **A double click on a dialog's button also feeds the chick behind it.**
   - Input: at 1280 by 800, open the calendar and double-click "Jan 8". Or, at 1920 by 1000, play
     `12`, press Start again, and double-click Cancel.
   - Right answer: Jan 8 opens with no move made, and Cancel leaves the game as it was. The player
     pressed only the dialog's button, and never chose a chick.
   - What it did: Jan 8 opened with D already in Tuck. After Cancel, Moss had R, and still did after
     a reload. Taking the move back costs the third star, unless the day is started again.
   - It happened on 7 of the calendar's 14 dates at 1280 by 800, on all 14 at 1920 by 1000, and on 4
     with a double tap on a phone at 390 by 844. "Yes, start again" did it too, at 1920 by 1000.

2. **What "Copy result" says can't be read, even when the copy has failed.**
   - Input: win any day, and press Copy result. On 2027-03-01, the sunny nest is won by
     `313132242311q3e22w44r412444r33312333e422w14141q44r`. Then deny the site the clipboard, and
     press it again.
   - Right answer: the player can read "Copied. It gives away none of your words.", or "This browser
     wouldn't copy it." Nothing else says which happened.
   - What it did: it showed a box that looks empty. The words are cream (#fff8e7) on white, or on
     pale pink (#ffebe8) for the failure. It's so on a desktop and a phone, in light and dark mode.
     The text that's copied is right.

3. **Dragging a letter onto the top of the pile in the grass feeds a chick.**
   - Input: on a phone at 390 by 844, in the sunny nest of 2027-01-07, play
     `123413331e443212d3dddd4dddd333edxdd1c22dd1ddd4ddddddd2w222wdxx1dddbddd4ddddddd4ddd`. The 46
     fallen letters lie in three rows. Drag the robin's D onto the T near the left of the top row.
   - Right answer: the D is dropped, as it is on the row below. README.md says that dragging to the
     grass drops a letter, and the page has just said that the last of this row "fell to the grass".
   - What it did: it fed Pip, and said "Pip has SMOLD." Under a chick that has fledged, it says "Pip
     has already flown", and drops nothing. At this size, the third row begins with the 39th drop.

4. **With a touch screen, the two promised phone layouts don't quite fit.** Buttons are bigger there
   than in a window of the same size with a mouse, where the first of these inputs fits.
   - Input: on a phone at 320 by 640, choose "Dec 28, 2026". Or, at 844 by 390, open the game of the
     test "a phone needs no scrolling with five words on a card, and a long message".
   - Right answer: README.md says that nothing needs scrolling at either size.
   - What it did: the first page is 345 pixels wide, and more than half of How to play is off the
     screen. Even with "Today" it's 324 wide. In the second, Drop and Skip end 7 pixels below the
     screen. These were measured with DejaVu Sans, and a phone's own font may differ.

5. **If the page is hidden in a frame, it panics, and the scene never moves again.** This needs
   another page of the same site to embed the game, so no player meets it today.
   - Input: put the game in an `<iframe>`, give that `display: none` for a second, and show it
     again. Press Feed on Pip's card. A window that's a few pixels wide gives the error too.
   - Right answer: the scene goes on showing the game.
   - What it did: it said "Something went wrong." The buttons still made moves, but the canvas
     stayed as it was, with the old letters in the robin's beak and the bubbles.

6. **In a light high-contrast theme, the Sound button can't be seen.**
   - Input: open the page with `forced-colors: active` and a light scheme. Sound is on at first.
   - Right answer: it shows, as the buttons beside it do.
   - What it did: its icon is cream on white, with no border to be seen.

### For the owner to decide

- **Should the page fit a phone whose browser shows its own bars?** The promised 844 by 390 is a
  whole screen. On a phone at 844 by 340, or upright at 375 by 553, the row with Drop, Skip and Take
  back is almost all off the screen. At 568 by 320, so is every move's button. The page does scroll.
- **Should the chosen nest outlast a killed browser?** Win the sunny nest, press Play Breezy, make a
  few moves, and kill the browser. It reopens on the sunny nest. The breezy game is still saved.

### What was tried, and held

- Taps and drags by finger and mouse: a long press, a cancelled touch, a second finger, a second
  mouse button, letting go off the canvas, and turning the phone during a drag.
- Midnight in three time zones, at a new year, before a leap day and as the clocks change. The
  calendar in five other locales.
- Killing the browser after a win, with two tabs open, and with the clock set back. A move made
  before the crash's losses were put back didn't replace the won game. No game or star was lost.
- Blocked storage, which gets a warning, and coming back by Back after another tab had played on.
- Sound after a first tap or drag, turned off in another tab, and in a browser that has none.
- The robin's whole plan, with taps and keys meanwhile, which left the saved game alone. Changing
  nests 120 times, which grew the heap by about 1 MB, mostly in the first 40.
- 54 whole games on a phone at the two promised sizes, in which Skip never went below the screen.
  Each dialog at both sizes, in dark mode.

Real phones, screen readers and other browsers weren't tried. As the issue asked, README.md's
account of what's proved wasn't checked again.

## Since those reviews

All of their bugs are fixed but two. Damage that gets no notice is now a limit that README.md
states, and the panic in a hidden frame is still open. The owner has answered every question, and
README.md has the answers.
