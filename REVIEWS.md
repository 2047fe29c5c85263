# Reviews

## 2027-01-09, at 953ae23

Two bugs were found, and both were seen in the built page, in Chromium. Moves are given by their
keys, from a new game.

### Bugs, worst first

1. **The warning can ask for a letter that the chick doesn't need, and obeying it loses the day.**
   - Input: the sunny nest of 2027-01-09. Play
     `124131q114132q143er1234wdd2d34d223we342x41dr341q11243dde34r2313d3e2wdxxd1x1dx11ddddd1`, and
     then 16 drops. Pip is alone in the nest, with SECO and 3 of its 4 feathers, and must be fed
     within 4. The robin holds the last letter, N, and 1 cough is left.
   - Right answer: the page shouldn't say that Pip needs the N. Pip can't starve with one letter
     left, and one cough leaves SEC, which fledges it. `dxq` wins.
   - What it did: it said "Pip needs this very letter!", and Pip's Cough button didn't stand out.
     Feeding Pip, with `1`, brought "Night fell on the nest." Taking that back costs a star.
   - It's rare: it was found by searching for it, and not by random play.

2. **Some damage to a saved game loses it, or its stars, with no notice.** This needs storage that
   has been corrupted or edited.
   - Input: on 2027-01-09, the journal is
     `{"attempts":{"2027-01-09 sunny":{"moves":"1234","take_backs":0,"best_stars":3}}}`, with one
     byte changed. Open the page.
   - Right answer: README.md says that if a nest's entry can't be read, the page says that a saved
     game couldn't be read. It does so for `"take_backs":-1`.
   - What it did: it gave no notice in any of these cases. With `sunnx` for `sunny`, or `movez` for
     `moves`, a new game opened. With `best_starz`, the calendar showed "begun" in place of three
     stars. With the moves `1?34`, a game opened that was never played, in which Tuck has nothing
     and Dot has R in place of E.

### For the owner to decide

- **Should the warning look at what can still be won, when the last letters are all in sight?** It
  only looks at hunger. Both of these follow the rules as they're written, and both lose a day that
  could be won:
  - 2027-01-08 sunny, after
    `3d2441d43213r4d142dd4w1234r4q12dd44112r132dddddqdddd3dedddddccd2dddw2dd2d22`, 16 drops and
    `cddd`. Only N, E, R and Y are left, and the page says "Digest LOT first, so that Tuck can eat
    in time!" After `w` there's no way to win, while `c222w` wins with LONER.
  - 2027-01-09 sunny, after
    `41234142d2r434114q2w124r4dd221w41232e4r3d321q3ed3ddd2ddddd3dd3dddddddcddd2dddd3e`, 11 drops
    and `cddd`. Tuck has DOI, and "needs this very letter", the last N. That's true, but `2` brings
    the night, while `c2w` wins with DON.
- **Should more words be kept off the cards?** README.md says that a card never suggests a coarse
  word, but only the 20 that you named are screened. Pip's first suggestion is "smut" in 2027-01-05
  breezy after `1d1dd1`, and "butt" in 2026-12-28 sunny after `ddd1d1ddddddddddd1`. The list also
  has tit, bum, nude, lewd and kinky, which aren't screened.
- **Should LIED be added?** README.md says that the list lacks some words, but this is an everyday
  one. In 2027-01-07 stormy, `dd1d1dd1ddd1` gets "No listed word begins with LIED."
- **Is "Skip ahead" right?** The ticket has the button always name a letter, and README.md already
  asks about this. It said "Skip ahead" for 22 of the 128 skips that were tried.

### What was tried, and held

- About 3,000 key presses in 40 nests, with skips, coughs, refused moves, take-backs and reloads,
  beside a separate model of the rules. The cards, the counts, the Skip button and when the day
  ended all agreed, and the page reported no error.
- A search of about 375,000 simulated games for advice that loses a day in its last four letters.
  There, advice to cough never did, and "Try taking back" was never said of a day that could be won.
- Two windows on one nest and on two, starting again while the other plays on, and leaving the
  robin's plan early and at its end. Full storage gets a warning.
- A journal of five years, whole and cut short. It keeps its streak, and a move takes about 45 ms.
- Keys behind the calendar, the help and the question before starting again. Caps Lock, shifted
  digits, Ctrl+S, a held Enter, a double click on "Take back a move", and odd text in the word list.
- 37 games with long messages or many words, at 320 by 640 and 844 by 390. None needed scrolling.

Sound, touch, dragging, midnight, crashes and other browsers weren't tried.
