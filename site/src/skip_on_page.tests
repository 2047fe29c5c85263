// Skipping, as the player sees it on the page. skip.tests has the rule by itself.
import test_tabs { BrowserTab, css }
import ./helpers {
  before_a_long_run, journal_with, message, moves_until_heralde, open_game, play, resume,
  resume_storm, tally, words,
}

with test_tabs

// The button is dimmed just when it says only "Skip".
fn button(tab: BrowserTab) -> Text {
  label = tab.texts(css(".skip span")).join("")
  expect (tab.attribute(label, "aria-disabled") == "true") == (label == "Skip")
  label
}

test "a skip drops a run, outlasts a reload, and is taken back a letter at a time" {
  tab = resume("34334412122312")
  expect words(tab) == ["TOK", "ARRA", "STEN", "TOS"]
  expect tab.name_of(css("canvas")) == "The robin holds T. Next come I R C."
  if each(false, true) { tab.click("Skip to C") } else { play(tab, "s") }
  expect message(tab) == "3 letters fell to the grass."
  for _ in 0..2 {
    expect tab.name_of(css("canvas")) == "The robin holds C. Next come R B R."
    expect tally(tab) == "74 left today, 3 dropped"
    expect tab.texts(css(".strength b")) == ["16", "17", "15", "9"]
    tab.reload()
  }

  play(tab, "s")
  expect message(tab) == "Moss can take the C, so it can't be skipped." and button(tab) == "Skip"
  expect tally(tab) == "74 left today, 3 dropped"
  play(tab, "z")
  expect tab.name_of(css("canvas")) == "The robin holds R. Next come C R B."
  expect tally(tab) == "75 left today, 2 dropped" and button(tab) == "Skip to C"
  play(tab, "s")
  expect message(tab) == "1 letter fell to the grass." and tally(tab) == "74 left today, 3 dropped"
}

test "a skip saves just what its drops would, and keeps the count of take-backs" {
  journals = ["s", "ddd"].map(keys => {
    tab = resume("34334412122312d")
    play(tab, "z{keys}")
    journal = tab.stored(:unsent, "journal")
    tab.close()
    journal
  })

  expect journals[0] == journals[1]
  expect journals[0] is some(text) and text.contains(`"34334412122312ddd","take_backs":1`)
}

test "a skip doesn't stop for a letter that a chick could take only by digesting first" {
  tab = resume("243143114")
  expect button(tab) == "Skip to N"
  play(tab, "s")
  expect message(tab) == "2 letters fell to the grass."
  expect tab.name_of(css("canvas")) == "The robin holds N. Next come K A T."
  expect words(tab)[0] == "ETA" and words(tab)[3] == "TOO"
}

test "a skip stops for a hungry chick, though the letter can still be dropped" {
  tab = resume_storm("2413132221434423")
  expect words(tab)[0] == "FEL" and tab.texts(css(".pip .strength b")) == ["6"]
  expect button(tab) == "Skip to H"
  play(tab, "s")
  expect message(tab) == "2 letters fell to the grass. Pip needs one of the next 4 letters!"
  play(tab, "s")
  expect message(tab) == "Pip is hungry, so no letter can be skipped."
  play(tab, "d")
  expect message(tab).starts_with("H fell to the grass.") and tally(tab).ends_with(", 3 dropped")
}

// These leave R, O, U and T to come.
const four_from_the_end = moves_until_heralde[..moves_until_heralde.size - 4]

test "a skip stops at the last letter, and its drops count for the stars" {
  tab = resume(four_from_the_end)
  expect words(tab) == ["HERALDE"] and button(tab) == "Skip to T"
  play(tab, "s")
  expect tally(tab) == "1 left today, 47 dropped"
  play(tab, "s")
  expect message(tab) == "T is the last letter, so it can't be skipped."
  play(tab, "ds")
  expect message(tab)
    == "The robin has no letters left, but there's still time to digest. Dot must cough once."
  play(tab, "brs")
  expect tab.count(css(".stars .earned")) == 2 and tally(tab) == "0 to spare, 49 dropped"
  expect message(tab) == "The day is over." and button(tab) == "Skip"
}

test "pressing the dimmed button gives the reason" {
  tab = open_game()
  expect button(tab) == "Skip"
  box = tab.bounding_box("Skip")
  tab.point_at("Skip", box.width / 2.0, box.height / 2.0)
  tab.pointer_down()
  tab.pointer_up()
  expect message(tab) == "Pip can take the S, so it can't be skipped."
}

test "the button doesn't give away a letter that's out of sight" {
  tab = resume(before_a_long_run)
  expect button(tab) == "Skip ahead"
  tab.click("Skip ahead")
  expect message(tab).starts_with("16 letters fell to the grass.")
}

test "a skip in a tab that's behind isn't made, and doesn't say that letters fell" {
  tab = resume("34334412122312")
  tab.store(:unsent, "journal", journal_with("34334412122312d"), is_heard: false)
  play(tab, "s")
  expect message(tab) == "This game has moved on in another tab. Here is where it stands."
  expect tally(tab) == "76 left today, 1 dropped"
}

test "the key does nothing during the robin's plan" {
  tab = resume("d".repeat(20))
  tab.click("Watch the robin's plan")
  play(tab, "s")
  tab.click("Back to my game")
  expect message(tab) == "No words were digested today."
}
