import test_tabs { css }
import ./helpers { coughs, message, moves_until_her, open_game, play, resume, tally, words }

with test_tabs

test "the example in README.md runs as it's shown" {
  tab = open_game()
  tab.click(css(".nest"))
  for _ in 0..3 { tab.click("Earlier") }
  tab.click("Jan 9, 0 stars")
  expect tab.name_of(css("canvas")) == "The robin holds S. Next come R R E."
  for (pressed, said) in [
    ("4", "Dot has S."),
    ("3", "Moss has R."),
    ("3", "No listed word begins with RR."),
    ("11", "Pip has RE."),
    ("3d", "E fell to the grass."),
    ("33", "RISE is a word, so Moss can digest it."),
    ("e", "Moss digested RISE."),
  ] {
    play(tab, pressed)
    expect message(tab) == said
  }

  expect tab.name_of(css(".moss .feathers")) == "2 of 4 feathers"
}

test "a letter goes to the chosen chick, and the others grow hungrier" {
  tab = open_game()
  expect tab.name_of(css("canvas")) == "The robin holds S. Next come T T E."
  expect tally(tab) == "91 left today, 0 dropped"
  for button in ["Feed Moss", "Feed Pip", "Feed Moss"] { tab.click(button) }
  expect words(tab) == ["T", "", "ST", ""]
  expect tab.texts(css(".strength b")) == ["19", "17", "20", "17"]
  expect tab.attribute(css(".tuck .bar div"), "style") == "width: 85%;"
  expect tab.name_of(css("canvas")) == "The robin holds E. Next come O S T."
  expect message(tab) == "Moss has ST." and tally(tab) == "88 left today, 0 dropped"
}

test "a chick refuses a letter that begins no word, and the page says why" {
  tab = open_game()
  play(tab, "33")
  expect Beak.all.map(beak => tab.attribute("Feed {beak.label}", "aria-disabled") == "true")
    == [false, false, true, false]
  tab.click("Feed Moss")
  expect message(tab) == "No listed word begins with STT."
  play(tab, "e")
  expect message(tab) == "ST isn't a listed word yet."
  play(tab, "q")
  expect message(tab) == "Pip has nothing to digest."
  expect words(tab) == ["", "", "ST", ""] and tally(tab) == "89 left today, 0 dropped"
}

test "a chick that has flown can't be fed, digest or cough" {
  tab = resume(moves_until_her)
  play(tab, each("1", "q", "x"))
  expect message(tab) == "Pip has already flown." and words(tab) == ["HER"]
  expect tally(tab) == "52 left today, 0 dropped" and coughs(tab) == "6 coughs left"
}

test "a finished word can be extended, and is then a bigger meal" {
  tab = open_game()
  play(tab, "1dd1dd1")
  expect message(tab) == "SET is a word, so Pip can digest it."
  expect tab.texts(css(".pip .digest span")) == ["Digest +1"]
    and tab.count(css(".pip .on-offer")) == 1
  play(tab, "1")
  expect message(tab) == "No listed word begins with SETA. Digest SET to make room."
  play(tab, "ddddddd1")
  expect tab.texts(css(".pip .digest span")) == ["Digest +2"]
  tab.click("Digest for Pip")
  expect message(tab).starts_with("Pip digested SETT.") and words(tab)[0] == ""
  expect tab.name_of(css(".pip .feathers")) == "2 of 4 feathers" and tab.count(css(".grown")) == 2
}

test "a dropped letter is counted, and neglected chicks are marked until one is too hungry" {
  tab = open_game()
  play(tab, "124")
  tab.click("Drop the letter")
  expect message(tab) == "E fell to the grass." and tally(tab) == "87 left today, 1 dropped"
  play(tab, "d".repeat(11))
  expect tab.count(css(".in-danger")) == 0
  play(tab, "d")
  expect message(tab) == "I fell to the grass. Moss needs one of the next 4 letters!"
  expect tab.texts(css(".in-danger h2")) == ["Moss"]
  play(tab, "ddd")
  expect message(tab) == "R fell to the grass. Moss needs this very letter!"
  play(tab, "d")
  expect tab.texts(css(".outcome h2")) == ["Moss got too hungry."]
  expect message(tab) == "No words were digested today."
}

test "nothing that someone does at random breaks the page" {
  set_time_limit(180s)
  open_game().run_random_steps(60)
}
