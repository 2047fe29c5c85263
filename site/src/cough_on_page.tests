// Coughing, as the player sees it on the page. game.tests has the rule by itself.
import test_tabs { css }
import ./helpers {
  coughs, message, moves_until_heralde, open_game, play, resume, tally, win_with_a_cough, words,
}

with test_tabs

test "a cough takes no time, outlasts a reload, and can be taken back" {
  tab = open_game()
  play(tab, "3131d")
  expect tab.texts(css(".strength b")) == ["19", "15", "18", "15"]
  play(tab, "x")
  for _ in 0..2 {
    expect words(tab) == ["T", "", "ST", ""] and message(tab) == "Pip coughed up E."
    expect tab.name_of(css("canvas")) == "The robin holds S. Next come T A O."
    expect tally(tab) == "86 left today, 2 dropped" and coughs(tab) == "5 coughs left"
    expect tab.texts(css(".strength b")) == ["19", "15", "18", "15"]
    tab.reload()
  }

  play(tab, "z")
  expect words(tab) == ["TE", "", "ST", ""]
  expect tally(tab) == "86 left today, 1 dropped" and coughs(tab) == "6 coughs left"
}

test "each chick's button names its last letter, and its key does the same as the button" {
  tab = resume("313132242311")
  expect tab.texts(css(".cough span")) == ["Cough N", "Cough O", "Cough R", "Cough A"]
  if each(false, true) {
    play(tab, "xcvb")
  } else {
    for button in ["N for Pip", "O for Tuck", "R for Moss", "A for Dot"] {
      tab.click("Cough {button}")
    }
  }

  expect words(tab) == ["TER", "ST", "STO", ""] and coughs(tab) == "2 coughs left"
  expect tab.texts(css(".cough span")) == ["Cough R", "Cough T", "Cough O", "Cough"]
  expect tab.attribute("Cough for Dot", "aria-disabled") == "true"
}

test "a chick that has just digested has nothing to cough up" {
  tab = resume("313132242311q")
  play(tab, "x")
  expect message(tab) == "Pip holds nothing to cough up."
  expect tab.name_of(css(".pip .feathers")) == "2 of 4 feathers" and coughs(tab) == "6 coughs left"
}

test "the coughs run out, and starting again restores them all" {
  tab = resume("313132242311xxxxc")
  expect coughs(tab) == "1 cough left"
  play(tab, "cv")
  expect message(tab) == "The brood has no coughs left." and words(tab) == ["", "S", "STOR", "A"]
  expect coughs(tab) == "0 coughs left"
    and tab.attribute("Cough R for Moss", "aria-disabled") == "true"
  tab.click("Start again")
  tab.click("Yes, start again")
  expect coughs(tab) == "6 coughs left"
}

test "a coughed letter counts as dropped, and its own square turns black" {
  set_time_limit(120s)
  tab = open_game()
  play(tab, win_with_a_cough)
  expect tab.count(css(".stars .earned")) == 3 and tally(tab) == "50 to spare, 2 dropped"
  expect message(tab).ends_with(", air, crab, hen.")
  tab.click("Copy result")
  squares = (tab.copied() else "").lines()[1..].join("")
  expect squares.char_count() == 41 and squares.ends_with("🟨⬛🟨⬛🟦")
}

test "taking back a cough costs a star, like any other move" {
  tab = resume(win_with_a_cough[..win_with_a_cough.size - 4])
  play(tab, "zbqd4r")
  expect tab.texts(css(".stars .earned")) == ["Earned: Fledge all four", "Earned: Drop 8 or fewer"]
}

test "a game that was saved at nightfall reopens, and a cough wins it" {
  tab = resume(moves_until_heralde)
  expect words(tab) == ["HERALDE"] and message(tab) == "T fell to the grass. Dot must cough once."
  expect tab.texts(css(".advised span")) == ["Cough E"]
  play(tab, "r")
  expect message(tab) == "HERALDE isn't a listed word yet. Dot must cough once."
  play(tab, "b")
  expect message(tab) == "Dot coughed up E. HERALD is enough for Dot to fledge. Digest it!"
  expect tab.count(css(".advised")) == 0
  play(tab, "r")
  expect tab.count(css(".stars .earned")) == 2 and tally(tab) == "0 to spare, 49 dropped"
}

test "after the last letter, night falls on the cough that goes too far" {
  tab = resume(moves_until_heralde)
  play(tab, "bb")
  expect message(tab) == "Dot coughed up D. Dot must cough twice."
  play(tab, "bb")
  expect words(tab) == ["HER"] and tab.count(css(".outcome")) == 0
  play(tab, "b")
  expect tab.texts(css(".outcome h2")) == ["Night fell on the nest."]
  play(tab, "b")
  expect message(tab) == "The day is over." and coughs(tab) == "1 cough left"
  play(tab, "z")
  expect words(tab) == ["HER"]
}
