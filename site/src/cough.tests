// Coughing, as the player sees it on the page.
import test_tabs { css, wait }
import ./helpers {
  coughs, load, message, moves_until_heralde, open_game, play, resume, resume_storm, tally,
  win_with_a_cough, words,
}
import ./scene/measuring { color_at, layout_of }

with test_tabs

test "a cough takes no time, outlasts a reload, and can be taken back" {
  tab = open_game()
  play(tab, "3131d")
  expect tab.texts(css(".strength b")) == ["19", "15", "18", "15"]
  play(tab, "x")
  for _ in 0..2 {
    expect words(tab) == ["T", "", "ST", ""] and message(tab) == "Pip coughed up E."
    expect tab.name_of(css("canvas")) == "The robin holds S. Next come T A O."
    expect tally(tab) == "86 left today, 2 dropped" and coughs(tab) == "5 coughs left"
    expect tab.texts(css(".strength b")) == ["19", "15", "18", "15"]
    tab.reload()
  }

  play(tab, "z")
  expect words(tab) == ["TE", "", "ST", ""]
  expect tally(tab) == "86 left today, 1 dropped" and coughs(tab) == "6 coughs left"
}

test "each chick's button names its last letter, and its key does the same as the button" {
  tab = resume("313132242311")
  expect tab.texts(css(".cough span")) == ["Cough N", "Cough O", "Cough R", "Cough A"]
  if each(false, true) {
    play(tab, "xcvb")
  } else {
    for button in ["N for Pip", "O for Tuck", "R for Moss", "A for Dot"] {
      tab.click("Cough {button}")
    }
  }

  expect words(tab) == ["TER", "ST", "STO", ""] and coughs(tab) == "2 coughs left"
  expect tab.texts(css(".cough span")) == ["Cough R", "Cough T", "Cough O", "Cough"]
  expect tab.attribute("Cough for Dot", "aria-disabled") == "true"
}

test "the keys that cut, copy and paste don't cough" {
  tab = resume("313132242311")
  for key in ["control+x", "control+c", "control+v", "meta+c"] { tab.press(key) }
  expect coughs(tab) == "6 coughs left"
}

test "a chick that has just digested has nothing to cough up" {
  tab = resume("313132242311q")
  play(tab, "x")
  expect message(tab) == "Pip holds nothing to cough up."
  expect tab.name_of(css(".pip .feathers")) == "2 of 4 feathers" and coughs(tab) == "6 coughs left"
}

test "the coughs run out, and starting again restores them all" {
  tab = resume("313132242311xxxxc")
  expect coughs(tab) == "1 cough left"
  play(tab, "cv")
  expect message(tab) == "The brood has no coughs left." and words(tab) == ["", "S", "STOR", "A"]
  expect coughs(tab) == "0 coughs left"
    and tab.attribute("Cough R for Moss", "aria-disabled") == "true"
  tab.click("Start again")
  tab.click("Yes, start again")
  expect coughs(tab) == "6 coughs left"
}

test "a coughed letter counts as dropped, and its own square turns black" {
  set_time_limit(120s)
  tab = open_game()
  play(tab, win_with_a_cough)
  expect tab.count(css(".stars .earned")) == 3 and tally(tab) == "50 to spare, 2 dropped"
  expect message(tab).ends_with(", air, crab, hen.")
  tab.click("Copy result")
  squares = (tab.copied() else "").lines()[1..].join("")
  expect squares.char_count() == 41 and squares.ends_with("🟨⬛🟨⬛🟦")
}

test "taking back a cough costs a star, like any other move" {
  tab = resume(win_with_a_cough[..win_with_a_cough.size - 4])
  play(tab, "zbqd4r")
  expect tab.texts(css(".stars .earned")) == ["Earned: Fledge all four", "Earned: Drop 8 or fewer"]
}

test "a stuck chick is told the fewest coughs, until it could take a letter in time" {
  tab = resume_storm("124321422131q43141")
  expect words(tab)[1] == "MERR" and tab.texts(css(".tuck .strength b")) == ["4"]
  expect tab.name_of(css("canvas")) == "The robin holds W. Next come H A T."
  expect message(tab).ends_with(". Tuck is stuck, and needs 2 coughs!")
  expect tab.count(css(".advised")) == 1 and tab.name_of(css(".advised")) == "Cough R for Tuck"
  play(tab, "c")
  expect message(tab) == "Tuck coughed up R. Tuck is stuck, and needs 1 cough!"
  play(tab, "c")
  expect message(tab) == "Tuck coughed up R. Tuck needs one of the next 4 letters!"
  expect words(tab)[1] == "ME" and tab.count(css(".advised")) == 0
  play(tab, "d2")
  expect words(tab)[1] == "MEH" and coughs(tab) == "1 cough left"
}

test "if the coughs left are too few, the page says so, and still allows them" {
  tab = resume_storm("124321422131q43141")
  play(tab, "xx")
  expect words(tab)[0] == "" and coughs(tab) == "1 cough left" and tab.count(css(".advised")) == 0
  expect message(tab)
    == "Pip coughed up E. 1 cough is too few to save Tuck, who needs 2. Try taking back."
  play(tab, "c")
  expect words(tab)[1] == "MER"
  expect message(tab)
    == "Tuck coughed up R. No coughs are left to save Tuck, who needs 1. Try taking back."
  play(tab, "c")
  expect message(tab) == "The brood has no coughs left."
  play(tab, "dddd")
  expect tab.texts(css(".outcome h2")) == ["Tuck got too hungry."]
}

test "a cough that leaves a word is advised, and doesn't ease hunger" {
  tab = resume_storm("4321d434421312d31")
  expect words(tab)[3] == "BARR" and message(tab).ends_with(". Dot is stuck, and needs 1 cough!")
  play(tab, "b")
  expect words(tab)[3] == "BAR" and tab.texts(css(".dot .strength b")) == ["4"]
  wait(1s)
  scene = layout_of(tab)
  expect color_at(tab, scene, scene.bubble(:dot).moved(0.0, -19.0)) == 0xffd75e
  play(tab, "r4")
  expect tab.name_of(css(".dot .feathers")) == "1 of 6 feathers" and words(tab)[3] == "W"
}

test "a hungry chick is told to digest first, unless its word can take a letter in time" {
  tab = resume_storm("243122424433r4143")
  expect words(tab)[1] == "BEAR" and tab.texts(css(".tuck .strength b")) == ["4"]
  expect tab.name_of(css("canvas")) == "The robin holds A. Next come W H A."
  expect message(tab).ends_with(". Digest BEAR first, so that Tuck can eat in time!")
  expect tab.count(css(".advised")) == 0
  play(tab, "w")
  expect message(tab) == "Tuck digested BEAR. Tuck needs one of the next 4 letters!"
  expect tab.name_of(css(".tuck .feathers")) == "2 of 6 feathers"

  other = resume_storm("4321d434421312d31b")
  expect words(other)[3] == "BAR"
  expect message(other).ends_with(". Dot needs one of the next 4 letters!")
}

test "a chick that can't starve isn't told that it needs the last letter" {
  tab = open_game()
  moves = "124131q114132q143er1234wdd2d34d223we342x41dr341q11243dde34r2313d3e2wdxxd1x1dx11ddddd1"
  load(tab, "2027-01-09", "sunny", moves + "d".repeat(16))
  expect words(tab) == ["SECO"] and tab.texts(css(".in-danger .strength b")) == ["4"]
  expect tally(tab).starts_with("1 left today") and tab.count(css(".advised")) == 0
  expect message(tab) == "O fell to the grass."
  play(tab, "d")
  expect message(tab) == "N fell to the grass. Pip must cough once."
  expect tab.count(css(".pip .advised")) == 1
  play(tab, "xq")
  expect tab.texts(css(".outcome h2")) == ["All four have fledged!"]
}

test "a chick that would starve without the last letter is told that it needs it" {
  tab = open_game()
  moves = "41234142d2r434114q2w124r4dd221w41232e4r3d321q3ed3ddd2ddddd3dd3dddddddcddd2dddd3e"
  load(tab, "2027-01-09", "sunny", moves + "d".repeat(11) + "cddd")
  expect tab.texts(css(".tuck .strength b")) == ["1"] and tally(tab).starts_with("1 left today")
  expect message(tab) == "O fell to the grass. Tuck needs this very letter!"
}

test "a game that was saved at nightfall reopens, and a cough wins it" {
  tab = resume(moves_until_heralde)
  expect words(tab) == ["HERALDE"] and message(tab) == "T fell to the grass. Dot must cough once."
  expect tab.texts(css(".advised span")) == ["Cough E"]
  play(tab, "r")
  expect message(tab) == "HERALDE isn't a listed word yet. Dot must cough once."
  play(tab, "b")
  expect message(tab) == "Dot coughed up E. HERALD is enough for Dot to fledge. Digest it!"
  expect tab.count(css(".advised")) == 0
  play(tab, "r")
  expect tab.count(css(".stars .earned")) == 2 and tally(tab) == "0 to spare, 49 dropped"
}

test "after the last letter, night falls on the cough that goes too far" {
  tab = resume(moves_until_heralde)
  play(tab, "bb")
  expect message(tab) == "Dot coughed up D. Dot must cough twice."
  play(tab, "bb")
  expect words(tab) == ["HER"] and tab.count(css(".outcome")) == 0
  play(tab, "b")
  expect tab.texts(css(".outcome h2")) == ["Night fell on the nest."]
  play(tab, "b")
  expect message(tab) == "The day is over." and coughs(tab) == "1 cough left"
  play(tab, "z")
  expect words(tab) == ["HER"]
}

test "the help explains coughing, with each weather's number and the keys" {
  tab = open_game()
  tab.click("How to play")
  expect tab.has_text(
    css("dialog ol"),
    "6 coughs on a sunny day, 4 on a breezy one and 3 on a stormy",
  )
  tab.click("Keyboard")
  expect tab.has_text(css("dialog details"), "Cough for Moss")
}
