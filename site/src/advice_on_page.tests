// The warnings about hunger, as the player sees them on the page. advice.tests has the rules by
// themselves.
import test_tabs { css, wait }
import ./helpers { coughs, load, message, open_game, play, resume_storm, tally, words }
import ./scene/measuring { color_at, layout_of }

with test_tabs

test "a warning follows a take-back, and is still there after a reload" {
  tab = open_game()
  play(tab, "124" + "d".repeat(14) + "z")
  expect message(tab) == "You took a move back. Moss needs one of the next 4 letters!"
  expect tally(tab) == "75 left today, 13 dropped"
  tab.reload()
  expect message(tab) == "I fell to the grass. Moss needs one of the next 4 letters!"
  expect tally(tab) == "75 left today, 13 dropped"
}

test "a stuck chick is told the fewest coughs, until it could take a letter in time" {
  tab = resume_storm("124321422131q43141")
  expect words(tab)[1] == "MERR" and tab.texts(css(".tuck .strength b")) == ["4"]
  expect tab.name_of(css("canvas")) == "The robin holds W. Next come H A T."
  expect message(tab).ends_with(". Tuck is stuck, and needs 2 coughs!")
  expect tab.count(css(".advised")) == 1 and tab.name_of(css(".advised")) == "Cough R for Tuck"
  play(tab, "c")
  expect message(tab) == "Tuck coughed up R. Tuck is stuck, and needs 1 cough!"
  play(tab, "c")
  expect message(tab) == "Tuck coughed up R. Tuck needs one of the next 4 letters!"
  expect words(tab)[1] == "ME" and tab.count(css(".advised")) == 0
  play(tab, "d2")
  expect words(tab)[1] == "MEH" and coughs(tab) == "1 cough left"
}

test "if the coughs left are too few, the page says so, and still allows them" {
  tab = resume_storm("124321422131q43141")
  play(tab, "xx")
  expect words(tab)[0] == "" and coughs(tab) == "1 cough left" and tab.count(css(".advised")) == 0
  expect message(tab)
    == "Pip coughed up E. 1 cough is too few to save Tuck, who needs 2. Try taking back."
  play(tab, "c")
  expect words(tab)[1] == "MER"
  expect message(tab)
    == "Tuck coughed up R. No coughs are left to save Tuck, who needs 1. Try taking back."
  play(tab, "c")
  expect message(tab) == "The brood has no coughs left."
  play(tab, "dddd")
  expect tab.texts(css(".outcome h2")) == ["Tuck got too hungry."]
}

test "two coughs are too few for a chick that needs three, and no button stands out" {
  tab = resume_storm("243d31312dd4cd2412d")
  expect words(tab)[2] == "FEA" and tab.texts(css(".moss .strength b")) == ["1"]
  expect message(tab)
    == "W fell to the grass. 2 coughs are too few to save Moss, who needs 3. Try taking back."
  expect tab.count(css(".advised")) == 0
}

test "a cough that leaves a word is advised, and doesn't ease hunger" {
  tab = resume_storm("4321d434421312d31")
  expect words(tab)[3] == "BARR" and message(tab).ends_with(". Dot is stuck, and needs 1 cough!")
  play(tab, "b")
  expect words(tab)[3] == "BAR" and tab.texts(css(".dot .strength b")) == ["4"]
  wait(1s)
  scene = layout_of(tab)
  expect color_at(tab, scene, scene.bubble(:dot).moved(0.0, -19.0)) == 0xffd75e
  play(tab, "r4")
  expect tab.name_of(css(".dot .feathers")) == "1 of 6 feathers" and words(tab)[3] == "W"
}

test "a hungry chick is told to digest first, unless its word can take a letter in time" {
  tab = resume_storm("243122424433r4143")
  expect words(tab)[1] == "BEAR" and tab.texts(css(".tuck .strength b")) == ["4"]
  expect tab.name_of(css("canvas")) == "The robin holds A. Next come W H A."
  expect message(tab).ends_with(". Digest BEAR first, so that Tuck can eat in time!")
  expect tab.count(css(".advised")) == 0
  play(tab, "w")
  expect message(tab) == "Tuck digested BEAR. Tuck needs one of the next 4 letters!"
  expect tab.name_of(css(".tuck .feathers")) == "2 of 6 feathers"

  other = resume_storm("4321d434421312d31b")
  expect words(other)[3] == "BAR"
  expect message(other).ends_with(". Dot needs one of the next 4 letters!")
}

test "a chick that can't starve isn't told that it needs the last letter" {
  tab = open_game()
  moves = "124131q114132q143er1234wdd2d34d223we342x41dr341q11243dde34r2313d3e2wdxxd1x1dx11ddddd1"
  load(tab, "2027-01-09", "sunny", moves + "d".repeat(16))
  expect words(tab) == ["SECO"] and tab.texts(css(".in-danger .strength b")) == ["4"]
  expect tally(tab).starts_with("1 left today") and tab.count(css(".advised")) == 0
  expect message(tab) == "O fell to the grass."
  play(tab, "d")
  expect message(tab) == "N fell to the grass. Pip must cough once."
  expect tab.count(css(".pip .advised")) == 1
  play(tab, "xq")
  expect tab.texts(css(".outcome h2")) == ["All four have fledged!"]
}

test "a chick that would starve without the last letter is told that it needs it" {
  tab = open_game()
  moves = "41234142d2r434114q2w124r4dd221w41232e4r3d321q3ed3ddd2ddddd3dd3dddddddcddd2dddd3e"
  load(tab, "2027-01-09", "sunny", moves + "d".repeat(11) + "cddd")
  expect tab.texts(css(".tuck .strength b")) == ["1"] and tally(tab).starts_with("1 left today")
  expect message(tab) == "O fell to the grass. Tuck needs this very letter!"
}

test "a hungry chick that can't starve gets no warning, but its card is red and it stops a skip" {
  tab = resume_storm(
    "421343223114r412w3423e21q214231214r43442w1333e14r4ddddddd41dq4ddddddd4ddddddd4dddddddd"
  )
  expect words(tab) == ["CALOR"] and tab.texts(css(".dot.in-danger .strength b")) == ["4"]
  expect message(tab) == "T fell to the grass." and tally(tab).starts_with("3 left today")
  play(tab, "s")
  expect message(tab) == "Dot is hungry, so no letter can be skipped."
  expect tally(tab).starts_with("3 left today")
}
