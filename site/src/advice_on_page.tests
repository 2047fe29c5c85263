// The warnings about hunger, as the player sees them on the page.
import test_tabs { css }
import ./helpers { message, open_game, play, resume_storm, tally, words }

with test_tabs

test "a warning follows a take-back, and is still there after a reload" {
  tab = open_game()
  play(tab, "124" + "d".repeat(14) + "z")
  expect message(tab) == "You took a move back. Moss needs one of the next 4 letters!"
  expect tally(tab) == "75 left today, 13 dropped"
  tab.reload()
  expect message(tab) == "I fell to the grass. Moss needs one of the next 4 letters!"
  expect tally(tab) == "75 left today, 13 dropped"
}

test "two coughs are too few for a chick that needs three, and no button stands out" {
  tab = resume_storm("243d31312dd4cd2412d")
  expect words(tab)[2] == "FEA" and tab.texts(css(".moss .strength b")) == ["1"]
  expect message(tab)
    == "W fell to the grass. 2 coughs are too few to save Moss, who needs 3. Try taking back."
  expect tab.count(css(".advised")) == 0
}

test "a hungry chick that can't starve gets no warning, but its card is red and it stops a skip" {
  tab = resume_storm(
    "421343223114r412w3423e21q214231214r43442w1333e14r4ddddddd41dq4ddddddd4ddddddd4dddddddd"
  )
  expect words(tab) == ["CALOR"] and tab.texts(css(".dot.in-danger .strength b")) == ["4"]
  expect message(tab) == "T fell to the grass." and tally(tab).starts_with("3 left today")
  play(tab, "s")
  expect message(tab) == "Dot is hungry, so no letter can be skipped."
  expect tally(tab).starts_with("3 left today")
}
