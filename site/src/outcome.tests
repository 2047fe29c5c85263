import test_tabs { BrowserTab, css, wait }
import ./helpers {
  load, message, moves_until_dusk, moves_until_her, open_game, play, resume, tally, winning_moves,
}

with test_tabs

fn earned(tab: BrowserTab) -> List<Text> { tab.texts(css(".stars .earned")) }

test "three fledglings aren't enough, and the fourth wins the day" {
  set_time_limit(120s)
  tab = open_game()
  play(tab, winning_moves[..winning_moves.size - 1])
  expect tab.texts(css(".flown"))
    == ["Fledged! tern, river", "Fledged! stoat, bark", "Fledged! stork, almond"]
  expect tab.count(css(".outcome")) == 0
    and tab.has_text(css(".message"), "HERON is enough for Dot")
  play(tab, "r")
  expect tab.texts(css(".outcome h2")) == ["All four have fledged!"]
  expect earned(tab)
    == ["Earned: Fledge all four", "Earned: Drop 8 or fewer", "Earned: Take nothing back"]
  expect tab.texts(css(".message"))
    == ["Digested: tern, river, stoat, bark, stork, almond, air, crab, heron."]
  play(tab, "d1z")
  expect tally(tab) == "50 to spare, 0 dropped" and earned(tab).size == 3
}

test "after a win the robin has nothing, and the leftovers aren't counted as drops" {
  tab = resume(winning_moves[..winning_moves.size - 1])
  expect tab.name_of(css("canvas")) == "The robin holds R. Next come N O O."
  expect tab.texts(css(".drop")) == ["Drop R d"] and tally(tab) == "50 left today, 0 dropped"
  play(tab, "r")
  expect tab.name_of(css("canvas")) == "The robin has no letters left."
  expect tab.texts(css(".drop")) == ["Drop d"] and tally(tab) == "50 to spare, 0 dropped"
  expect earned(tab).size == 3
  tab.click("Copy result")
  squares = (tab.copied() else "").lines()[1..].join("")
  expect squares.char_count() == 41 and not squares.contains("⬛")
}

test "on a lost day the letters stay with the robin" {
  tab = resume("313132242311" + "d".repeat(16))
  expect tab.texts(css(".outcome h2")) == ["Dot got too hungry."]
  expect tab.name_of(css("canvas")) == "The robin holds O. Next come N D H."
  expect tally(tab) == "63 left today, 16 dropped"
}

test "eight drops earn the second star, and nine miss just that one" {
  tab = resume(moves_until_her)
  play(tab, "4b" + "d".repeat(7) + "r")
  expect tally(tab) == "44 to spare, 8 dropped" and earned(tab).size == 3
  load(tab, "2027-03-01", "sunny", moves_until_her)
  play(tab, "4b" + "d".repeat(8) + "r")
  expect tally(tab) == "43 to spare, 9 dropped"
  expect tab.texts(css(".stars li"))
    == ["Earned: Fledge all four", "Missed: Drop 8 or fewer", "Earned: Take nothing back"]
}

test "taking a move back costs a star, even after a reload" {
  tab = resume(winning_moves[..winning_moves.size - 1])
  play(tab, "z4")
  tab.reload()
  play(tab, "r")
  expect earned(tab) == ["Earned: Fledge all four", "Earned: Drop 8 or fewer"]
  tab.click("Copy result")
  expect tab.copied() == """
    Four Hungry Beaks, 2027-03-01, Sunny ★★☆
    🟩🟨🟩🟨🟩🟧🟧🟦🟧🟩🟨🟨
    🟩🟧🟧🟦🟦🟦🟨🟧🟦🟦🟦🟩
    🟩🟩🟨🟧🟩🟩🟩🟦🟧🟧🟨🟦
    🟨🟦🟨🟦🟦
    """
}

test "starting again forgets the moves that were taken back" {
  set_time_limit(120s)
  tab = open_game()
  play(tab, "dzd")
  tab.click("Start again")
  tab.click("Yes, start again")
  play(tab, winning_moves)
  expect earned(tab).size == 3
}

test "after taking back every move, starting again wins back the third star" {
  set_time_limit(120s)
  tab = open_game()
  expect tab.is_disabled("Start again")
  play(tab, "1z")
  expect tab.is_enabled("Start again")
  tab.click("Start again")
  tab.click("Yes, start again")
  expect tab.is_disabled("Start again")
  play(tab, winning_moves)
  expect earned(tab).size == 3
}

test "a won game is erased only if the player agrees" {
  tab = resume(winning_moves)
  tab.click("Start again")
  tab.press("escape")
  expect earned(tab).size == 3
  tab.click("Start again")
  tab.click("Yes, start again")
  expect tally(tab) == "91 left today, 0 dropped"
}

test "a breezy win leads to the stormy nest, and a stormy win to no other" {
  set_time_limit(120s)
  tab = open_game()
  load(tab, "2027-03-01", "breezy", "3414233e32241114r3323e42w31q42124314r44124312341q2w4r33e")
  tab.click("Play Stormy")
  expect tally(tab) == "80 left today, 0 dropped"
  play(tab, "421343223114r412w3423e21q214231214r43442w1333e14r4441q44r")
  expect tab.texts(css(".outcome button")) == ["Copy result", "Watch the robin's plan"]
  tab.click("Watch the robin's plan")
  expect message(tab) == "Here is what the robin had in mind."
  expect tally(tab) == "80 left today, 0 dropped"
}

test "a lost day says why, and can be taken back or tried again" {
  tab = resume("1" + "d".repeat(19))
  expect tab.texts(css(".outcome h2")) == ["Tuck got too hungry."]
  expect tab.is_visible("20 letters in a row passed Tuck by, and 0 of the 4 had fledged.")
  tab.click("Take back a move")
  expect tab.texts(css(".strength b")) == ["2", "1", "1", "1"]
  play(tab, "d")
  tab.click("Try again")
  tab.click("Yes, start again")
  expect tally(tab) == "91 left today, 0 dropped"
}

test "night falls when the last letter has gone" {
  tab = resume(moves_until_dusk)
  expect tab.name_of(css("canvas")) == "The robin holds T. It's the last letter."
  play(tab, "d")
  expect tab.texts(css(".outcome h2")) == ["Night fell on the nest."]
  expect tab.is_visible("The robin ran out of letters, and 2 of the 4 had fledged.")
  expect tally(tab) == "0 left today, 59 dropped"
}

test "the robin's plan fledges the brood, and leaves the player's game and stars alone" {
  tab = resume("d".repeat(20))
  tab.click("Watch the robin's plan")
  wait(2s)
  expect tally(tab) == "89 left today, 0 dropped"
  play(tab, "d1z")
  tab.hide()
  wait(40s)
  tab.show()
  expect tab.texts(css(".flown")).last() == "Fledged! air, crab, heron"
  expect tab.count(css(".outcome")) == 0 and tally(tab) == "50 to spare, 0 dropped"
  expect tab.name_of(css("canvas")) == "The robin has no letters left."
  tab.click("Back to my game")
  expect tab.texts(css(".outcome h2")) == ["Pip got too hungry."]
  expect tally(tab) == "71 left today, 20 dropped"
  tab.click(css(".nest"))
  expect tab.texts(css(".day"))[0] == "Today begun"
}

test "choosing another nest stops the robin's plan" {
  tab = resume("d".repeat(20))
  tab.click("Watch the robin's plan")
  tab.click(css(".nest"))
  tab.click("Feb 28, 0 stars")
  wait(3s)
  play(tab, "d")
  expect tally(tab).ends_with(", 1 dropped")
    and tab.texts(css(".strength b")) == ["19", "19", "19", "19"]
}
