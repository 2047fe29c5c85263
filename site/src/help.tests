import test_tabs { css }
import ./helpers { open_game }

with test_tabs

test "the help gives the size of each meal" {
  tab = open_game()
  tab.click("How to play")
  expect tab.texts(css(".meal")) == ["ANT +1", "ANTS +2", "ANTLER +4"]
  tab.press("escape")
  expect tab.count(css("dialog")) == 0
}

test "the help explains skipping, and gives its key" {
  tab = open_game()
  tab.click("How to play")
  expect tab.has_text(css("dialog ol"), "when one must be fed within 4 letters")
  tab.click("Keyboard")
  expect tab.has_text(css("dialog details"), "Skip unwanted letters")
}

test "the help explains coughing, with each weather's number and the keys" {
  tab = open_game()
  tab.click("How to play")
  expect tab.has_text(
    css("dialog ol"),
    "6 coughs on a sunny day, 4 on a breezy one and 3 on a stormy",
  )
  tab.click("Keyboard")
  expect tab.has_text(css("dialog details"), "Cough for Moss")
}
