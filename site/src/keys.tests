import test_tabs
import ./helpers { coughs, message, open_game, resume, tally, words }

with test_tabs

test "the keys feed, digest and drop, and one that's held down acts once" {
  tab = open_game()
  for key in ["1", "2", "3", "1", "4", "d", "1", "q"] { tab.press(key) }
  expect words(tab) == ["", "T", "T", "O"] and message(tab) == "Pip digested SET."
  tab.key_down("d")
  tab.key_repeat("d")
  tab.key_up("d")
  expect tally(tab) == "83 left today, 2 dropped"
}

test "the keys that cut, copy and paste don't cough" {
  tab = resume("313132242311")
  for key in ["control+x", "control+c", "control+v", "meta+c"] { tab.press(key) }
  expect coughs(tab) == "6 coughs left"
}
