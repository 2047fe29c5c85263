import test_tabs { css }
import ./helpers { open_game, play, resume, tally }

with test_tabs

test "a card suggests words, and opens the list at the chick's letters" {
  tab = resume("313132242311")

  // Moss has STOR, and K, A, T and I are in sight.
  expect tab.texts(css(".moss .idea")) == ["stork", "storage", "stories"]
  expect tab.texts(css(".moss .idea b")) == ["k", "a", "i"]
  expect tab.texts(css(".pip .idea")) == ["terns"] and tab.texts(css(".pip .more")) == ["2 words"]
  tab.click("Words for Pip")
  expect tab.value("Words that begin with") == "tern"
  expect tab.texts(css(".shelves > *")) == ["2 feathers", "tern", "3 feathers", "terns"]
}

test "the list can be searched, and typing there makes no move" {
  tab = open_game()
  tab.click("Words for Dot")
  tab.type("Words that begin with", " WRENCHED")
  expect tab.texts(css(".count")) == ["1 word"] and tab.texts(css("dd")) == ["wrenched"]
  tab.type("Words that begin with", "d1é")
  expect tab.texts(css(".count")) == ["No listed word begins that way."]
  tab.click("Close")
  expect tally(tab) == "91 left today, 0 dropped"
  play(tab, "d")
  expect tally(tab) == "90 left today, 1 dropped"
}
