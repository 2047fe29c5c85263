import test_tabs { BrowserTab, css }
import ./helpers { open_game, play, resume, words }

with test_tabs

test "a card shows the words that its chick has digested, before it fledges too" {
  tab = resume("313132242311q")
  expect tab.texts(css(".digested")) == ["Digested: tern", "", "", ""]
  play(tab, "z")
  expect tab.texts(css(".digested")) == ["", "", "", ""]
  play(tab, "q3e22w44r412444r")
  expect tab.texts(css(".digested"))
    == ["Digested: tern", "Digested: stoat", "Digested: stork", "Digested: air, crab"]
}

test "a card suggests words, and opens the list at the chick's letters" {
  tab = resume("313132242311")

  // Moss has STOR, and K, A, T and I are in sight.
  expect tab.texts(css(".moss .idea")) == ["stork", "storage", "stories"]
  expect tab.texts(css(".moss .idea b")) == ["k", "a", "i"]
  expect tab.texts(css(".pip .idea")) == ["terns"] and tab.texts(css(".pip .more")) == ["2 words"]
  tab.click("Words for Pip")
  expect tab.value("Words that begin with") == "tern"
  expect tab.texts(css(".shelves > *")) == ["2 feathers", "tern", "3 feathers", "terns"]
}

fn play_on(date: Str, keys: Str) -> BrowserTab {
  tab = open_game()
  tab.click(css(".nest"))
  tab.click("{date}, 0 stars")
  play(tab, keys)
  tab
}

test "a card suggests another word in place of a coarse one" {
  tab = play_on("Feb 24", "ddd1dd1")
  expect words(tab)[0] == "PE" and tab.texts(css(".pip .idea")) == ["peek", "peony", "per"]
}

test "a card that has only coarse words to suggest points to the list, which has them" {
  tab = play_on("Feb 27", "ddddddd1dd111")
  expect words(tab)[0] == "SPUN"
  expect tab.texts(css(".pip .ideas > span")) == ["see the list", "2 words"]
  tab.resize(320, 640)
  expect tab.bounding_box(css(".no-idea")).width <= tab.bounding_box("Words for Pip").width
  tab.click("Words for Pip")
  expect tab.texts(css("dd")) == ["spun", "spunk"]
}

test "a card says that a chick is full up if no word is longer" {
  tab = resume("1ddd1d1")
  expect words(tab)[0] == "SOT" and tab.texts(css(".pip .ideas > span")) == ["full up", "1 word"]
}
