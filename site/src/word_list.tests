import test_tabs { BrowserTab, css }
import ./helpers { open_game, play, resume, tally, words }

with test_tabs

test "a card suggests words, and opens the list at the chick's letters" {
  tab = resume("313132242311")

  // Moss has STOR, and K, A, T and I are in sight.
  expect tab.texts(css(".moss .idea")) == ["stork", "storage", "stories"]
  expect tab.texts(css(".moss .idea b")) == ["k", "a", "i"]
  expect tab.texts(css(".pip .idea")) == ["terns"] and tab.texts(css(".pip .more")) == ["2 words"]
  tab.click("Words for Pip")
  expect tab.value("Words that begin with") == "tern"
  expect tab.texts(css(".shelves > *")) == ["2 feathers", "tern", "3 feathers", "terns"]
}

fn play_on(date: Str, keys: Str) -> BrowserTab {
  tab = open_game()
  tab.click(css(".nest"))
  tab.click("{date}, 0 stars")
  play(tab, keys)
  tab
}

test "a card suggests another word in place of a coarse one" {
  tab = play_on("Feb 24", "ddd1dd1")
  expect words(tab)[0] == "PE" and tab.texts(css(".pip .idea")) == ["peek", "peony", "per"]
}

test "a card that has only coarse words to suggest points to the list, which has them" {
  tab = play_on("Feb 27", "ddddddd1dd111")
  expect words(tab)[0] == "SPUN"
  expect tab.texts(css(".pip .ideas > span")) == ["see the list", "2 words"]
  tab.resize(320, 640)
  expect tab.bounding_box(css(".no-idea")).width <= tab.bounding_box("Words for Pip").width
  tab.click("Words for Pip")
  expect tab.texts(css("dd")) == ["spun", "spunk"]
}

test "a card says that a chick is full up if no word is longer" {
  tab = resume("1ddd1d1")
  expect words(tab)[0] == "SOT" and tab.texts(css(".pip .ideas > span")) == ["full up", "1 word"]
}

test "the list counts every word, and a shelf shows no more than 48" {
  tab = resume("11")
  tab.click("Words for Pip")
  expect tab.texts(css(".count")) == ["463 words"]
  expect tab.texts(css("dt"))[1..3] == ["2 feathers", "3 feathers"]
  [_, whole, cut_short, ..] = tab.texts(css("dd")) else panic("too few shelves")
  expect whole.words().list().size == 15 and not whole.contains("more")
  expect cut_short.ends_with(" stoat and 37 more")
  expect cut_short.cut_text(" and ").0.words().list().size == 48
}

test "the list finds the words that were added for the owner" {
  tab = open_game()
  tab.click("Words for Dot")
  for word in ["attest", "attested", "astern", "orcs", "colours"] {
    tab.type("Words that begin with", word)
    expect tab.texts(css("dd")).first() == word
  }
}

test "the list can be searched, and typing there makes no move" {
  tab = open_game()
  tab.click("Words for Dot")
  tab.type("Words that begin with", " WRENCHED")
  expect tab.texts(css(".count")) == ["1 word"] and tab.texts(css("dd")) == ["wrenched"]
  tab.type("Words that begin with", "d1é")
  expect tab.texts(css(".count")) == ["No listed word begins that way."]
  tab.click("Close")
  expect tally(tab) == "91 left today, 0 dropped"
  play(tab, "d")
  expect tally(tab) == "90 left today, 1 dropped"
}
