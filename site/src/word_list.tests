import test_tabs { css }
import ./helpers { open_game, play, resume, tally }

with test_tabs

test "the list counts every word, and a shelf shows no more than 48" {
  tab = resume("11")
  tab.click("Words for Pip")
  expect tab.texts(css(".count")) == ["463 words"]
  expect tab.texts(css("dt"))[1..3] == ["2 feathers", "3 feathers"]
  [_, whole, cut_short, ..] = tab.texts(css("dd")) else panic("too few shelves")
  expect whole.words().list().size == 15 and not whole.contains("more")
  expect cut_short.ends_with(" stoat and 37 more")
  expect cut_short.cut_text(" and ").0.words().list().size == 48
}

test "a whole word that's typed is the first that the list shows" {
  tab = open_game()
  tab.click("Words for Dot")
  for word in ["attest", "attested", "astern", "orcs", "colours"] {
    tab.type("Words that begin with", word)
    expect tab.texts(css("dd")).first() == word
  }
}

test "the list can be searched, and typing there makes no move" {
  tab = open_game()
  tab.click("Words for Dot")
  tab.type("Words that begin with", " WRENCHED")
  expect tab.texts(css(".count")) == ["1 word"] and tab.texts(css("dd")) == ["wrenched"]
  tab.type("Words that begin with", "d1é")
  expect tab.texts(css(".count")) == ["No listed word begins that way."]
  tab.click("Close")
  expect tally(tab) == "91 left today, 0 dropped"
  play(tab, "d")
  expect tally(tab) == "90 left today, 1 dropped"
}
