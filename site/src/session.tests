import test_tabs { BrowserTab, TabStorageArea, css, open_blank_tab, role }
import ./helpers { journal_with, message, open_game, play, resume, tally, winning_moves, words }

with test_tabs

test "a game is still there after a reload" {
  tab = open_game()
  play(tab, "12d1")
  tab.reload()
  expect words(tab) == ["SE", "T", "", ""] and tally(tab) == "87 left today, 1 dropped"
  expect message(tab) == "Pip has SE."
}

test "the first version's games and stars move to the area that outlasts a crash" {
  tab = open_blank_tab()
  tab.store(
    :local,
    "journal",
    `{"attempts":{"2027-02-28 sunny":{"best_stars":2},"2027-03-01 sunny":{"moves":"31"}}}`,
  )
  tab.visit("/")
  expect words(tab) == ["T", "", "S", ""]
  play(tab, "3")
  if each(false, true) { tab.store(:local, "journal", none) }
  tab.reload()
  expect words(tab) == ["T", "", "ST", ""]
  tab.click(css(".nest"))
  expect tab.texts(css(".day")).first_items(2) == ["Today begun", "Feb 28 ★★☆"]
}

test "taking back undoes a digestion, a meal or a drop, and stops at the start" {
  tab = open_game()
  play(tab, "1dd1dd1q")
  tab.click("Take back")
  expect words(tab)[0] == "SET" and tab.name_of(css(".pip .feathers")) == "0 of 4 feathers"
  tab.press("z")
  tab.press("z")
  expect words(tab)[0] == "SE" and tally(tab) == "86 left today, 3 dropped"
  expect tab.texts(css(".strength b")) == ["19", "15", "15", "15"]
  for _ in 0..6 { tab.press("z") }
  expect tally(tab) == "91 left today, 0 dropped" and tab.is_disabled("Take back")
}

test "starting again asks first, and the keys do nothing meanwhile" {
  tab = open_game()
  play(tab, "1d")
  tab.click("Start again")
  tab.press("d")
  tab.press("escape")
  expect tally(tab) == "89 left today, 1 dropped"
  tab.click("Start again")
  tab.click("Yes, start again")
  expect tally(tab) == "91 left today, 0 dropped" and words(tab) == ["", "", "", ""]
}

test "any game but a new one can be started again, which leaves a new one with the same stars" {
  set_time_limit(120s)
  tab = open_game()
  for moves in ["", "1", "d".repeat(20), winning_moves] {
    for take_backs in [0, 1, 7] {
      tab.store(:unsent, "journal", journal_with(moves, take_backs: take_backs, best_stars: 3))
      if tab.is_enabled("Start again") {
        tab.click("Start again")
        tab.click("Yes, start again")
      }

      expect tab.stored(:unsent, "journal") == journal_with("", best_stars: 3)
      expect tab.is_disabled("Start again")
    }
  }
}

test "two tabs take turns at one game, and no letter is served twice" {
  (first, second) = (open_game(), open_game())
  play(first, "1")
  play(second, "2")
  play(first, "3")
  for tab in [first, second] { expect words(tab) == ["S", "T", "T", ""] }
}

test "a move doesn't wipe out the stars that another tab saved at the same moment" {
  tab = open_game()
  tab.store(
    :unsent,
    "journal",
    `{"attempts":{"2027-02-28 sunny":{"best_stars":2}}}`,
    is_heard: false,
  )
  play(tab, "1")
  tab.reload()
  expect words(tab) == ["S", "", "", ""]
  tab.click(css(".nest"))
  expect tab.texts(css(".day")).first_items(2) == ["Today begun", "Feb 28 ★★☆"]
}

test "a move in a tab that's behind doesn't wipe out the other tab's moves" {
  tab = resume("3")
  tab.store(:unsent, "journal", journal_with("313132242311"), is_heard: false)
  play(tab, "d")
  tab.reload()
  expect words(tab) == ["TERN", "STO", "STOR", "A"] and tally(tab) == "79 left today, 0 dropped"
}

test "whatever is done in a tab that's behind, it catches up, says so, and can then play on" {
  tab = resume("3")
  tab.store(:unsent, "journal", journal_with("313"), is_heard: false)
  button = each("Feed Dot", "Take back", "Start again")
  tab.click(button)
  if button == "Start again" { tab.click("Yes, start again") }
  expect words(tab) == ["T", "", "ST", ""]
  expect message(tab) == "This game has moved on in another tab. Here is where it stands."
  play(tab, "1")
  expect words(tab) == ["TE", "", "ST", ""]
}

test "the game goes on when nothing can be saved" {
  tab = open_game()
  tab.set_storage_full(true)
  for key in ["1", "2", "3"] { tab.press(key) }
  expect words(tab) == ["S", "T", "T", ""]
}

test "a saved game is played only as far as the rules allow" {
  tab = resume("11123")
  expect words(tab) == ["ST", "", "", ""]
  play(tab, "4")
  expect words(tab) == ["ST", "", "", "T"]
  tab.store(:unsent, "journal", "not a journal")
  tab.reload()
  expect tally(tab) == "91 left today, 0 dropped"
}

const damage_notice = "A saved game couldn't be read."

const damaged_journal = `{"attempts":{"2027-02-28 sunny":{"best_stars":3},`
  + `"2027-02-20 stormy":{"moves":"d","take_backs":-1},`
  + `"2027-02-27 sunny":{"best_stars":2},"2027-03-01 sunny":{"moves":"3131"}}}`

fn open_with(area: TabStorageArea, journal: Str?) -> BrowserTab {
  tab = open_game()
  tab.store(area, "journal", journal)
  tab.reload()
  tab
}

test "a damaged entry costs no other nest its game or stars, in a first-version journal too" {
  tab = open_with(each(TabStorageArea.unsent, TabStorageArea.local), damaged_journal)
  expect words(tab) == ["TE", "", "ST", ""] and tally(tab) == "87 left today, 0 dropped"
  expect message(tab) == "{damage_notice} Pip has TE."
  play(tab, "3")
  expect message(tab) == "Moss has STO."
  tab.reload()
  expect words(tab) == ["TE", "", "STO", ""] and message(tab) == "Moss has STO."
  tab.click(css(".nest"))
  expect tab.texts(css(".day")).first_items(3) == ["Today begun", "Feb 28 ★★★", "Feb 27 ★★☆"]
  expect tab.texts(css(".streak")) == ["Streak: 2 days"]
  tab.click(role(:tab, "Stormy"))
  expect tab.texts(css(".day")).has("Feb 20 ☆☆☆")
}

test "a journal in which nothing can be read gives a new game, and the page says so" {
  tab = open_with(each(TabStorageArea.unsent, TabStorageArea.local), "not a journal")
  expect tally(tab) == "91 left today, 0 dropped" and message(tab).starts_with(damage_notice)
  play(tab, "1")
  expect message(tab) == "Pip has S."
}

test "the notice of damage lasts until a move is made, even one that can't be saved" {
  tab = open_with(:unsent, damaged_journal)
  play(tab, "e")
  expect message(tab) == "{damage_notice} ST isn't a listed word yet."
  tab.reload()
  tab.click(css(".nest"))
  tab.click("Feb 26, 0 stars")
  expect message(tab).starts_with(damage_notice)
  tab.set_storage_full(true)
  play(tab, "d")
  expect not message(tab).contains(damage_notice)
}

test "an empty or missing journal isn't said to be damaged" {
  tab = open_game()
  for area in [TabStorageArea.local, TabStorageArea.unsent] {
    for journal in [some(""), some("\{}"), some(`{"attempts":{}}`), none] {
      tab.store(area, "journal", journal)
      expect message(tab).starts_with("Tap a chick")
    }
  }
}

test "the first version's journal stands in for one that's empty or can't be read at all" {
  tab = open_with(:local, `{"attempts":{"2027-03-01 sunny":{"moves":"31"}}}`)
  tab.store(:unsent, "journal", "")
  expect message(tab) == "Pip has T."
  tab.store(:unsent, "journal", "not a journal")
  expect message(tab) == "{damage_notice} Pip has T."
  play(tab, "3")
  tab.reload()
  expect words(tab) == ["T", "", "ST", ""] and message(tab) == "Moss has ST."
}
