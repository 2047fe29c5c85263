import test_tabs { BrowserTab, css, open_blank_tab, role, wait }
import ./helpers { open_game, play, resume, tally, winning_moves, words }

with test_tabs

fn heading(tab: BrowserTab) -> Text { tab.name_of(css(".nest")) }

test "each weather and date has its own game, and a reload stays with the chosen one" {
  tab = open_game()
  play(tab, "12")
  tab.click(css(".nest"))
  expect tab.texts(css(".day")).first_items(2) == ["Today begun", "Feb 28 ☆☆☆"]
  tab.click(role(:tab, "Stormy"))
  expect tab.texts(css(".terms")) == [
    "Each chick needs 6 feathers, and must be fed within every 12 letters. The brood shares 3 coughs.",
  ]
  tab.click("Today, 0 stars")
  play(tab, "4")
  tab.reload()
  expect heading(tab) == "Choose a nest. This is Today, Stormy" and words(tab) == ["", "", "", "B"]
  expect tab.texts(css(".strength b")) == ["11", "11", "11", "12"]
  expect tab.name_of(css(".pip .feathers")) == "0 of 6 feathers"

  tab.click(css(".nest"))
  tab.click(role(:tab, "Sunny"))
  tab.click("Today, 0 stars")
  expect words(tab) == ["S", "T", "", ""]
}

test "the calendar gives each weather's terms" {
  tab = open_game()
  tab.click(css(".nest"))
  for (weather, feathers, letters, coughs) in [
    ("Sunny", 4, 20, 6), ("Breezy", 5, 16, 4), ("Stormy", 6, 12, 3),
  ] {
    tab.click(role(:tab, weather))
    expect tab.texts(css(".terms")) == [
      "Each chick needs {feathers} feathers, and must be fed within every {letters} letters. The brood shares {coughs} coughs.",
    ]
  }
}

test "earlier days can be played, and later ones can't" {
  tab = open_game()
  tab.click(css(".nest"))
  expect tab.is_disabled("Later") and tab.texts(css(".day span")).last() == "Feb 16"
  tab.click("Earlier")
  expect tab.texts(css(".day span")).first() == "Feb 15"
  tab.click("Feb 2, 0 stars")
  expect heading(tab) == "Choose a nest. This is Feb 2, Sunny"
}

test "a date outside today's year has its year, in the calendar and the header" {
  tab = open_game()
  tab.click(css(".nest"))
  for _ in 0..4 { tab.click("Earlier") }
  expect tab.texts(css(".day span"))[3..5] == ["Jan 1", "Dec 31, 2026"]
  tab.click("Dec 31, 2026, 0 stars")
  expect heading(tab) == "Choose a nest. This is Dec 31, 2026, Sunny"
  expect tab.texts(css(".nest")) == ["Dec 31, 2026 · Sunny"]
}

test "no two dates have the same name, and each fits its button on a small phone" {
  set_time_limit(120s)
  tab = open_game()
  tab.resize(320, 640)
  tab.click(css(".nest"))
  var names = Set<Text>()

  // These pages go back into a third year.
  for _ in 0..32 {
    for name in tab.texts(css(".day span")) {
      expect not names.has(name)
      names.add(name)
    }

    expect not tab.overflows_horizontally(css("dialog, .days, .day"))
    (buttons, stars) = (tab.bounding_boxes(css(".day")), tab.bounding_boxes(css(".day small")))
    for i, button in buttons {
      expect stars[i].y + stars[i].height <= button.y + button.height
    }

    tab.click("Earlier")
  }

  tab.click("Nov 30, 2025, 0 stars")
  expect not tab.overflows_horizontally(css("html, main > header, .nest"))
  expect not tab.bounding_box(css("h1")).overlaps(tab.bounding_box(css(".nest")))
  expect tab.bounding_box("How to play").width >= 30.0
}

test "a win shows in the calendar and the streak, and leads to the next weather" {
  tab = resume(winning_moves[..winning_moves.size - 1])
  play(tab, "r")
  tab.click(css(".nest"))
  expect tab.texts(css(".day"))[0] == "Today ★★★" and tab.texts(css(".streak")) == ["Streak: 1 day"]
  tab.click("Close")
  tab.click("Play Breezy")
  expect heading(tab) == "Choose a nest. This is Today, Breezy"
  expect tab.name_of(css("canvas")) == "The robin holds O. Next come P C E."
}

test "midnight leaves a game alone, and the next visit starts on the new day" {
  // The test starts at half past eleven at night in this zone, on February 28.
  tab = open_blank_tab()
  tab.set_time_zone("Pacific/Marquesas")
  tab.visit("/")
  play(tab, "1")
  tab.hide()
  wait(31m)
  tab.show()
  expect heading(tab) == "Choose a nest. This is Feb 28, Sunny" and words(tab)[0] != ""
  tab.reload()
  expect heading(tab) == "Choose a nest. This is Today, Sunny"
  expect tally(tab) == "91 left today, 0 dropped"
}
