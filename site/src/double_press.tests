// Double clicks and double taps, as the player makes them on the page.
import clock { FakeClock }
import test_tabs { BrowserTab, css, wait }
import ./game { Beak }
import ./helpers { load, open_game, open_phone, play, tally, words }
import ./scene/geometry { Point }
import ./scene/layout { Layout }

with test_tabs

// This is 2027-01-09, at nine in the morning.
const january_9_ms = 1_799_485_200_000

fn middle_of(tab: BrowserTab, target: Str) -> Point {
  box = tab.bounding_box(target)
  Point { x: box.x + box.width / 2.0, y: box.y + box.height / 2.0 }
}

fn seat_of(tab: BrowserTab, beak: Beak) -> Point {
  box = tab.bounding_box(css("canvas"))
  scene = Layout(box.width, box.height)
  Point { x: box.x + scene.seat(beak).x * scene.scale, y: box.y + scene.seat(beak).y * scene.scale }
}

// A step has to name an element, and nothing behind a dialog will do.
fn frontmost(tab: BrowserTab) -> Text {
  if tab.count(css("dialog")) > 0 { css("dialog") } else { css("html") }
}

fn tap_at(tab: BrowserTab, at: Point) {
  box = tab.bounding_box(frontmost(tab))
  tab.finger_down(frontmost(tab), at.x - box.x, at.y - box.y)
  tab.finger_up()
}

// A finger seldom lands on the very same spot twice.
fn double_tap_at(tab: BrowserTab, at: Point) {
  tap_at(tab, at)
  wait(200ms)
  tap_at(tab, at.moved(6.0, -8.0))
}

fn expect_new_game_on_january_8(tab: BrowserTab) {
  expect tab.name_of(css(".nest")) == "Choose a nest. This is Jan 8, Sunny"
  expect tally(tab) == "88 left today, 0 dropped" and words(tab) == ["", "", "", ""]
}

test "a double click on a date opens its nest, and feeds no chick"
    with Clock = FakeClock { ms: january_9_ms } {
  tab = open_game()
  tab.click(css(".nest"))
  tab.double_click("Jan 8, 0 stars")
  expect_new_game_on_january_8(tab)
}

test "a double tap on a date opens its nest, and feeds no chick"
    with Clock = FakeClock { ms: january_9_ms } {
  tab = open_phone(390, 844)
  tab.tap(css(".nest"))
  wait(1s)
  double_tap_at(tab, middle_of(tab, "Jan 8, 0 stars"))
  expect_new_game_on_january_8(tab)
}

test "a double click on either answer to starting again feeds no chick" {
  (answer, left) = each(("Cancel", 82), ("Yes, start again", 84))
  tab = open_game()
  tab.resize(1920, 1000)
  load(tab, "2027-01-09", "sunny", "")
  play(tab, "12")
  tab.click("Start again")
  tab.double_click(answer)
  expect tally(tab) == "{left} left today, 0 dropped"
  tab.reload()
  expect tally(tab) == "{left} left today, 0 dropped"
}

test "two quick clicks or taps on a chick feed it twice" {
  tab = open_game()
  pip = seat_of(tab, :pip)
  if each(true, false) {
    double_tap_at(tab, pip)
  } else {
    tab.point_at(css("html"), pip.x, pip.y)
    tab.double_click(css("html"))
  }

  expect words(tab) == ["ST", "", "", ""]
}
