// Double clicks and double taps, as the player makes them on the page.
import clock { FakeClock }
import test_tabs { BoundingBox, BrowserTab, css, wait }
import ./helpers { load, open_game, open_phone, play, tally, winning_moves, words }
import ./scene/geometry { Point }
import ./scene/measuring { seat_of }

with test_tabs

// This is 2027-01-09, at nine in the morning.
const january_9_ms = 1_799_485_200_000

fn middle(box: BoundingBox) -> Point {
  Point { x: box.x + box.width / 2.0, y: box.y + box.height / 2.0 }
}

fn middle_of(tab: BrowserTab, target: Str) -> Point { middle(tab.bounding_box(target)) }

// A step has to name an element, and nothing behind a dialog will do.
fn frontmost(tab: BrowserTab) -> Text {
  if tab.count(css("dialog")) > 0 { css("dialog") } else { css("html") }
}

fn tap_at(tab: BrowserTab, at: Point) {
  box = tab.bounding_box(frontmost(tab))
  tab.finger_down(frontmost(tab), at.x - box.x, at.y - box.y)
  tab.finger_up()
}

fn click_at(tab: BrowserTab, at: Point, is_double: Bool = false) {
  box = tab.bounding_box(frontmost(tab))
  tab.point_at(frontmost(tab), at.x - box.x, at.y - box.y)
  if is_double {
    tab.double_click(frontmost(tab))
  } else {
    tab.pointer_down()
    tab.pointer_up()
  }
}

// A finger seldom lands on the very same spot twice.
fn double_tap_at(tab: BrowserTab, at: Point) {
  tap_at(tab, at)
  wait(200ms)
  tap_at(tab, at.moved(6.0, -8.0))
}

fn expect_new_game_on_january_8(tab: BrowserTab) {
  expect tab.name_of(css(".nest")) == "Choose a nest. This is Jan 8, Sunny"
  expect tally(tab) == "88 left today, 0 dropped" and words(tab) == ["", "", "", ""]
}

test "a double click on a date opens its nest, and feeds no chick"
    with Clock = FakeClock { ms: january_9_ms } {
  tab = open_game()
  tab.click(css(".nest"))
  tab.double_click("Jan 8, 0 stars")
  expect_new_game_on_january_8(tab)
}

test "a double tap on a date opens its nest, and feeds no chick"
    with Clock = FakeClock { ms: january_9_ms } {
  tab = open_phone(390, 844)
  tab.tap(css(".nest"))
  wait(1s)
  double_tap_at(tab, middle_of(tab, "Jan 8, 0 stars"))
  expect_new_game_on_january_8(tab)
}

test "a double click on either answer to starting again feeds no chick" {
  (answer, left) = each(("Cancel", 82), ("Yes, start again", 84))
  tab = open_game()
  tab.resize(1920, 1000)
  load(tab, "2027-01-09", "sunny", "")
  play(tab, "12")
  tab.click("Start again")
  tab.double_click(answer)
  expect tally(tab) == "{left} left today, 0 dropped"
  tab.reload()
  expect tally(tab) == "{left} left today, 0 dropped"
}

test "two quick clicks or taps on a chick feed it twice" {
  tab = open_game()
  pip = seat_of(tab, :pip)
  if each(true, false) { double_tap_at(tab, pip) } else { click_at(tab, pip, is_double: true) }
  expect words(tab) == ["ST", "", "", ""]
}

table Device     | width: Int | height: Int {
  desktop        | 1280       | 800
  upright_phone  | 320        | 640
  sideways_phone | 844        | 390
}

fn Device.open(self) -> BrowserTab {
  tab = if self == :desktop { open_game() } else { open_phone(@width, @height) }
  tab.set_reduced_motion(true)
  tab.set_frame_rate(1)
  tab
}

fn Device.press(self, tab: BrowserTab, at: Point, is_double: Bool = false) {
  if self == :desktop {
    click_at(tab, at, is_double: is_double)
  } else if is_double {
    double_tap_at(tab, at)
  } else {
    tap_at(tab, at)
  }
}

// Presses each button that opens or closes a dialog, or swaps the cards and the day's outcome. This
// returns what the page showed after each.
fn tour(device: Device, tab: BrowserTab, is_double: Bool) -> List<Text> {
  routes: List<(Text, List<Text>)> = [
    (
      "12",
      [css(".nest"), "Feb 28, 0 stars", css(".nest"), "Feb 18, 0 stars", css(".nest"), "Close"],
    ),
    ("12", ["Words for Tuck", "Close", "Start again", "Cancel", "Start again", "Yes, start again"]),
    ("d".repeat(20), ["Take back a move", "Feed Dot", "Try again", "Yes, start again"]),
    (
      winning_moves[..winning_moves.size - 1],
      ["Digest for Dot", "Play Breezy", "How to play", "Close"],
    ),
  ]
  var screens = List<Text>()
  for (moves, buttons) in routes {
    load(tab, "2027-03-01", "sunny", moves)
    for button in buttons {
      device.press(tab, middle_of(tab, button), is_double: is_double)
      screens.push(tab.screen())
      wait(600ms)
    }
  }

  screens
}

test "a double press that changes what's under it does just what a single one does" {
  set_time_limit(240s)
  device = each(Device.desktop, Device.upright_phone, Device.sideways_phone)
  tab = device.open()
  after_single = tour(device, tab, false)
  for i, screen in tour(device, tab, true) { expect screen == after_single[i] }
}

test "a double press outside a dialog only closes it, whatever lies behind" {
  set_time_limit(120s)
  device = each(Device.desktop, Device.sideways_phone)
  tab = device.open()
  load(tab, "2027-03-01", "sunny", "31")
  before = tab.screen()
  buttons = tab.bounding_boxes(css("header button, .dot button, .controls button")).map(middle)
  tab.press_in("Words for Pip", "enter")
  dialog = tab.bounding_box(css("dialog"))
  tab.press("escape")
  outside = (buttons + [seat_of(tab, :pip)]).filter(
    at => not (dialog.x - 7.0 < at.x < dialog.x + dialog.width)
  )
  expect outside.size >= 5 and outside.last() == seat_of(tab, :pip)
  for at in outside {
    tab.press_in("Words for Pip", "enter")
    device.press(tab, at, is_double: true)
    expect tab.screen() == before
    wait(600ms)
  }
}

test "after a dialog closes, a key or a press on another chick works at once" {
  device = each(Device.desktop, Device.upright_phone)
  tab = device.open()
  tab.press_in(css(".nest"), "enter")
  device.press(tab, middle_of(tab, "Today, 0 stars"))
  play(tab, "1")
  device.press(tab, seat_of(tab, :dot))
  expect words(tab) == ["S", "", "", "T"]
}

test "the chick behind a dialog ignores a flurry of presses, and is fed after a pause" {
  device = each(Device.desktop, Device.sideways_phone)
  tab = device.open()
  pip = seat_of(tab, :pip)
  tab.press_in("Words for Pip", "enter")
  for _ in 0..3 {
    device.press(tab, pip)
    wait(400ms)
  }

  expect words(tab) == ["", "", "", ""]
  wait(200ms)
  device.press(tab, pip, is_double: true)
  expect words(tab) == ["ST", "", "", ""]
}
