// A test's clock starts on 2027-03-01. That day's sunny letters begin like this:
//
//     s t t e o s t a o r r n k a t i r c r b r a b a l m i a o n d h r k v e e r r o n
import codec
import json
import sha256
import test_tabs { BrowserTab, css, open_blank_tab }
import time { Date }
import ./chick { Letter }
import ./game { Game }
import ./journal { Nest }
import ./notation { read_moves }
import ./weather { Weather }

// These leave Dot alone in the nest, with HER.
pub const moves_until_her = "313132242311q3e22w44r412444r33312333e422w14141q"

// These fledge the brood on tern and river, stoat and bark, stork and almond, and air, crab and
// heron.
pub const winning_moves = moves_until_her + "44r"

// Here Dot coughs up the R of HER, and fledges on HEN.
pub const win_with_a_cough = "313132242311q3e22w44r412444r33312333e422w14141bqd4r"

// These fledge Tuck and Dot, drop 58 letters, and leave one to come.
pub const moves_until_dusk = "dddddd4321ddddd32d4dd1dd3ed24d1qd3dd421dd3dd21dd3dd4dd23ew1qdd4r"
  + "dd31ddddd3d1ddddddddd3d1qdddddd1d"

// These leave no letters, and Dot alone in the nest with HERALDE.
pub const moves_until_heralde =
  moves_until_her + [11, 14, 7, 12, 4].map(drops => "d".repeat(drops)).join("4")

// After these, a skip drops 16 letters, which is the most that it ever can.
pub const before_a_long_run = "3133124344r1d3222144d2e4dd3413dr31qd43d2dded4w4"

pub fn todays_nest(weather: Weather) -> Nest {
  Nest { date: Date { year: 2027, month: 3, day: 1 }, weather }
}

pub fn sunny_game(moves: Str) -> Game { todays_nest(:sunny).day().after(read_moves(moves)) }

pub fn stormy_game(moves: Str) -> Game { todays_nest(:stormy).day().after(read_moves(moves)) }

// A new game, in which the robin brings just these letters.
pub fn start(letters: Str, weather: Weather = :sunny) -> Game {
  Game(weather, letters.bytes.filter_map(byte => Letter.of(byte)))
}

// A sunny game with just these letters, after these moves. It fails if one is refused.
pub fn played(letters: Str, moves: Str) -> Game {
  var game = start(letters)
  for move in read_moves(moves) { game.play(move) }
  game
}

// A saved journal that has one nest's game, and no other.
pub fn journal_with(
  moves: Str,
  nest: Str = "2027-03-01 sunny",
  take_backs: Int = 0,
  best_stars: Int = 0,
) -> Text {
  attempt = json.fill(`{"moves":?,"take_backs":?,"best_stars":?}`, moves, take_backs, best_stars)
  `{"attempts":{"` + "{nest}\":{attempt}" + `}}`
}

// Tests paint the canvas without a GPU, so they're much quicker with few frames.
pub fn open_game() -> BrowserTab {
  tab = open_blank_tab()
  tab.set_frame_rate(2)
  tab.visit("/")
  tab
}

// A phone has a touch screen, on which Stet's look makes the buttons bigger.
pub fn open_phone(width: Int, height: Int) -> BrowserTab {
  tab = open_blank_tab()
  tab.add_touch_screen()
  tab.resize(width, height)
  tab.set_frame_rate(2)
  tab.visit("/")
  tab
}

// Opens a sunny game in which these moves have been made.
pub fn resume(moves: Str) -> BrowserTab {
  tab = open_game()
  tab.store(:unsent, "journal", journal_with(moves))
  tab
}

// Opens a stormy game in which these moves have been made.
pub fn resume_storm(moves: Str) -> BrowserTab {
  tab = open_game()
  load(tab, "2027-03-01", "stormy", moves)
  tab
}

// Reloads the tab at this nest, with these moves made there and none at any other.
pub fn load(tab: BrowserTab, date: Str, weather: Str, moves: Str) {
  tab.store(:unsent, "journal", journal_with(moves, nest: "{date} {weather}"))
  tab.store(
    :local,
    "choice",
    json.fill(`{"made_on":"2027-03-01","nest":{"date":?,"weather":?}}`, date, weather),
  )
  tab.reload()
}

// Presses keys. 1 to 4 feed a chick, q, w, e and r digest, x, c, v and b cough, d drops, s skips
// and z takes back.
pub fn play(tab: BrowserTab, keys: Str) {
  for key in keys.chars { tab.press("{key}") }
}

pub fn message(tab: BrowserTab) -> Text { tab.texts(css(".message")).join("") }

pub fn words(tab: BrowserTab) -> List<Text> { tab.texts(css(".chick .letters")) }

pub fn tally(tab: BrowserTab) -> Text { tab.texts(css(".tally span")).join(", ") }

pub fn coughs(tab: BrowserTab) -> Text { tab.texts(css(".coughs")).join("") }

// A short stand-in for lines that are too many to write out.
pub fn fingerprint(lines: [Text]) -> Text { codec.hex(sha256.sha256(lines.join("\n"))[..8]) }
