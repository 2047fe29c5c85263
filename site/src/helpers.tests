// A test's clock starts on 2027-03-01. That day's sunny letters begin like this:
//
//     s t t e o s t a o r r n k a t i r c r b r a b a l m i a o n d h r k v e e r r o n
import test_tabs { BrowserTab, css, open_blank_tab }
import ./game { Beak, Move }

// Tests paint the canvas without a GPU, so they're much quicker with few frames.
pub fn open_game() -> BrowserTab {
  tab = open_blank_tab()
  tab.set_frame_rate(2)
  tab.visit("/")
  tab
}

// Makes moves with the buttons. 1 to 4 feed a chick, q, w, e and r digest, and d drops.
pub fn play(tab: BrowserTab, moves: Str) {
  for move in moves.bytes {
    if "1234".find(move) is some(i) { tab.click("Feed {Beak.all[i].label}") }
    if "qwer".find(move) is some(i) { tab.click("Digest for {Beak.all[i].label}") }
    if move == 'd' { tab.click("Drop the letter") }
  }
}

pub fn message(tab: BrowserTab) -> Text { tab.texts(css(".message")).join("") }

pub fn words(tab: BrowserTab) -> List<Text> { tab.texts(css(".chick .letters")) }

pub fn tally(tab: BrowserTab) -> Text { tab.texts(css(".tally span")).join(", ") }
