// How the page fits a phone. test/phones.py fills it with more than any one game shows.
import test_tabs { BrowserTab, css, wait }
import ./game { Beak }
import ./helpers {
  before_a_long_run, load, message, open_game, open_phone, resume, win_with_a_cough,
}
import ./scene/measuring { seat_of }

with test_tabs

test "the page fits a small phone, with each chick above its own card" {
  tab = resume("313132242311")
  for (width, height) in [(320, 640), (390, 700), (760, 900), (1280, 720)] {
    tab.resize(width, height)
    expect not tab.overflows_horizontally(css("html, main > header, .controls, .strength"))
    drop = tab.bounding_box("Drop the letter")
    expect drop.y + drop.height <= F64(height)

    for i, card in tab.bounding_boxes(css(".chick")) {
      expect (seat_of(tab, Beak.all[i]).x - card.x - card.width / 2.0).abs() < 20.0
    }
  }
}

fn open_with_mouse_or_finger() -> BrowserTab {
  if each(false, true) { open_phone(320, 640) } else { open_game() }
}

// On both kinds of small screen, the scene, the message and each button are whole and apart.
fn expect_to_fit_phones(tab: BrowserTab) {
  for (width, height) in [(320, 640), (844, 390)] {
    tab.resize(width, height)
    wait(1s)
    expect not tab.overflows_horizontally(
      css("html, main > header, .controls, .message, .digested, .strength, .flown, .skip > span")
    )
    boxes = tab.bounding_boxes(css("canvas, .message, .counts, .digested, main button"))
    for i, box in boxes {
      expect box.x >= 0.0 and box.x + box.width <= F64(width)
      expect box.y >= 0.0 and box.y + box.height <= F64(height)
      expect not boxes[..i].any(other => other.overlaps(box))
    }

    expect tab.bounding_boxes(css(".moves button, .controls button")).all(box => box.height >= 32.0)
    expect tab.bounding_box(css(".controls")).height < 50.0
  }
}

test "a phone needs no scrolling, upright or on its side, in play, at either ending or in the plan" {
  set_time_limit(120s)
  tab = open_with_mouse_or_finger()
  moves = each(
    "",
    "313132242311q3e22",
    "34334412122312",
    before_a_long_run,
    win_with_a_cough,
    "d".repeat(20),
  )
  load(tab, "2027-03-01", "sunny", moves)
  expect_to_fit_phones(tab)
  if tab.count(css(".outcome")) == 1 {
    tab.click("Watch the robin's plan")
    expect_to_fit_phones(tab)
  }
}

// These are for the stormy nest.
const five_words_for_pip = "34122133e1q134313e321q133e433ddcd121q14v11q31dd1d2w224vr41q31414r441"

// The game can still be read, but the message gets longer.
fn damage_journal(tab: BrowserTab) {
  text = tab.stored(:unsent, "journal") else panic("no game was saved")
  tab.store(:unsent, "journal", text[..text.size - 2] + ",")
  tab.reload()
}

test "a phone needs no scrolling with five words on a card, and a long message" {
  tab = open_with_mouse_or_finger()
  load(tab, "2027-03-01", "stormy", five_words_for_pip)
  damage_journal(tab)
  expect tab.texts(css(".pip .digested")).join("").split(',').list().size == 5
  expect message(tab)
    == "A saved game couldn't be read. MAR is enough for Pip to fledge. Digest it! "
      + "No coughs are left to save Tuck, who needs 1. Try taking back."
  expect_to_fit_phones(tab)
}

test "on an upright phone the page is no wider than the screen, and How to play shows whole" {
  tab = open_phone(320, 640)
  load(tab, each("2027-03-01", "2026-12-28"), "sunny", "")
  help = tab.bounding_box("How to play")
  expect help.x + help.width <= 320.0 and not tab.overflows_horizontally(css("html"))
}

test "a date and its year fit the header's button on a small phone, in every month" {
  set_time_limit(120s)
  tab = open_game()
  tab.resize(320, 640)
  for month in 1..=12 {
    load(tab, "2026-{month.zero_pad(2)}-28", "sunny", "")
    expect tab.has_text(css(".nest"), "28, 2026")
    expect not tab.overflows_horizontally(css("html, main > header, .nest, .nest .date"))
    expect tab.bounding_box(css(".nest .date")).height < tab.bounding_box(css(".nest")).height
  }
}
