import test_tabs { wait }
import ../helpers {
  before_a_long_run, moves_until_dusk, play, sunny_game, win_with_a_cough, winning_moves,
}
import ./measuring { layout_of }
import ./reading { Reader }

with test_tabs

fn grass(reader: Reader, count: Int) -> Text {
  scene = layout_of(reader.tab)
  List
    .filled_by(count, i => reader.tile(scene.litter(i), litter_size, angle: litter_angle(i)))
    .join("")
}

// Reads the tiles that are there, from the robin's to the last that's coming.
fn in_sight(reader: Reader) -> Text {
  scene = layout_of(reader.tab)
  var letters = ""
  for place in [0.0, 1.0, 2.0, 3.0] {
    (at, size) = (scene.queue(place), if place == 0.0 { held_size } else { coming_size })
    if reader.has_tile(at, size) { letters.add(reader.tile(at, size)) }
  }

  letters
}

fn bubbles(reader: Reader, with_offer: Bool = false) -> List<Text> {
  scene = layout_of(reader.tab)
  Beak.all.map(beak => reader.bubble(scene.bubble(beak), with_offer: with_offer))
}

test "all of a wasteful day's dropped letters can be read in the grass, in the order that they fell" {
  set_time_limit(180s)
  reader = Reader()
  reader.show(moves_until_dusk)
  play(reader.tab, "d")
  wait(2s)
  dropped = "STTEOSRNKATCBRBAMODRKRRNROWMAALUUORIGNLNCEDADAEALCTESPRERUT"
  expect sunny_game(moves_until_dusk + "d").dropped().as_str().upper_ascii() == dropped
  expect grass(reader, 59) == dropped
  reader.tab.resize(390, 700, pixel_ratio: 2.0)
  wait(1s)
  expect grass(reader, 59) == dropped
}

test "after a skip, its letters can be read in the grass" {
  set_time_limit(180s)
  reader = Reader()
  for (moves, fallen) in [
    ("34334412122312", "TIR"),
    ("243143114", "RR"),
    (before_a_long_run, "NBBAOHVERR" + "RNOOWSMAEALTTNUU"),
  ] {
    reader.show(moves)
    play(reader.tab, "s")
    wait(1500ms)
    expect grass(reader, fallen.size) == fallen
  }
}

const leftovers = "RNOOWSMAEALTTNUULORTWIGNLNACOEDADAEALCSTOESPREROUT"

// Has a "#" for each tile with dark ink, and a "." for each with pale.
fn shades(reader: Reader, count: Int) -> Text {
  scene = layout_of(reader.tab)
  List
    .filled_by(count, i => if reader.darkest_ink(scene.litter(i), litter_size) < 100 {
      "#"
    } else {
      "."
    })
    .join("")
}

test "two seconds after a win, all the leftovers can be read in the grass, and again after a reload" {
  set_time_limit(180s)
  reader = Reader()
  reader.show(winning_moves[..winning_moves.size - 1])
  play(reader.tab, "r")
  wait(2s)
  expect grass(reader, 50) == leftovers and shades(reader, 50) == ".".repeat(50)
  expect in_sight(reader) == ""
  reader.tab.resize(390, 700, pixel_ratio: 2.0)
  reader.tab.reload()
  wait(1s)
  expect grass(reader, 50) == leftovers
}

test "leftovers lie after the player's own drops and are paler, and a lost day has none" {
  set_time_limit(180s)
  reader = Reader()
  reader.tab.set_reduced_motion(true)

  // Dot drops the O and N of HERON, and fledges on HER.
  reader.show(winning_moves[..winning_moves.size - 3] + "ddr")
  expect grass(reader, 52) == "ON" + leftovers and shades(reader, 4) == "##.."

  reader.show("313132242311" + "d".repeat(16))
  expect grass(reader, 16) == "KATIRCRBRABALMIA" and shades(reader, 16) == "#".repeat(16)
  expect not reader.has_pale_tile(layout_of(reader.tab).litter(16), litter_size)
    and in_sight(reader) == "ONDH"
}

test "a coughed letter is seen at the beak, and is then read in the grass in the order of falling" {
  set_time_limit(180s)
  reader = Reader()
  reader.show("3131d")
  beak = layout_of(reader.tab).beak_tip(:pip)
  expect not reader.has_tile(beak, coughed_size)
  reader.tab.set_frame_rate(60)
  wait(500ms)
  play(reader.tab, "x")
  wait(20ms)
  expect reader.has_tile(beak, 0.8 * coughed_size)
  reader.tab.set_frame_rate(2)
  wait(1s)
  expect grass(reader, 2) == "OE"
    and shades(reader, 2) == "##"
    and not reader.has_tile(beak, coughed_size)
  play(reader.tab, "z")
  wait(1s)
  expect grass(reader, 1) == "O"
    and not reader.has_tile(layout_of(reader.tab).litter(1), litter_size)

  reader.show(win_with_a_cough)
  wait(1s)
  expect grass(reader, 52) == "RO" + leftovers and shades(reader, 4) == "##.."
}

test "the robin's letter and the next three can be read, up to the day's last" {
  set_time_limit(180s)
  reader = Reader()

  // The robin doesn't bob then, so its letter is always in the same place.
  reader.tab.set_reduced_motion(true)
  reader.show("1")
  expect in_sight(reader) == "TTEO"
  play(reader.tab, "2d3")
  wait(1s)
  expect in_sight(reader) == "OSTA"
  play(reader.tab, "z")
  wait(1s)
  expect in_sight(reader) == "EOST"
  reader.show(moves_until_dusk[..moves_until_dusk.size - 2])
  expect in_sight(reader) == "OUT"
}

test "each bubble has its own chick's letters, and then the robin's if the chick would take it" {
  set_time_limit(180s)
  reader = Reader()
  reader.show("313132242311")
  expect bubbles(reader) == ["TERN", "STO", "STOR", "A"]
  expect bubbles(reader, with_offer: true) == ["TERN", "STOK", "STORK", "AK"]
  play(reader.tab, "q3e22")
  wait(2s)
  expect bubbles(reader) == ["", "STOAT", "", "A"]
  expect bubbles(reader, with_offer: true) == ["I", "STOAT", "I", "AI"]
}

test "on a small phone, and on its side, the letters in sight, the bubbles and the grass can be read" {
  set_time_limit(180s)
  reader = Reader()
  reader.tab.set_reduced_motion(true)
  reader.show("313132242311dx")
  for (width, height) in [(320, 640), (844, 390)] {
    reader.tab.resize(width, height, pixel_ratio: 2.0)
    wait(1s)
    expect in_sight(reader) == "ATIR" and grass(reader, 2) == "KN"
    expect bubbles(reader) == ["TER", "STO", "STOR", "A"]
  }
}

// The middle of a fallen letter as it's drawn, and points around its rounded edge.
pub fn points_on_litter(scene: Layout, index: Int) -> List<Point> {
  (cos, sin) = (litter_angle(index).cos() * litter_size, litter_angle(index).sin() * litter_size)
  var points: List<Point> = [scene.litter(index)]
  for (across, down) in [(32.0, 20.0), (28.0, 30.0), (18.0, 34.0)] {
    for (x, y) in [(across, down), (-across, down), (across, -down), (-across, -down)] {
      points.push(scene.litter(index).moved(x * cos - (y + 2.0) * sin, x * sin + (y + 2.0) * cos))
    }
  }

  points
}
