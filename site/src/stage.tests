import test_tabs { BrowserTab, css, wait }
import ./helpers {
  load, message, moves_until_dusk, open_game, open_phone, play, resume, tally, words,
}
import ./scene/measuring { canvas, color_at, layout_of }

with test_tabs

fn point_at(tab: BrowserTab, point: Point) {
  scale = layout_of(tab).scale
  tab.point_at(canvas, point.x * scale, point.y * scale)
}

fn drag(tab: BrowserTab, from: Point, to: Point) {
  point_at(tab, from)
  tab.pointer_down()
  point_at(tab, to)
  tab.pointer_up()
}

const tile_color = 0xfff8e7

test "the day starts with a blue sky" {
  tab = open_game()
  wait(1s)
  sky = tab.color_at(canvas, 1000.0, 90.0)
  expect sky.a == 255 and sky.b > 200 and sky.b > sky.r
}

test "at dusk the sky is dark, and the chicks that have fledged are out of the nest" {
  tab = resume(moves_until_dusk)
  wait(4s)
  sky = tab.color_at(canvas, 1000.0, 90.0)
  expect sky.r < 110 and sky.g < 110

  // Where a chick's breast would be, an empty seat shows the nest's dark lining.
  scene = layout_of(tab)
  is_empty =
    Beak.all.map(beak => color_at(tab, scene, scene.seat(beak).moved(0.0, 26.0)) == 0x4a301c)
  expect is_empty == [false, true, false, true]
}

test "the robin's letter is on a tile, and the chicks sit in their own colors" {
  tab = open_game()
  wait(1s)
  scene = layout_of(tab)
  expect color_at(tab, scene, scene.queue(0.0).moved(24.0, 0.0)) == tile_color
  expect Beak.all.map(beak => color_at(tab, scene, scene.seat(beak).moved(0.0, -38.0)))
    == [0xffd45e, 0xffab91, 0xb5d97a, 0x9fd0f0]
}

test "only a chick that takes the letter opens its beak, and only a finished word is gold" {
  tab = open_game()
  scene = layout_of(tab)
  play(tab, "13d1dd1")
  wait(2s)

  // Pip has SET and Moss has T. The letter is A, and nothing begins with SETA.
  throats =
    Beak.all.map(beak => color_at(tab, scene, scene.seat(beak).moved(0.0, -11.0)) == 0x9c2a34)
  expect throats == [false, true, true, true]
  bubbles = Beak.all.map(beak => color_at(tab, scene, scene.bubble(beak).moved(0.0, -19.0)))
  expect bubbles == [0xffd75e, 0xffffff, 0xffffff, 0xffffff]
}

test "the tiles show the letters in their order" {
  tab = open_game()
  scene = layout_of(tab)

  // Of these letters, only an O is hollow in the middle.
  play(tab, "d")
  wait(2s)
  expect hollow_tiles(tab, scene, [0.0, 1.0, 3.0]) == [false, false, true]
  play(tab, "ddd")
  wait(2s)
  expect hollow_tiles(tab, scene, [0.0, 2.0]) == [true, false]
}

fn hollow_tiles(tab: BrowserTab, scene: Layout, places: [F64]) -> List<Bool> {
  places.map(
    place => [-2.0, 0.0, 2.0].all(
      x => color_at(tab, scene, scene.queue(place).moved(x, 0.0)) == tile_color
    )
  )
}

test "each dropped letter lies in the grass" {
  tab = open_game()
  scene = layout_of(tab)
  play(tab, "d1d")
  wait(2s)
  tiles = [0, 1, 2].map(i => color_at(tab, scene, scene.litter(i).moved(0.0, -9.0)) == tile_color)
  expect tiles == [true, true, false]
}

test "a chick is fed by a click, or by dragging the letter to it" {
  tab = open_game()
  scene = layout_of(tab)
  drag(tab, scene.seat(:tuck), scene.seat(:tuck))
  drag(tab, scene.queue(0.0), scene.seat(:dot))
  drag(tab, scene.bubble(:pip), scene.bubble(:pip))
  expect words(tab) == ["T", "S", "", "T"]
  drag(tab, scene.queue(0.0), scene.litter(5))
  expect message(tab) == "E fell to the grass."
}

fn touch(tab: BrowserTab, from: Point, to: Point) {
  scale = layout_of(tab).scale
  tab.finger_down(canvas, from.x * scale, from.y * scale)
  if to != from { tab.finger_move(canvas, to.x * scale, to.y * scale) }
  tab.finger_up()
}

test "the top of a pile takes a drop and ignores a tap, and the chick above it can still be fed" {
  tab = open_phone(390, 844)
  moves = "123413331e443212d3dddd4dddd333edxdd1c22dd1ddd4ddddddd2w222wdxx1dddbddd4ddddddd4ddd"
  load(tab, "2027-01-07", "sunny", moves)
  scene = layout_of(tab)

  // This is the first T of the third row.
  top = scene.litter(39)
  before = tab.screen()
  touch(tab, top, top)
  expect tab.screen() == before and tally(tab) == "6 left today, 46 dropped"
  touch(tab, scene.queue(0.0), top)
  expect tally(tab) == "5 left today, 47 dropped" and words(tab)[0] == "SMOL"
  for start in [scene.queue(0.0), scene.seat(:pip)] {
    play(tab, "z")
    touch(tab, start, scene.seat(:pip))
    expect message(tab).starts_with("Pip has SMOLD.")
  }
}

test "a press that slips off, or ends in the sky, or is on the grass, does nothing" {
  tab = open_game()
  scene = layout_of(tab)
  drag(tab, scene.seat(:tuck), scene.seat(:moss))
  drag(tab, scene.queue(0.0), scene.queue(3.0))
  drag(tab, scene.queue(0.0), scene.litter(0).moved(0.0, 100.0))
  drag(tab, scene.litter(0), scene.litter(0))
  point_at(tab, scene.seat(:pip))
  tab.right_click(canvas)
  expect tally(tab) == "91 left today, 0 dropped"
}

test "a letter that's played by a key or another tab during a drag isn't followed by the next one" {
  tab = open_game()
  scene = layout_of(tab)
  point_at(tab, scene.queue(0.0))
  tab.pointer_down()
  point_at(tab, scene.seat(:dot))
  player = if each(true, false) { tab } else { open_game() }
  player.press("1")
  tab.pointer_up()
  expect words(tab) == ["S", "", "", ""]
}

test "a drag that began at one nest doesn't drop another nest's letter" {
  tab = open_game()
  scene = layout_of(tab)
  point_at(tab, scene.queue(0.0))
  tab.pointer_down()
  tab.press_in(css(".nest"), "enter")
  tab.press_in("Feb 28, 0 stars", "enter")
  point_at(tab, scene.litter(0).moved(0.0, 100.0))
  tab.pointer_up()
  drag(tab, scene.litter(0), scene.litter(0))
  expect tally(tab).ends_with(", 0 dropped")
}

test "a drag that's let go behind any dialog is over, and makes no move then or later" {
  set_time_limit(120s)
  tab = resume("1")
  scene = layout_of(tab)
  point_at(tab, scene.queue(0.0))
  tab.pointer_down()
  point_at(tab, each(scene.litter(0), scene.seat(:dot)))
  tab.press_in(each("How to play", "Start again", "Words for Pip", css(".nest")), "enter")
  tab.pointer_up()
  tab.press("escape")
  expect tab.count(css(".dragging")) == 0
  drag(tab, scene.litter(0), scene.litter(0))
  expect tally(tab) == "90 left today, 0 dropped"
}

test "an interrupted touch feeds nobody, and nor does a second finger" {
  tab = open_game()
  scene = layout_of(tab)
  (pip, dot) = (scene.seat(:pip), scene.seat(:dot))
  tab.finger_down(canvas, pip.x * scene.scale, pip.y * scene.scale)
  tab.cancel_touch()
  expect words(tab) == ["", "", "", ""]
  tab.finger_down(canvas, pip.x * scene.scale, pip.y * scene.scale)
  tab.finger_down(canvas, dot.x * scene.scale, dot.y * scene.scale, finger: 2)
  tab.finger_up(finger: 2)
  tab.finger_up()
  expect words(tab) == ["S", "", "", ""]
}
