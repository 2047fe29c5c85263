// Single presses and drags. double_press.tests has the double ones.
import test_tabs { BrowserTab, css }
import ./helpers { load, message, open_game, open_phone, play, resume, tally, words }
import ./scene/measuring { canvas, layout_of }
import ./scene/picture { points_on_litter }

with test_tabs

fn point_at(tab: BrowserTab, point: Point) {
  scale = layout_of(tab).scale
  tab.point_at(canvas, point.x * scale, point.y * scale)
}

fn drag(tab: BrowserTab, from: Point, to: Point) {
  point_at(tab, from)
  tab.pointer_down()
  point_at(tab, to)
  tab.pointer_up()
}

fn touch(tab: BrowserTab, from: Point, to: Point) {
  scale = layout_of(tab).scale
  tab.finger_down(canvas, from.x * scale, from.y * scale)
  if to != from { tab.finger_move(canvas, to.x * scale, to.y * scale) }
  tab.finger_up()
}

test "a chick is fed by a click, or by dragging the letter to it" {
  tab = open_game()
  scene = layout_of(tab)
  drag(tab, scene.seat(:tuck), scene.seat(:tuck))
  drag(tab, scene.queue(0.0), scene.seat(:dot))
  drag(tab, scene.bubble(:pip), scene.bubble(:pip))
  expect words(tab) == ["T", "S", "", "T"]
  drag(tab, scene.queue(0.0), scene.litter(5))
  expect message(tab) == "E fell to the grass."
}

test "the top of a pile takes a drop and ignores a tap, and the chick above it can still be fed" {
  tab = open_phone(390, 844)
  moves = "123413331e443212d3dddd4dddd333edxdd1c22dd1ddd4ddddddd2w222wdxx1dddbddd4ddddddd4ddd"
  load(tab, "2027-01-07", "sunny", moves)
  scene = layout_of(tab)

  // This is the first T of the third row.
  top = scene.litter(39)
  before = tab.screen()
  touch(tab, top, top)
  expect tab.screen() == before and tally(tab) == "6 left today, 46 dropped"
  touch(tab, scene.queue(0.0), top)
  expect tally(tab) == "5 left today, 47 dropped" and words(tab)[0] == "SMOL"
  for start in [scene.queue(0.0), scene.seat(:pip)] {
    play(tab, "z")
    touch(tab, start, scene.seat(:pip))
    expect message(tab).starts_with("Pip has SMOLD.")
  }
}

test "a press that slips off, or ends in the sky, or is on the grass, does nothing" {
  tab = open_game()
  scene = layout_of(tab)
  drag(tab, scene.seat(:tuck), scene.seat(:moss))
  drag(tab, scene.queue(0.0), scene.queue(3.0))
  drag(tab, scene.queue(0.0), scene.litter(0).moved(0.0, 100.0))
  drag(tab, scene.litter(0), scene.litter(0))
  point_at(tab, scene.seat(:pip))
  tab.right_click(canvas)
  expect tally(tab) == "91 left today, 0 dropped"
}

test "a letter that's played by a key or another tab during a drag isn't followed by the next one" {
  tab = open_game()
  scene = layout_of(tab)
  point_at(tab, scene.queue(0.0))
  tab.pointer_down()
  point_at(tab, scene.seat(:dot))
  player = if each(true, false) { tab } else { open_game() }
  player.press("1")
  tab.pointer_up()
  expect words(tab) == ["S", "", "", ""]
}

test "a drag that began at one nest doesn't drop another nest's letter" {
  tab = open_game()
  scene = layout_of(tab)
  point_at(tab, scene.queue(0.0))
  tab.pointer_down()
  tab.press_in(css(".nest"), "enter")
  tab.press_in("Feb 28, 0 stars", "enter")
  point_at(tab, scene.litter(0).moved(0.0, 100.0))
  tab.pointer_up()
  drag(tab, scene.litter(0), scene.litter(0))
  expect tally(tab).ends_with(", 0 dropped")
}

test "a drag that's let go behind any dialog is over, and makes no move then or later" {
  set_time_limit(120s)
  tab = resume("1")
  scene = layout_of(tab)
  point_at(tab, scene.queue(0.0))
  tab.pointer_down()
  point_at(tab, each(scene.litter(0), scene.seat(:dot)))
  tab.press_in(each("How to play", "Start again", "Words for Pip", css(".nest")), "enter")
  tab.pointer_up()
  tab.press("escape")
  expect tab.count(css(".dragging")) == 0
  drag(tab, scene.litter(0), scene.litter(0))
  expect tally(tab) == "90 left today, 0 dropped"
}

test "an interrupted touch feeds nobody, and nor does a second finger" {
  tab = open_game()
  scene = layout_of(tab)
  (pip, dot) = (scene.seat(:pip), scene.seat(:dot))
  tab.finger_down(canvas, pip.x * scene.scale, pip.y * scene.scale)
  tab.cancel_touch()
  expect words(tab) == ["", "", "", ""]
  tab.finger_down(canvas, pip.x * scene.scale, pip.y * scene.scale)
  tab.finger_down(canvas, dot.x * scene.scale, dot.y * scene.scale, finger: 2)
  tab.finger_up(finger: 2)
  tab.finger_up()
  expect words(tab) == ["S", "", "", ""]
}

test "all of any fallen letter takes a drop and ignores a tap, and the chicks above can be fed" {
  for (width, height) in [
    (320.0, 170.0), (320.0, 250.0), (390.0, 420.0), (422.0, 338.0), (1920.0, 640.0),
  ] {
    scene = Layout(width, height)
    for fallen in 1..=160 {
      // These are the newest letter, and one that's under others.
      for point in points_on_litter(scene, fallen - 1) + points_on_litter(scene, fallen / 2) {
        zone = zone_at(scene, fallen, point)
        expect move_for(:robin, zone) == :drop and move_for(zone, zone) is none
      }

      for beak in Beak.all {
        for point in [scene.bubble(beak), scene.beak_tip(beak), scene.seat(beak).moved(0.0, 60.0)] {
          if any i in 0..fallen { scene.litter(i).distance_to(point) < 25.0 } { continue }
          zone = zone_at(scene, fallen, point)
          expect move_for(:robin, zone) == :feed(beak) and move_for(zone, zone) == :feed(beak)
        }
      }
    }
  }
}
