import test_tabs { BrowserTab, wait }
import ./game { Beak }
import ./helpers { moves_until_dusk, open_game, play, resume }
import ./scene/measuring { canvas, color_at, layout_of }

with test_tabs

const tile_color = 0xfff8e7

test "the day starts with a blue sky" {
  tab = open_game()
  wait(1s)
  sky = tab.color_at(canvas, 1000.0, 90.0)
  expect sky.a == 255 and sky.b > 200 and sky.b > sky.r
}

test "at dusk the sky is dark, and the chicks that have fledged are out of the nest" {
  tab = resume(moves_until_dusk)
  wait(4s)
  sky = tab.color_at(canvas, 1000.0, 90.0)
  expect sky.r < 110 and sky.g < 110

  // Where a chick's breast would be, an empty seat shows the nest's dark lining.
  scene = layout_of(tab)
  is_empty =
    Beak.all.map(beak => color_at(tab, scene, scene.seat(beak).moved(0.0, 26.0)) == 0x4a301c)
  expect is_empty == [false, true, false, true]
}

test "the robin's letter is on a tile, and the chicks sit in their own colors" {
  tab = open_game()
  wait(1s)
  scene = layout_of(tab)
  expect color_at(tab, scene, scene.queue(0.0).moved(24.0, 0.0)) == tile_color
  expect Beak.all.map(beak => color_at(tab, scene, scene.seat(beak).moved(0.0, -38.0)))
    == [0xffd45e, 0xffab91, 0xb5d97a, 0x9fd0f0]
}

test "only a chick that takes the letter opens its beak, and only a finished word is gold" {
  tab = open_game()
  scene = layout_of(tab)
  play(tab, "13d1dd1")
  wait(2s)

  // Pip has SET and Moss has T. The letter is A, and nothing begins with SETA.
  throats =
    Beak.all.map(beak => color_at(tab, scene, scene.seat(beak).moved(0.0, -11.0)) == 0x9c2a34)
  expect throats == [false, true, true, true]
  bubbles = Beak.all.map(beak => color_at(tab, scene, scene.bubble(beak).moved(0.0, -19.0)))
  expect bubbles == [0xffd75e, 0xffffff, 0xffffff, 0xffffff]
}

test "the tiles show the letters in their order" {
  tab = open_game()
  scene = layout_of(tab)

  // Of these letters, only an O is hollow in the middle.
  play(tab, "d")
  wait(2s)
  expect hollow_tiles(tab, scene, [0.0, 1.0, 3.0]) == [false, false, true]
  play(tab, "ddd")
  wait(2s)
  expect hollow_tiles(tab, scene, [0.0, 2.0]) == [true, false]
}

fn hollow_tiles(tab: BrowserTab, scene: Layout, places: [F64]) -> List<Bool> {
  places.map(
    place => [-2.0, 0.0, 2.0].all(
      x => color_at(tab, scene, scene.queue(place).moved(x, 0.0)) == tile_color
    )
  )
}

test "each dropped letter lies in the grass" {
  tab = open_game()
  scene = layout_of(tab)
  play(tab, "d1d")
  wait(2s)
  tiles = [0, 1, 2].map(i => color_at(tab, scene, scene.litter(i).moved(0.0, -9.0)) == tile_color)
  expect tiles == [true, true, false]
}
