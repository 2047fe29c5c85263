import ../day { Day }

const scene = Layout(800.0, 470.0)

fn Motion.run(edit self, game: Game, frames: Int) {
  for _ in 0..frames { @advance(game, scene, none, 1.0 / 60.0) }
}

test "a dropped letter falls to the next free place in the grass, and then stops moving" {
  var game = Day(1, :sunny).start(), motion = Motion {}
  for _ in 0..2 {
    game.play(:drop)
    motion.run(game, 1)
  }

  expect motion.tosses.map(toss => toss.target) == [:grass(0), :grass(1)]
  expect motion.tosses.map(toss => toss.letter) == game.dropped()
  motion.run(game, 49)
  expect motion.tosses.last()?.position(scene).distance_to(scene.litter(1)) is some(gap)
    and gap < 20.0
  motion.run(game, 2)
  expect motion.tosses.is_empty()
}

test "the robin carries a letter down to the beak, and returns" {
  var game = Day(1, :sunny).start(), motion = Motion {}
  game.play(:feed(:dot))
  motion.run(game, 18)
  expect motion.tosses.map(toss => toss.target) == [:beak(:dot)]
  expect motion.robin_offset.x > 200.0 and motion.robin_offset.y > 100.0
  motion.run(game, 60)
  expect motion.robin_offset.x.abs() < 1.0 and motion.slide < 0.01
}

test "a letter that's taken back in the air disappears" {
  start = Day(1, :sunny).start()
  var game = copy start, motion = Motion {}
  game.play(:drop)
  motion.run(game, 5)
  motion.run(start, 1)
  expect motion.tosses.is_empty()
}
