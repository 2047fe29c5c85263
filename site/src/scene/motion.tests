import ../day { Day }
import ../game { Move }
import ../helpers { before_a_long_run, sunny_game }
import ../skip { skip }
import ../weather { Weather }
import ./toss { Source, Target }

const scene = Layout(800.0, 470.0)

fn Motion.run(edit self, game: Game, frames: Int) {
  for _ in 0..frames { @advance(game, scene, none, 1.0 / 60.0) }
}

test "a dropped letter falls to the next free place in the grass, and then stops moving" {
  var game = Day(1, :sunny).start(), motion = Motion {}
  for _ in 0..2 {
    game.play(:drop)
    motion.run(game, 1)
  }

  expect motion.tosses.map(toss => toss.route.target) == [:grass(0), :grass(1)]
  expect motion.tosses.map(toss => toss.letter) == game.dropped()
  motion.run(game, 49)
  expect motion.tosses.last()?.position(scene).distance_to(scene.litter(1)) is some(gap)
    and gap < 20.0
  motion.run(game, 2)
  expect motion.tosses.is_empty()
}

test "the robin carries a letter down to the beak, and returns" {
  var game = Day(1, :sunny).start(), motion = Motion {}
  game.play(:feed(:dot))
  motion.run(game, 18)
  expect motion.tosses.map(toss => toss.route.target) == [:beak(:dot)]
  expect motion.robin_offset.x > 200.0 and motion.robin_offset.y > 100.0
  motion.run(game, 60)
  expect motion.robin_offset.x.abs() < 1.0 and motion.slide < 0.01
}

test "a letter that's taken back in the air disappears" {
  start = Day(1, :sunny).start()
  var game = copy start, motion = Motion {}
  game.play(:drop)
  motion.run(game, 5)
  motion.run(start, 1)
  expect motion.tosses.is_empty()
}

test "a dropped letter that's taken back and fed between two frames doesn't go on to the grass" {
  day = Day(1, :sunny)
  var motion = Motion {}
  motion.run(day.after([:drop]), 1)
  motion.run(day.after([:feed(:pip)]), 1)
  expect motion.tosses.is_empty()
}

test "a swallowed letter that's taken back and dropped between two frames doesn't go on to the beak" {
  day = Day(1, :sunny)
  var motion = Motion {}
  motion.run(day.after([:feed(:pip)]), 1)
  motion.run(day.after([:drop]), 1)
  expect motion.tosses.is_empty()
}

test "on any won day the leftovers fall once, the robin's first, and land within two seconds" (
  seed: u16,
  weather: Weather,
) {
  day = Day(seed, weather)
  won = day.after(day.plan)
  var motion = Motion {}
  motion.run(day.after(day.plan[..day.plan.size - 1]), 1)
  motion.run(won, 1)
  expect motion.tosses.map(toss => toss.letter) == won.leftovers()
  expect motion.tosses[0].position(scene).distance_to(scene.queue(0.0)) < 10.0
  motion.run(won, 119)
  expect motion.tosses.is_empty()
}

test "starting again takes the leftovers out of the air" {
  day = Day(1, :sunny)
  var motion = Motion {}
  motion.run(day.after(day.plan), 5)
  motion.run(day.start(), 1)
  expect motion.tosses.is_empty()
}

test "a coughed letter falls from its chick's open beak to the next free place in the grass" {
  day = Day(1, :sunny)
  var game = day.after([:feed(:moss), :drop]), motion = Motion {}
  motion.run(game, 60)
  letter = game.chick(:moss).last_letter()
  game.play(:cough(:moss))
  motion.run(game, 1)
  [toss] = motion.tosses else panic("one letter should be falling")
  expect toss.letter == letter and toss.route.target == :grass(1)
  expect toss.position(scene).distance_to(scene.seat(:moss)) < 20.0 and motion.slide < 0.01
  motion.run(game, 15)
  expect motion.poses[Int(Beak.moss)].gape > 0.9
  motion.run(game, 45)
  expect motion.tosses.is_empty()
}

test "a coughed letter that's taken back in the air disappears" {
  day = Day(1, :sunny)
  var motion = Motion {}
  motion.run(day.after([:feed(:pip)]), 60)
  motion.run(day.after([:feed(:pip), :cough(:pip)]), 5)
  motion.run(day.after([:feed(:pip)]), 1)
  expect motion.tosses.is_empty()
}

test "a cough and a serving between two frames each fall from the right place" {
  day = Day(1, :sunny)
  for (moves, expected) in [
    (
      [Move.drop, Move.cough(:pip)],
      [(Source.cough(:pip), Target.grass(1)), (Source.robin(1), Target.grass(0))].list(),
    ),
    (
      [Move.cough(:pip), Move.drop],
      [(Source.cough(:pip), Target.grass(0)), (Source.robin(1), Target.grass(1))].list(),
    ),
    ([Move.feed(:dot), Move.cough(:dot)], [(Source.cough(:dot), Target.grass(0))].list()),
  ] {
    var motion = Motion {}
    motion.run(day.after([:feed(:pip)]), 60)
    motion.run(day.after([Move.feed(:pip)] + moves), 1)
    expect motion.tosses.map(toss => (toss.route.source, toss.route.target)) == expected
  }
}

test "a skip's letters all fall from where they waited, and land within a second" {
  var game = sunny_game(before_a_long_run), motion = Motion {}
  motion.run(game, 60)
  expect skip(edit game) == 16
  motion.run(game, 1)
  expect motion.tosses.map(toss => toss.letter) == game.dropped()[10..]
  for i, toss in motion.tosses {
    expect toss.route.target == :grass(10 + i)
    expect if i < 4 { toss.from == scene.queue(F64(i)) } else { toss.from.y < 0.0 }
  }

  motion.run(game, 59)
  expect motion.tosses.is_empty()
}

test "coming back from the robin's plan to a lost game drops nothing again" {
  var motion = Motion {}
  motion.run(sunny_game("31"), 60)
  motion.run(sunny_game("d".repeat(20)), 1)
  expect motion.tosses.is_empty()
}

type Step = drop | skip | feed(Beak) | cough(Beak) | take_back | frame

test "whatever happens between frames, only dropped letters fall, and they land within a second" (
  steps: List<Step>,
) {
  day = Day(1, :sunny)
  var game = day.start(), motion = Motion {}
  for step in steps {
    match step {
      :drop => game = day.after(game.moves + [Move.drop])
      :skip => _ = skip(edit game) catch _ { 0 }
      :feed(beak) => game = day.after(game.moves + [Move.feed(beak)])
      :cough(beak) => game = day.after(game.moves + [Move.cough(beak)])
      :take_back => game = day.after(game.moves[..max(game.moves.size - 1, 0)])
      :frame => {
        motion.run(game, 1)
        for toss in motion.tosses {
          if toss.route.target is :grass(i) { expect game.dropped().get(i) == toss.letter }
        }
      }
    }
  }

  motion.run(game, 60)
  expect motion.tosses.is_empty()
}
