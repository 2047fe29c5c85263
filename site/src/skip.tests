import random
import ./chick { Letter }
import ./day { Day }
import ./game { Move }
import ./helpers { played, stormy_game }
import ./weather { Weather }

// Each chick holds Q, which only a U can follow. From Pip to Dot, they must be fed within 17 to 20.
fn wanting_a_u(coming: Str) -> Game { played("qqqq{coming}", "1234") }

test "a skip stops at the first letter that a chick can take" {
  var game = wanting_a_u("zkvuzu")
  expect skip(edit game) == 3 and game.dropped().as_str() == "zkv"
  expect skip(edit game) fails Stop.wanted(:pip)
}

test "a skip stops when a chick must be fed within 4" {
  var game = wanting_a_u("z".repeat(30))
  expect skip(edit game) == 13 and game.strength(:pip) == 4
  expect skip(edit game) fails Stop.hungry(:pip)
}

test "a skip stops at the last letter" {
  var game = wanting_a_u("zk")
  expect skip(edit game) == 1 and game.letter() == 'k'
  expect skip(edit game) fails Stop.last_letter
}

test "a chick that has flown neither wants a letter nor is hungry" {
  // Pip flies off when it must be fed within 4.
  var game =
    played("almond" + "z".repeat(10) + "qqqzzzzzzuz", "111111" + "d".repeat(10) + "234dddq")
  expect game.has_fledged(:pip) and game.strength(:pip) == 4
  expect skip(edit game) == 3
  expect skip(edit game) fails Stop.wanted(:tuck)
}

test "of several reasons to stop, the first is given" {
  drops = "d".repeat(13)
  expect reason_to_stop(played("qqqq" + "z".repeat(13) + "u", "1234{drops}")) == :wanted(:pip)
  expect reason_to_stop(played("qqqq" + "z".repeat(15), "4321d{drops}")) == :hungry(:dot)
  expect reason_to_stop(played("qqqq" + "z".repeat(30), "1234dddd{drops}"))
    == :no_drop(:day_is_over)
}

test "in a storm too, the skipped letters lie in the grass in order" {
  var game = stormy_game("2413132221434423")
  expect skip(edit game) == 2 and game.in_grass().as_str() == "aw"
}

// The three reasons to stop, from the word list and the chicks' own figures.
fn plainly_stops(game: Game) -> Bool {
  letter = game.letter() else return true
  game.ending() is not none or game.coming().is_empty() or Beak.all.any(beak => {
    chick = game.chick(beak)
    beginning = "{chick.letters}{Char(letter)}"
    chick.feathers() < game.weather.feathers_to_fledge
      and (chick.hunger + 4 >= game.weather.patience
        or listed.words.any(word => word.starts_with(beginning)))
  })
}

test "all through a day, a skip is the same as pressing Drop until there's a reason to stop" (
  seed: u16,
  weather: Weather,
) {
  var game = Day(seed, weather).start(), rng = random.new(seed)
  while game.ending() is none {
    var by_hand = copy game, presses = 0
    while not plainly_stops(by_hand) {
      by_hand.play(:drop)
      presses += 1
    }

    fallen = skip(edit game) catch _ { 0 }
    expect fallen == presses and game == by_hand and game.ending() is none

    moves = Beak.all
      .flat_map(beak => [Move.feed(beak), Move.digest(beak), Move.cough(beak)].list())
      .filter(move => game.allows(move))
    game.play(moves.get(rng.below(moves.size + 1)) else :drop)
  }
}

test "the preview names a letter only as far as the third that's coming" {
  expect preview(wanting_a_u("uz")) == :refused
  expect preview(wanting_a_u("zzzuz")) == :stops_at('u')
  expect preview(wanting_a_u("zzzzuz")) == :out_of_sight
}

test "the preview is the same whatever is out of sight" (seen: [Letter; 4], hidden: List<Letter>) {
  expect preview(wanting_a_u("{seen.as_str()}{hidden.as_str()}k"))
    == preview(wanting_a_u("{seen.as_str()}{"u".repeat(hidden.size + 1)}"))
}
