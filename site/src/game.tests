import ./helpers { start, stormy_game }

fn Game.feed(edit self, beak: Beak, count: Int) {
  for _ in 0..count { @play(:feed(beak)) }
}

fn Game.drop(edit self, count: Int) {
  for _ in 0..count { @play(:drop) }
}

test "the player sees the robin's letter and the next three" {
  var game = start("worms")
  expect game.letter() == 'w' and game.coming().as_str() == "orm"
  game.drop(2)
  expect game.letter() == 'r' and game.coming().as_str() == "ms"
  expect game.dropped().as_str() == "wo" and game.letters_left() == 3
}

test "a chick refuses a letter that begins no word, and the robin keeps it" {
  var game = start("wqo")
  game.feed(:pip, 1)
  expect game.play(:feed(:pip)) fails Refusal.begins_no_word(:pip)
  expect game.letter() == 'q' and game.chick(:pip).letters == "w"
}

test "a word can be digested, or extended for a bigger meal" {
  var game = start("antantlerx")
  game.feed(:pip, 2)
  expect game.play(:digest(:pip)) fails Refusal.not_a_word(:pip)
  game.feed(:pip, 1)
  game.play(:digest(:pip))
  expect game.chick(:pip).feathers() == 1 and not game.has_fledged(:pip)

  game.feed(:tuck, 6)
  game.play(:digest(:tuck))
  expect game.chick(:tuck).feathers() == 4 and game.has_fledged(:tuck)
  expect game.play(:feed(:tuck)) fails Refusal.has_flown(:tuck)
}

test "the day is lost when a chick has missed too many letters" {
  var game = start("a".repeat(40), weather: :stormy)
  game.drop(8)
  for beak in [Beak.pip, Beak.tuck, Beak.dot] { game.feed(beak, 1) }
  expect game.ending() is none and Beak.all.map(beak => game.strength(beak)) == [10, 11, 1, 12]
  game.drop(1)
  expect game.ending() == :too_hungry(:moss)
  expect game.play(:drop) fails Refusal.day_is_over
}

test "a chick can miss 20 letters in sunny weather, 16 in breezy and 12 in stormy" {
  for (weather, limit) in [(Weather.sunny, 20), (Weather.breezy, 16), (Weather.stormy, 12)] {
    var game = start("a".repeat(40), weather: weather)
    game.drop(limit - 1)
    expect game.ending() is none
    game.drop(1)
    expect game.ending() == :too_hungry(:pip)
  }
}

test "a chick fledges on 4 feathers in sunny weather, 5 in breezy and 6 in stormy" {
  for (word, fledges) in [
    ("stork", [false, false, false]),
    ("spider", [true, false, false]),
    ("spiders", [true, true, false]),
    ("crickets", [true, true, true]),
  ] {
    for weather in Weather.all {
      var game = start("{word}x", weather: weather)
      game.feed(:moss, word.size)
      game.play(:digest(:moss))
      expect game.has_fledged(:moss) == fledges[Int(weather)]
    }
  }
}

// Each chick is fed one letter of its word in turn.
fn feed_in_turn(words: [Str; 4]) -> Game {
  var letters = ""
  for i in 0..6 {
    for word in words { letters.add(word[i..i + 1]) }
  }

  var game = start(letters)
  for _ in 0..6 {
    for beak in Beak.all { game.feed(beak, 1) }
  }

  game
}

test "the brood succeeds only when the fourth chick fledges, even after the last letter" {
  var game = feed_in_turn(["beetle", "spider", "cherry", "cicada"])
  expect game.play(:drop) fails Refusal.no_letter
  for beak in Beak.all {
    expect game.ending() is none
    game.play(:digest(beak))
  }

  expect game.ending() == :fledged
}

test "night falls when the letters run out and a chick can't fledge" {
  expect feed_in_turn(["beetle", "spider", "cherry", "cricke"]).ending() == :nightfall
}

test "a coughed letter falls after the drops, blanks its own serving, and takes no time" {
  var game = start("anqtworm")
  game.feed(:pip, 2)
  game.drop(1)
  game.feed(:tuck, 1)
  game.play(:cough(:pip))
  expect game.chick(:pip).letters == "a" and game.dropped().as_str() == "qn"
  expect game.served.map(serving => serving.eater) == [some(Beak.pip), none, none, some(Beak.tuck)]
  expect game.in_sight().as_str() == "worm" and game.coughs_left() == 5
  expect Beak.all.map(beak => game.strength(beak)) == [18, 20, 16, 16]
}

test "a cough never brings up a digested word" {
  var game = start("antbantlerx")
  game.feed(:pip, 3)
  game.play(:digest(:pip))
  game.feed(:pip, 1)
  game.play(:cough(:pip))
  expect game.play(:cough(:pip)) fails Refusal.holds_nothing(:pip)
  expect game.chick(:pip).meals == ["ant"] and game.dropped().as_str() == "b"

  game.feed(:tuck, 6)
  game.play(:digest(:tuck))
  expect game.play(:cough(:tuck)) fails Refusal.has_flown(:tuck)
}

test "the brood shares 6 coughs in sunny weather, 4 in breezy and 3 in stormy" {
  for (weather, limit) in [(Weather.sunny, 6), (Weather.breezy, 4), (Weather.stormy, 3)] {
    var game = start("a".repeat(40), weather: weather)
    for i in 0..limit {
      game.feed(Beak.all[i % 4], 1)
      game.play(:cough(Beak.all[i % 4]))
    }

    game.feed(:dot, 1)
    expect game.play(:cough(:dot)) fails Refusal.no_coughs_left
    expect game.play(:cough(:pip)) fails Refusal.holds_nothing(:pip)
  }
}

test "no chick coughs once the day is over" {
  var game = start("a".repeat(40))
  game.feed(:pip, 1)
  game.drop(19)
  expect game.play(:cough(:pip)) fails Refusal.day_is_over
}

// Each chick digests STORK, which leaves it a feather short, and is then fed these letters in turn.
// First Pip wastes some of the brood's coughs.
fn at_dusk(held: [Str], wasted: Int) -> Game {
  var letters = "a".repeat(wasted), moves = List<Move>()
  for _ in 0..wasted { moves.extend([Move.feed(:pip), Move.cough(:pip)]) }
  for i in 0..12 {
    for beak in Beak.all {
      letters.push("stork{held[Int(beak)]}".bytes.get(i).map(byte => Letter(byte)) else continue)
      moves.push(:feed(beak))
      if i == 4 { moves.push(:digest(beak)) }
    }
  }

  var game = start(letters)
  for move in moves { game.play(move) }
  game
}

// The coughs that would leave each of these a word, counted by hand. No number would do for HE.
const held_at_dusk: [(Str, Int)] = [
  ("her", 0), ("heralde", 1), ("heral", 2), ("backwar", 3), ("he", 99),
]

test "after the last letter, the day goes on just while the coughs are enough for all four" (
  picks: [u8; 4],
  seed: u8,
) {
  held = picks.map(pick => held_at_dusk[Int(pick) % held_at_dusk.size])
  wasted = Int(seed) % 7
  var game = at_dusk(held.map(pair => pair.0), wasted)
  if held.sum(pair => pair.1) > 6 - wasted {
    expect game.ending() == :nightfall
    return
  }

  for beak in Beak.all {
    for _ in 0..held[Int(beak)].1 { game.play(:cough(beak)) }
    game.play(:digest(beak))
  }

  expect game.ending() == :fledged
}

test "a cough that another chick needed brings the night" {
  var game = at_dusk(["backwar", "heral", "heralde", "herald"], 0)
  expect game.ending() is none
  game.play(:cough(:dot))
  expect game.ending() == :nightfall
}

test "a chick that the last letter leaves too hungry ends the day, whatever coughs could do" {
  for (drops, ending) in [(16, none), (17, some(Ending.too_hungry(:pip)))] {
    var game = start("hhhheeeerrrraaaallllddddeeee" + "a".repeat(drops))
    for turn in 0..28 { game.feed(Beak.all[turn % 4], 1) }
    game.drop(drops)
    expect game.letters_left() == 0 and game.ending() == ending
  }
}

test "in a storm too, the grass has the coughs and the drops in the order that they fell" {
  expect stormy_game("124321422131q43141ccd2").in_grass().as_str() == "rrw"
  expect stormy_game("124321422131q43141xx").in_grass().as_str() == "ae"
}
