// These read the advice as wording.stet words it, so they cover both.
import ./chick { Letter }
import ./helpers { played }
import ./wording { report, warning }

test "a starving chick whose word would fledge it is told to digest, and not to eat" {
  game = played("almond" + "a".repeat(30), "111111" + "d".repeat(10) + "234" + "d".repeat(6))
  expect not game.allows(:feed(:pip)) and game.strength(:pip) == 1
  expect report(game) == "A fell to the grass. Digest ALMOND before Pip gets too hungry!"
}

test "a warning doesn't count on letters that won't come" {
  expect report(played("a".repeat(18), "d".repeat(16))) == "A fell to the grass."
  expect report(played("a".repeat(20), "d".repeat(18)))
    == "A fell to the grass. Pip needs one of the next 2 letters!"
}

// Pip holds AK, which only an I can follow. The others aren't hungry, and `coming` is next.
fn with_pip_stuck(within: Int, coming: Str) -> Game {
  drops = 9 - within
  played("akzzzzzzzzsss" + "z".repeat(drops) + coming, "11dddddddd234" + "d".repeat(drops))
}

test "advice counts only the letters before the deadline" {
  expect warning(with_pip_stuck(4, "kkkik")) == "Pip needs one of the next 4 letters!"
  expect warning(with_pip_stuck(3, "kkkik")) == "Pip is stuck, and needs 1 cough!"
  expect warning(with_pip_stuck(1, "ik")) == "Pip needs this very letter!"
}

// Pip holds ELK, which only an S can follow. The others aren't hungry, and `coming` is next.
fn with_pip_on_a_word(within: Int, coming: Str) -> Game {
  drops = "d".repeat(9 - within)
  played("elkzzzzzzzzsss" + "z".repeat(drops.size) + coming, "111dddddddd234{drops}")
}

test "a chick is told to digest first just if it can take no letter before its deadline" {
  digest_first = "Digest ELK first, so that Pip can eat in time!"
  expect warning(with_pip_on_a_word(4, "kkksk")) == "Pip needs one of the next 4 letters!"
  expect warning(with_pip_on_a_word(4, "kkkks")) == digest_first
  expect warning(with_pip_on_a_word(3, "kkksk")) == digest_first
  expect warning(with_pip_on_a_word(1, "ks")) == digest_first
  expect warning(with_pip_on_a_word(5, "kkkkk")) is none
}

test "advice is the same whatever is out of sight" (hidden: List<Letter>, seen: [Letter; 4]) {
  for within in 1..=6 {
    game = with_pip_stuck(within, "{seen.as_str()}{hidden.as_str()}i")
    other = with_pip_stuck(within, "{seen.as_str()}{"k".repeat(hidden.size + 1)}")
    expect warning(game) == warning(other) and should_cough(game, :pip) == should_cough(other, :pip)
  }
}

test "only the chick that's warned about has its button stand out" {
  game = played("aakk" + "z".repeat(14) + "ss" + "kkkkk", "1212" + "d".repeat(14) + "34")
  expect game.is_hungry(:tuck) and Beak.all.filter(beak => should_cough(game, beak)) == [:pip]
}

fn starves_if_the_rest_are_dropped(game: Game) -> Bool {
  var rest = copy game
  while rest.allows(:drop) { rest.play(:drop) }
  rest.ending() is some(:too_hungry(_))
}

test "whatever a hungry chick holds, it's warned about just if dropping the rest would starve it" {
  // The others have fledged. Pip has no word, a word, or a word that would fledge it.
  held = each("ak", "elk", "almond")
  for within in 1..=5 {
    for left in 0..=6 {
      game = played(
        "aaalllmmmooonnnddd{held}" + "z".repeat(20 - within) + "ksiksi"[..left],
        "234".repeat(6) + "wer" + "1".repeat(held.size) + "d".repeat(20 - within),
      )
      if game.ending() is not none { continue }
      is_warned = report(game) != "Z fell to the grass."
      expect is_warned == (within <= 4 and starves_if_the_rest_are_dropped(game))
      expect is_warned or not should_cough(game, :pip)
    }
  }
}
