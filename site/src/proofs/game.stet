// What game.stet's claims mean, and the lemmas behind them. None of this runs. The spec functions
// state the rules apart from the code, so that one slip can't change both.
part of game

// The letters that are in a chick, or that were dropped if there's no eater.
spec fn served_to(served: [Serving], eater: Beak?) -> [u8] {
  served.filter(serving => serving.eater == eater).map(serving => u8(serving.letter))
}

pub spec fn Game.all_letters(self) -> [Letter] { @supply }

// Whether the chick would have enough feathers, if it coughed this often and digested the rest.
pub spec fn could_fledge(chick: Chick, coughs: Int, weather: Weather) -> Bool {
  if not (0 <= coughs <= chick.letters.size) { return false }
  rest = chick.letters[..chick.letters.size - coughs]
  last_meal = if listed.words.has(rest) { rest.size - 2 } else { 0 }
  chick.growth() + last_meal >= weather.feathers_to_fledge
}

// Whether the coughs that are left can be shared out so that all four chicks could fledge.
spec fn could_all_fledge(game: Game) -> Bool {
  any pip: Int, tuck: Int, moss: Int, dot: Int {
    pip + tuck + moss + dot <= game.coughs_left()
      and could_fledge(game.chick(:pip), pip, game.weather)
      and could_fledge(game.chick(:tuck), tuck, game.weather)
      and could_fledge(game.chick(:moss), moss, game.weather)
      and could_fledge(game.chick(:dot), dot, game.weather)
  }
}

spec fn is_legal(game: Game, move: Move) -> Bool {
  game.ending() is none and match move {
    :feed(beak) => not game.has_fledged(beak)
      and game.letter() is some(letter)
      and game.chick(beak).accepts(letter)
    :digest(beak) => not game.has_fledged(beak) and game.chick(beak).has_word()
    :cough(beak) =>
      not game.has_fledged(beak) and game.chick(beak).letters != "" and game.coughs_left() > 0
    :drop => game.letters_left() > 0
  }
}

// Whether this reason for refusing the move is true.
spec fn is_true_reason(game: Game, move: Move, reason: Refusal) -> Bool {
  match reason {
    :day_is_over => game.ending() is not none
    :no_letter => game.letters_left() == 0 and move is :feed(_) | :drop
    :has_flown(beak) => (move == :feed(beak) or move == :digest(beak) or move == :cough(beak))
      and game.has_fledged(beak)
    :begins_no_word(beak) =>
      move == :feed(beak) and game.letter() is some(letter) and not game.chick(beak).accepts(letter)
    :not_a_word(beak) => move == :digest(beak) and not game.chick(beak).has_word()
    :holds_nothing(beak) => move == :cough(beak) and game.chick(beak).letters == ""
    :no_coughs_left => move is :cough(_) and game.coughs_left() == 0
  }
}

// What each move does to the chicks and the servings.
pub spec fn follows(before: Game, move: Move, after: Game) -> Bool {
  after.weather == before.weather and after.supply == before.supply and match move {
    :feed(beak) => is_serving(before, beak, after)
    :drop => is_serving(before, none, after)
    :cough(beak) => is_cough(before, beak, after)
    :digest(eater) => after.served == before.served and every beak: Beak {
      (was, now) = (before.chick(beak), after.chick(beak))
      if beak == eater {
        now.meals == was.meals + [was.letters] and now.letters == "" and now.hunger == was.hunger
      } else {
        now == was
      }
    }
  }
}

// One letter is used up. Whoever eats it is full, and the others in the nest grow hungrier.
spec fn is_serving(before: Game, eater: Beak?, after: Game) -> Bool {
  letter = before.letter() else return false
  after.served == before.served + [Serving { letter, eater }] and every beak: Beak {
    (was, now) = (before.chick(beak), after.chick(beak))
    now.meals == was.meals
      and if beak == eater {
        now.letters.bytes == was.letters.bytes + [letter] and now.hunger == 0
      } else {
        now.letters == was.letters
          and now.hunger
            == was.hunger + if was.growth() >= before.weather.feathers_to_fledge { 0 } else { 1 }
      }
  }
}

// The chick loses its last letter, and the last serving that it had now has no eater.
spec fn is_cough(before: Game, cougher: Beak, after: Game) -> Bool {
  letter = before.chick(cougher).last_letter() else return false
  turn = before.served.find_last_where(serving => serving.eater == cougher) else return false
  after.served
      == before.served[..turn] + [Serving { letter, eater: none }] + before.served[turn + 1..]
    and every beak: Beak {
      (was, now) = (before.chick(beak), after.chick(beak))
      if beak == cougher {
        now.letters.bytes + [letter] == was.letters.bytes
          and now.meals == was.meals
          and now.hunger == was.hunger
      } else {
        now == was
      }
    }
}

// A drop adds the robin's letter to the grass. A cough adds the chick's last, and costs the brood
// one of its coughs. No other move does either.
spec fn counts_what_fell(before: Game, move: Move, after: Game) -> Bool {
  after.coughs_left() == before.coughs_left() - (if move is :cough(_) { 1 } else { 0 })
    and match move {
      :drop => before.letter() is some(letter) and after.dropped() == before.dropped() + [letter]
      :cough(beak) => before.chick(beak).last_letter() is some(letter)
        and after.dropped() == before.dropped() + [letter]
      :feed(_) | :digest(_) => after.dropped() == before.dropped()
    }
}

spec fn does_no_harm(before: Game, move: Move, after: Game) -> Bool {
  // No move takes a feather away, or disturbs a chick that has flown.
  keeps_growth = every beak: Beak {
    (was, now) = (before.chick(beak), after.chick(beak))
    now.growth() >= was.growth()
      and (was.growth() < before.weather.feathers_to_fledge or now == was)
  }

  keeps_growth and match move {
    // Digesting never loses the day, so the last words can be digested in any order.
    :digest(_) => after.ending() is none or after.ending() == :fledged

    // A cough can lose the day only after the last letter, and only if that chick didn't need it.
    :cough(beak) => after.ending() is none
      or (after.letters_left() == 0 and could_fledge(before.chick(beak), 0, after.weather))
    :feed(_) | :drop => true
  }
}

// Taking the eater from a chick's last serving moves just that letter from the chick to the grass.
proof fn last_serving_is_undone(served: [Serving], beak: Beak, turn: Int) {
  require 0 <= turn < served.size and served[turn].eater == beak
  require every later in served[turn + 1..] { later.eater != beak }

  spec letter = served[turn].letter
  spec undone = served[..turn] + [Serving { letter, eater: none }] + served[turn + 1..]
  claim served_to(undone, beak) + [u8(letter)] == served_to(served, beak)
  claim every other: Beak {
    other == beak or served_to(undone, other) == served_to(served, other)
  }

  claim is_permutation(served_to(served, none) + [u8(letter)], served_to(undone, none))

  prove served == served[..turn] + [served[turn]] + served[turn + 1..]
}

// If a chick could fledge on the start of its word, then the whole word fledges it.
proof fn digesting_needs_no_more_coughs(before: Game, move: Move, after: Game) {
  claim if move is :digest(beak)
      and follows(before, move, after)
      and listed.words.has(before.chick(beak).letters)
      and after.coughs_left() == before.coughs_left()
      and could_all_fledge(before) {
    could_all_fledge(after)
  }

  if move is :digest(eater)
      and follows(before, move, after)
      and listed.words.has(before.chick(eater).letters) {
    prove every beak: Beak, coughs: Int {
      if could_fledge(before.chick(beak), coughs, before.weather) {
        could_fledge(after.chick(beak), if beak == eater { 0 } else { coughs }, after.weather)
      }
    }
  }
}

// The brood has one cough fewer, and the chick needs one fewer.
proof fn needed_cough_is_not_wasted(before: Game, move: Move, after: Game) {
  claim if move is :cough(beak)
      and follows(before, move, after)
      and not could_fledge(before.chick(beak), 0, before.weather)
      and after.coughs_left() == before.coughs_left() - 1
      and could_all_fledge(before) {
    could_all_fledge(after)
  }

  if move is :cough(cougher)
      and follows(before, move, after)
      and not could_fledge(before.chick(cougher), 0, before.weather) {
    prove every beak: Beak, coughs: Int {
      if could_fledge(before.chick(beak), coughs, before.weather) {
        could_fledge(
          after.chick(beak),
          if beak == cougher { coughs - 1 } else { coughs },
          after.weather,
        )
      }
    }
  }
}

// The player is never stuck: until the day ends, there's a move to make.
pub proof fn never_stuck(game: Game) {
  claim if game.ending() is none {
    game.allows(:drop) or any beak: Beak { game.allows(:digest(beak)) or game.allows(:cough(beak)) }
  }

  if game.ending() is none and game.letters_left() == 0 {
    prove every beak: Beak {
      game.has_fledged(beak) or game.allows(:digest(beak)) or game.allows(:cough(beak))
    }
  }
}
