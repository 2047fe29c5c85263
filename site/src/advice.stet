// Which chicks the page advises, and what it tells each of them to do.
import ./game { Beak, Game }

// The chicks that the page advises, from left to right. That's the one that it warns about, or
// after the last letter all that are still in the nest.
pub fn advised_chicks(game: Game) -> List<Beak> {
  claim every beak: Beak {
    result.has(beak)
      == (game.ending() is none
        and if game.letters_left() == 0 {
          not game.has_fledged(beak)
        } else {
          hungriest_that_could_starve(game) == beak
        })
  }

  if game.ending() is not none { return [] }
  if game.letters_left() == 0 { return Beak.all.filter(beak => not game.has_fledged(beak)) }
  if hungriest_that_could_starve(game) is some(beak) { [beak] } else { [] }
}

// The chick whose hunger the page warns about. A hungry one is safe if the letters run out first.
fn hungriest_that_could_starve(game: Game) -> Beak? {
  // No chick is warned about for nothing, and none nears starving without a warning.
  claim if result is some(beak) { could_starve(game, beak) }
  claim (result is not none)
    == any beak: Beak { could_starve(game, beak) and game.strength(beak) <= 4 }
  claim if result is some(beak) {
    every other: Beak {
      game.has_fledged(other) or game.strength(beak) <= game.strength(other)
    }
  }

  hungriest = try game.hungriest()
  if game.strength(hungriest) <= game.letters_left() { hungriest } else { none }
}

// Whether the chick would get too hungry if every remaining letter were dropped.
spec fn could_starve(game: Game, beak: Beak) -> Bool {
  not game.has_fledged(beak)
    and game.chick(beak).hunger + game.letters_left() >= game.weather.patience
}

pub type Need =
  | digest_to_fledge
  | digest_to_make_room
  | letter(within: Int)
  | coughs(count: Int)
  | more_coughs_than_are_left(count: Int)

// What a chick in the nest needs next, while the day goes on.
pub fn need(game: Game, beak: Beak) -> Need {
  spec chick = game.chick(beak)
  spec can_fledge = game.allows(:digest(beak))
    and chick.growth() + chick.letters.size - 2 >= game.weather.feathers_to_fledge
  spec deadline = min(game.weather.patience - chick.hunger, game.letters_left())
  spec is_in_sight = 1 <= deadline <= 4
  spec offered = game.in_sight().first_items(deadline)
  spec can_take_one = any letter in offered { chick.accepts(letter) }

  // A chick asks for a letter only if it can't fledge without one. Its deadline is a letter that
  // will really come, and is its last chance. If it's stuck on all of those, and they're all in
  // sight, it asks to digest its word or, if it has none, for the fewest coughs that would free it.
  claim if game.ending() is none and not game.has_fledged(beak) {
    match result {
      :digest_to_fledge => can_fledge
      :digest_to_make_room =>
        not can_fledge and is_in_sight and not can_take_one and game.allows(:digest(beak))
      :letter(within) =>
        not can_fledge and 1 <= within == deadline and (not is_in_sight or can_take_one)
      :coughs(count) | :more_coughs_than_are_left(count) => not can_fledge
        and count >= 1
        and (result is :coughs(_)) == (count <= game.coughs_left())
        and if game.letters_left() == 0 {
          count <= game.coughs_left() and game.coughs_to_fledge(beak) == count
        } else {
          is_in_sight
            and chick.could_go_on(count, offered)
            and every fewer in 0..count { not chick.could_go_on(fewer, offered) }
        }
    }
  }

  if game.is_grown(beak) { return :digest_to_fledge }
  if game.letters_left() == 0 {
    return :coughs(game.coughs_to_fledge(beak) else panic("night should have fallen"))
  }

  within = min(game.strength(beak), game.letters_left())
  if within > game.in_sight().size { return :letter(within) }
  in_time = game.in_sight()[..within].list()
  if in_time.any(letter => game.chick(beak).accepts(letter)) { return :letter(within) }
  if game.chick(beak).has_word() { return :digest_to_make_room }
  count = game.chick(beak).coughs_to_go_on(in_time)
  if count <= game.coughs_left() { :coughs(count) } else { :more_coughs_than_are_left(count) }
}

// Whether the page is advising this chick to cough.
pub fn should_cough(game: Game, beak: Beak) -> Bool {
  // The advice is never a move that's refused, or one that spoils a word.
  claim if result {
    game.allows(:cough(beak)) and not game.chick(beak).has_word()
  }

  claim if result and game.letters_left() > 0 { could_starve(game, beak) }

  advised_chicks(game).has(beak) and need(game, beak) is :coughs(_)
}
