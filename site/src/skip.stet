// A skip drops a run of letters that no chick can take. It's no move of its own, but only drops, so
// it's scored, saved and taken back as they are.
import ./chick { Letter }
import ./game { Beak, Game, Move, Refusal, follows }
import ./lexicon { listed }

// Why a skip goes no further, or can't begin.
pub type Stop = no_drop(Refusal) | wanted(Beak) | hungry(Beak) | last_letter

// Whether this chick is in the nest, and would take the letter as it is.
spec fn wants(game: Game, beak: Beak, letter: Letter) -> Bool {
  not game.has_fledged(beak)
    and listed.words.any(word => word.bytes.starts_with(game.chick(beak).letters.bytes + [letter]))
}

// Whether this chick is in the nest, and must be fed within 4 letters or fewer.
spec fn is_hungry(game: Game, beak: Beak) -> Bool {
  not game.has_fledged(beak) and game.weather.patience - game.chick(beak).hunger <= 4
}

// This is none if a skip would drop the robin's letter.
pub fn reason_to_stop(game: Game) -> Stop? {
  claim never panics
  claim terminates
  claim (result is none)
    == (game.ending() is none
      and game.letters_left() >= 2
      and game.letter() is some(letter)
      and every beak: Beak { not wants(game, beak, letter) and not is_hungry(game, beak) })

  // The reason that the player is given is true.
  claim match result {
    none => true
    some(:no_drop(refusal)) => game.refusal(:drop) == refusal
    some(:wanted(beak)) => game.letter() is some(letter) and wants(game, beak, letter)
    some(:hungry(beak)) => is_hungry(game, beak)
    some(:last_letter) => game.letters_left() == 1 and game.letter() is not none
  }

  if game.refusal(:drop) is some(refusal) { return :no_drop(refusal) }
  if Beak.all.first_where(beak => game.allows(:feed(beak))) is some(beak) { return :wanted(beak) }
  if game.hungriest() is some(beak) { return :hungry(beak) }
  if game.letters_left() == 1 { :last_letter } else { none }
}

// The game after one press of Drop. Only the claims use this.
fn after_drop(game: Game) -> Game {
  claim never panics
  claim terminates

  var next = game
  next.play(:drop) catch _ {}
  next
}

spec fn after_drops(game: Game, count: Int) -> Game {
  if count <= 0 { game } else { after_drop(after_drops(game, count - 1)) }
}

// Whether this many presses of Drop meet no reason to stop.
spec fn has_run_of(game: Game, count: Int) -> Bool {
  every fewer in 0..count { reason_to_stop(after_drops(game, fewer)) is none }
}

// Whether the first reason to stop comes after just this many.
spec fn is_whole_run(game: Game, count: Int) -> Bool {
  has_run_of(game, count) and reason_to_stop(after_drops(game, count)) is not none
}

// Whether no chick would take any letter from the robin's up to this place in the day's supply.
spec fn nobody_wants(game: Game, end: Int) -> Bool {
  every turn in game.served.size..end {
    every beak: Beak { not wants(game, beak, game.all_letters()[turn]) }
  }
}

// Returns how many letters fell.
pub fn skip(edit game: Game) -> Int {
  claim never panics
  claim terminates
  claim succeeds == (reason_to_stop(old game) is none)
  claim if fails { identical(game, old game) }

  // It's just that many presses of Drop, up to the first reason to stop.
  claim if succeeds {
    result >= 1
      and identical(game, after_drops(old game, result))
      and game.moves == (old game).moves + List.filled(result, Move.drop)
      and game.all_letters() == (old game).all_letters()
      and game.letters_left() == (old game).letters_left() - result
      and reason_to_stop(game) is not none
      and has_run_of(old game, result)
  }

  // It never ends the day, or drops a letter that a chick could take.
  claim if succeeds { game.ending() is none and game.letters_left() >= 1 }
  claim nobody_wants(old game, game.served.size)

  if reason_to_stop(game) is some(stop) { fail stop }
  var count = 0
  while reason_to_stop(game) is none {
    invariant count >= 0 and identical(game, after_drops(old game, count))
    invariant has_run_of(old game, count)
    invariant game.moves == (old game).moves + List.filled(count, Move.drop)
    invariant game.all_letters() == (old game).all_letters()
    invariant game.letters_left() == (old game).letters_left() - count
    invariant game.ending() is none and game.letters_left() >= 1
    invariant every beak: Beak {
      game.chick(beak).letters == (old game).chick(beak).letters
        and game.has_fledged(beak) == (old game).has_fledged(beak)
    }

    invariant nobody_wants(old game, game.served.size)
    decreases game.letters_left()

    // The chicks hold what they did at the start, so they want the same letters.
    prove every beak: Beak { not wants(game, beak, game.all_letters()[game.served.size]) }
    prove every beak: Beak {
      not wants(old game, beak, game.all_letters()[game.served.size])
    }

    prove nobody_wants(old game, game.served.size + 1)

    spec before = game
    game.play(:drop) catch _ { panic("a skip went on where a drop is refused") }
    proof drop_is_harmless(before, game)
    count += 1
  }

  count
}

// With no reason to stop, every chick can miss a letter, and another is coming.
proof fn drop_is_harmless(before: Game, after: Game) {
  require reason_to_stop(before) is none and follows(before, :drop, after)
  claim after.ending() is none and after.letters_left() >= 1
  claim every beak: Beak {
    after.chick(beak).letters == before.chick(beak).letters
      and after.has_fledged(beak) == before.has_fledged(beak)
  }
}

// What the player may know of a skip before making it.
pub type Preview = refused | stops_at(Letter) | out_of_sight

pub fn preview(game: Game) -> Preview {
  claim (result == :refused) == (reason_to_stop(game) is not none)

  // It names the letter that the robin will hold, just if the player can already see that one.
  claim (result == :out_of_sight) == has_run_of(game, 4)
  claim if result is :stops_at(letter) { game.coming().has(letter) }
  claim every count in 1..=3 {
    if is_whole_run(game, count) {
      result == :stops_at(game.all_letters()[game.served.size + count])
    }
  }

  prove identical(after_drops(game, 0), game)
  var after = copy game
  fallen = skip(edit after) catch _ { return :refused }
  if game.in_sight().get(fallen) is some(letter) { :stops_at(letter) } else { :out_of_sight }
}
