// The robin's plan shows that a day can be won by someone who knows every letter. These tests have
// a simple player, who sees only what the page shows, find out whether it's fair too.
import ./day { Day }
import ./game { Beak, Game, Move }
import ./lexicon { listed }
import ./weather { Weather }

// The player likes feathers and letters that leave many words open, and dislikes hunger.
fn comfort(game: Game, beak: Beak) -> F64 {
  if game.is_grown(beak) { return 2.0 * F64(game.weather.feathers_to_fledge) + 4.0 }
  chick = game.chick(beak)
  open_words = if chick.has_word() {
    60
  } else {
    min(listed.beginning_with(chick.letters).size, 60)
  }

  growth = F64(2 * chick.feathers() + chick.feathers_on_offer()) + 0.7 * F64(chick.letters.size)
  growth + 0.7 * F64(open_words).ln() - 8.0 / F64(game.strength(beak))
}

// The ways to use the robin's letter. A chick may digest first, to make room.
fn turns(game: Game) -> List<List<Move>> {
  var all: List<List<Move>> = [[:drop]]
  for beak in Beak.all {
    if game.allows(:feed(beak)) { all.push([:feed(beak)]) }
    if game.allows(:digest(beak)) { all.push([:digest(beak), :feed(beak)]) }
  }

  all
}

fn after(game: Game, turn: [Move]) -> Game {
  var next = game
  for move in turn {
    if next.allows(move) { next.play(move) }
  }

  next
}

fn outlook(game: Game, letters: Int) -> Int {
  if game.ending() is some(:too_hungry(_)) { return -100_000 }
  if letters == 0 or not game.allows(:drop) {
    return (1000.0 * Beak.all.sum(beak => comfort(game, beak))).to_int_clamped()
  }

  turns(game).map(turn => outlook(after(game, turn), letters - 1)).max() else panic("no turn")
}

fn best_turn(game: Game) -> List<Move> {
  for beak in Beak.all {
    if game.is_grown(beak) and not game.has_fledged(beak) { return [:digest(beak)] }
  }

  turns(game).max_by(turn => outlook(after(game, turn), 2)) else panic("no turn")
}

fn wins_in_30_days(weather: Weather) -> Int {
  var wins = 0
  for seed in 0..30 {
    var game = Day(seed, weather).start()
    while game.ending() is none {
      next = after(game, best_turn(game))

      // This player never coughs, so it gives up if only a cough could go on.
      if next.moves.size == game.moves.size { break }
      game = next
    }

    if game.ending() == :fledged { wins += 1 }
  }

  wins
}

test "a player who plans ahead wins most sunny days, and fewer as the weather worsens" {
  set_time_limit(120s)
  [sunny, breezy, stormy] =
    Weather.all.map(weather => wins_in_30_days(weather)) else panic("a new weather")
  expect sunny >= 24 and sunny >= breezy > stormy >= 10
}
