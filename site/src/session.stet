// The game that's on the screen, and the player's journal, from which it's worked out.
import locale
import storage
import time { Date }
import ./game { Beak, Game, Move }
import ./journal { Journal, Nest }
import ./wording

fn current_date() -> Date { locale.local_date(Clock.now()) else time.date(Clock.now()) }

live saved = storage.slot("journal", Journal(), on.outside_change: @notice = none)

pub var nest = Nest { date: current_date(), weather: :sunny }
pub live day = @nest.day()
pub live attempt = @saved.value.attempt(@nest)
pub live game = @attempt.game(@day)
pub live can_take_back = not @game.moves.is_empty() and @game.ending() != :fledged

// Something to say in place of the report on the last move.
var notice: Text? = none
pub live message = @notice else wording.report(@game)

// The chick that has just refused a move.
pub var refusing: Beak? = none

action shake_head(beak: Beak) {
  restart if running

  @refusing = beak
  await sleep(400ms)
  @refusing = none
}

fn save(game: Game, take_backs: Size) {
  played_nest = @nest
  @saved.change(journal => journal.record(played_nest, game, take_backs))
  @notice = none
}

pub fn make_move(move: Move) {
  var next = copy @game
  next.play(move) catch refusal {
    @notice = wording.refusal_report(@game, refusal)
    if refusal is :begins_no_word(beak) | :not_a_word(beak) { shake_head(beak) }
    return
  }

  save(next, @attempt.take_backs)
}

pub fn take_back() {
  if not @can_take_back { return }
  save(@day.after(@game.moves[..@game.moves.size - 1]), @attempt.take_backs + 1)
  @notice = wording.with_warning("You took a move back.", @game)
}

pub fn start_again() { save(@day.start(), 0) }
