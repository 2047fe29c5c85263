// The game that's on the screen.
import locale
import time { Date }
import ./day { Day }
import ./game { Beak, Move }
import ./wording

fn current_date() -> Date { locale.local_date(Clock.now()) else time.date(Clock.now()) }

pub var game = Day(current_date().day_number(), :sunny).start()
pub var message = "Give the robin's letter to a chick, and build each one a word."

// The chick that has just refused a move.
pub var refusing: Beak? = none

action shake_head(beak: Beak) {
  restart if running

  @refusing = beak
  await sleep(400ms)
  @refusing = none
}

pub fn play(move: Move) {
  @game.play(move) catch refusal {
    @message = wording.refusal_report(@game, refusal)
    if refusal is :begins_no_word(beak) | :not_a_word(beak) { shake_head(beak) }
    return
  }

  @message = wording.move_report(@game, move)
}
