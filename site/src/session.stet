// The game that's on the screen.
import locale
import time { Date }
import ./day { Day }
import ./game { Move }
import ./wording

fn current_date() -> Date { locale.local_date(Clock.now()) else time.date(Clock.now()) }

pub var game = Day(current_date().day_number(), :sunny).start()
pub var message = "Give the robin's letter to a chick, and build each one a word."

pub fn play(move: Move) {
  @game.play(move) catch refusal {
    @message = wording.refusal_report(@game, refusal)
    return
  }

  @message = wording.move_report(@game, move)
}
