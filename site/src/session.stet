// The game that's on the screen, and the player's journal, from which it's worked out.
import json { Json }
import locale
import storage
import time { Date }
import ./game { Beak, Game, Move }
import ./journal { Attempt, Journal, Nest }
import ./skip { skip }
import ./song
import ./wording

fn current_date() -> Date { locale.local_date(Clock.now()) else time.date(Clock.now()) }

fn read_journal(text: Str) -> Journal? { Journal.read(text) }

// The first version kept the journal here. It stands in until the next save, and is never written.
live first_journal = storage.slot("journal", Journal(), from_text: read_journal)

// No other area keeps the last minute's moves if the browser is killed.
live saved = storage.slot(
  "journal",
  Journal(),
  from_text: read_journal,
  area: :unsent,
  on.outside_change: @notice = none,
)

live journal = @saved.value.or_older(@first_journal.value)

// A reload comes back to the nest that was chosen, but only on the day of that choice.
data Choice { made_on: Date, nest: Nest }
Choice is Json

live last_choice = storage.slot<Choice?>("choice", none)

pub var today = current_date()

pub var nest = if @last_choice.value is some(choice) and choice.made_on == @today {
  choice.nest
} else {
  Nest { date: @today, weather: :sunny }
}

task keep_the_date {
  loop {
    await sleep(10s)
    @today = current_date()
  }
}

pub live streak = @journal.streak(@today)
pub live day = @nest.day()
pub live attempt = attempt_at(@nest)

// While the player watches the robin's plan, this is how many of its moves have been shown.
var plan_step: Int? = none
pub live is_watching = @plan_step is not none

pub live game = if @plan_step is some(step) {
  @day.after(@day.plan.first_items(step))
} else {
  @attempt.game(@day)
}

pub live can_take_back =
  not @is_watching and not @game.moves.is_empty() and @game.ending() != :fledged

pub live can_start_again = not @game.moves.is_empty() or @attempt.take_backs > 0

// Something to say in place of the report on the last move.
var notice: Text? = none

live report = if @is_watching {
  wording.plan_report(@game)
} else {
  @notice else wording.report(@game)
}

pub live message = if @journal.is_damaged {
  "A saved game couldn't be read. {@report}"
} else {
  @report
}

// The chick that has just refused a move.
pub var refusing: Beak? = none

action shake_head(beak: Beak) {
  restart if running

  @refusing = beak
  await sleep(400ms)
  @refusing = none
}

pub fn attempt_at(nest: Nest) -> Attempt { @journal.attempt(nest) }

pub fn choose(nest: Nest) {
  stop_watching()
  @nest = nest
  @notice = none
  @last_choice.set(Choice { made_on: @today, nest })
}

// If this tab is behind another, it catches up instead, and this returns false.
fn save(game: Game, take_backs: Size) -> Bool {
  (played_nest, seen, older) = (@nest, @attempt, @first_journal.value)
  is_saved = @saved.change(newest => {
    newest = newest.or_older(older)
    newest.record(played_nest, seen, game, take_backs)
  })

  @notice = if is_saved {
    none
  } else {
    "This game has moved on in another tab. Here is where it stands."
  }

  is_saved
}

pub fn make_move(move: Move) {
  if @is_watching { return }
  var next = copy @game
  next.play(move) catch refusal {
    @notice = wording.refusal_report(@game, refusal)
    if refusal is :begins_no_word(beak) | :not_a_word(beak) | :holds_nothing(beak) {
      shake_head(beak)
    }

    song.sing_refusal()
    return
  }

  if save(next, @attempt.take_backs) { song.sing_last_move(next) }
}

pub fn skip_letters() {
  if @is_watching { return }
  var next = copy @game
  fallen = skip(edit next) catch stop {
    @notice = wording.skip_refusal_report(@game, stop)
    song.sing_refusal()
    return
  }

  if save(next, @attempt.take_backs) {
    @notice = wording.skip_report(next, fallen)
    song.sing_last_move(next)
  }
}

pub fn take_back() {
  if not @can_take_back { return }
  if save(@day.after(@game.moves[..@game.moves.size - 1]), @attempt.take_backs + 1) {
    @notice = wording.with_warning("You took a move back.", @game)
  }
}

pub fn start_again() { _ = save(@day.start(), 0) }

pub action watch_plan() {
  restart if running

  for step in 0..=@day.plan.size {
    @plan_step = step
    await sleep(if step == 0 { 1200ms } else { 700ms })
  }
}

pub fn stop_watching() {
  watch_plan.stop()
  @plan_step = none
}
