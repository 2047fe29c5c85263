// The row under the cards, with the day's counts and the moves that aren't about one chick.
import icons { Icon }
import widgets/dialog
import ./keys
import ./session
import ./skip
import ./wording { capital, skip_label }

pub fn ask_to_start_again() {
  is_sure = await dialog.confirm(
    "Start this day again?",
    detail: "The robin will bring the same letters, and you'll keep any stars.",
    accept: "Yes, start again",
  )
  if is_sure { session.start_again() }
}

pub view Controls() {
  game = session.game

  <div class="controls">
    <div class="counts">
      <p class="tally">
        <span>
          <b>{game.letters_left()}</b>{if game.is_won() { " to spare" } else { " left today" }}
        </span>
        <span><b>{game.dropped().size}</b>" dropped"</span>
      </p>
      <p class="coughs">
        <b>{game.coughs_left()}</b>
        {if game.coughs_left() == 1 { " cough left" } else { " coughs left" }}
      </p>
    </div>
    if session.is_watching {
      <span class="wide-only">"The robin's plan"</span>
      <button autofocus on.click={session.stop_watching()}>"Back to my game"</button>
    } else {
      <Buttons/>
    }
  </div>
}

view Buttons() {
  game = session.game
  preview = skip.preview(game)

  <button
    aria-label="Start again"
    disabled={not session.can_start_again}
    on.click={await ask_to_start_again()}
  >
    <Icon name={icons.rotate_ccw}/><span class="wide-only">"Start again"</span>
  </button>
  <button
    aria-label="Take back"
    disabled={not session.can_take_back}
    on.click={session.take_back()}
  >
    <Icon name={icons.undo_2}/><span class="wide-only">"Take back"</span>
    <kbd>{keys.take_back_key}</kbd>
  </button>
  <button
    class="drop"
    aria-label="Drop the letter"
    aria-disabled={not game.allows(:drop)}
    on.click={session.make_move(:drop)}
  >
    <Icon name={icons.arrow_down_to_line}/>"Drop {game.letter().map(capital) else ""}"
    <kbd>{keys.drop_key}</kbd>
  </button>
  <button
    class="skip"
    aria-label={skip_label(preview)}
    aria-disabled={preview == :refused}
    on.click={session.skip_letters()}
  >
    <Icon name={icons.chevrons_down}/><span>{skip_label(preview)}</span>
    <kbd>{keys.skip_key}</kbd>
  </button>
}
