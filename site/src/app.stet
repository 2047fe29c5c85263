import icons { Icon }
import widgets/shortcuts
import ./card { Card }
import ./game { Beak }
import ./keys
import ./session
import ./stage { Stage }
import ./wording

var listener = shortcuts.Listener()

fn press_key(event: KeyEvent) {
  // A key that's held a moment too long would otherwise throw several letters away.
  if event.repeat { return }
  if @listener.press(event, keys.commands()) is some(move) { session.play(move) }
}

view Page() {
  <main class="light" on.keydown={press_key(event)}>
    <header><h1>"Four Hungry Beaks"</h1></header>
    <div class="stage"><Stage/></div>
    <div class="deck">
      <div class="cards">
        for beak in Beak.all {
          <Card game={session.game} beak={beak} on.move={session.play(value)}/>
        }
      </div>
      <p class="message" role="status">{session.message}</p>
      <Controls/>
    </div>
  </main>
}

view Controls() {
  game = session.game

  <div class="controls">
    <p class="tally">
      <span><b>{game.letters_left()}</b>" left today"</span>
      <span><b>{game.dropped().size}</b>" dropped"</span>
    </p>
    <button
      class="drop"
      aria-label="Drop the letter"
      aria-disabled={not game.allows(:drop)}
      on.click={session.play(:drop)}
    >
      <Icon name={icons.arrow_down_to_line}/>"Drop {game.letter().map(wording.capital) else ""}"
      <kbd>{keys.drop_key}</kbd>
    </button>
  </div>
}
