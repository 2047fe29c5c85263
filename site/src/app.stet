import icons { Icon }
import ./card { Card }
import ./game { Beak }
import ./session
import ./stage { Stage }
import ./wording

view Page() {
  <main class="light">
    <header><h1>"Four Hungry Beaks"</h1></header>
    <div class="stage"><Stage/></div>
    <div class="deck">
      <div class="cards">
        for beak in Beak.all {
          <Card game={session.game} beak={beak} on.move={session.play(value)}/>
        }
      </div>
      <p class="message" role="status">{session.message}</p>
      <Controls/>
    </div>
  </main>
}

view Controls() {
  game = session.game

  <div class="controls">
    <p class="tally">
      <span><b>{game.letters_left()}</b>" left today"</span>
      <span><b>{game.dropped().size}</b>" dropped"</span>
    </p>
    <button
      class="drop"
      aria-label="Drop the letter"
      aria-disabled={not game.allows(:drop)}
      on.click={session.play(:drop)}
    >
      <Icon name={icons.arrow_down_to_line}/>"Drop {game.letter().map(wording.capital) else ""}"
    </button>
  </div>
}
