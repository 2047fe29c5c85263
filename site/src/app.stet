import icons { Icon }
import widgets/dialog
import widgets/shortcuts
import widgets/toasts
import ./calendar { Calendar, date_label, weather_icon }
import ./card { Card }
import ./controls { Controls }
import ./game { Beak }
import ./help { Help }
import ./keys
import ./outcome { Outcome }
import ./press
import ./session
import ./song
import ./stage { Stage }
import ./word_list { WordList }

// No game is erased unless the player has agreed.
claim before session.start_again() { dialog.confirm returned true }

type Popup = help | calendar | word_list(Text)

var popup: Popup? = none
var listener = shortcuts.Listener()

fn press_key(event: KeyEvent) {
  // A key that's held a moment too long would otherwise throw several letters away.
  if event.repeat { return }
  chosen = @listener.press(event, keys.commands()) else return
  match chosen {
    :play(move) => session.make_move(move)
    :skip => session.skip_letters()
    :take_back => session.take_back()
  }
}

view Page() {
  <main class="light" on.keydown={press_key(event)} on.pointerup={press.note_release(event)}>
    <Header/>
    <div class="stage"><Stage key={session.nest}/></div>
    <div class="deck">
      if not session.is_watching and session.game.ending() is some(ending) {
        <Outcome ending={ending}/>
      } else {
        <Cards/>
      }
      <p class="message" role="status">{session.message}</p>
      <Controls/>
    </div>
    if @popup is some(popup) {
      match popup {
        :help => <Help on.close={@popup = none}/>
        :calendar => <Calendar on.close={@popup = none}/>
        :word_list(letters) => <WordList letters={letters} on.close={@popup = none}/>
      }
    }
    <dialog.ConfirmDialog/>
    <toasts.ToastList/>
  </main>
}

view Header() {
  (date, weather) = (date_label(session.nest.date), session.nest.weather)

  <header>
    <h1>"Four Hungry Beaks"</h1>
    <button
      class="nest"
      aria-label="Choose a nest. This is {date}, {weather.label}"
      on.click={@popup = :calendar}
    >
      <Icon name={weather_icon(weather)}/>
      <span class="date">{date}<span class="wide-only">" · {weather.label}"</span></span>
      <span class="wide-only"><Icon name={icons.chevron_down}/></span>
    </button>
    <button class="icon" aria-label="Sound" aria-pressed={song.is_on} on.click={song.toggle()}>
      <Icon name={if song.is_on { icons.volume_2 } else { icons.volume_x }}/>
    </button>
    <button class="icon" aria-label="How to play" on.click={@popup = :help}>
      <Icon name={icons.circle_question_mark}/>
    </button>
  </header>
}

view Cards() {
  <div class="cards" inert={session.is_watching}>
    for beak in Beak.all {
      <Card
        game={session.game}
        beak={beak}
        on.move={session.make_move(value)}
        on.look_up={@popup = :word_list(session.game.chick(beak).letters)}
      />
    }
  </div>
}
