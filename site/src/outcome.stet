// What takes the cards' place when the day is over.
import icons { Icon }
import widgets/toasts
import ./controls { ask_to_start_again }
import ./game { Ending }
import ./journal { Nest, Star, stars }
import ./session
import ./wording

pub view Outcome(ending: Ending) {
  // The focus goes to the panel and not to a button, so that one more key press does no harm.
  <section
    class="outcome"
    class.won={ending == :fledged}
    aria-label="The day's outcome"
    tabindex="-1"
    autofocus
  >
    <h2>{wording.ending_report(ending)}</h2>
    if ending == :fledged { <Success/> } else { <Failure ending={ending}/> }
  </section>
}

view Success() {
  earned = stars(session.game, session.attempt.take_backs)

  <ul class="stars">
    for star in Star.all {
      <li class.earned={earned.has(star)}>
        <Icon name={icons.star}/>
        <span class="sr-only">
          if earned.has(star) { "Earned: " } else { "Missed: " }
        </span>
        {wording.star_goal(star)}
      </li>
    }
  </ul>
  <div class="choices">
    if session.nest.weather.harder() is some(weather) {
      <button class="primary" on.click={session.choose(Nest { ..session.nest, weather })}>
        "Play {weather.label}"
      </button>
    }
    <button on.click={await copy_result(earned.size)}>
      <Icon name={icons.clipboard_copy}/>"Copy result"
    </button>
    <WatchButton/>
  </div>
}

fn copy_result(star_count: Int) {
  if await Clipboard.write(wording.result_to_share(session.nest, session.game, star_count)) {
    toasts.show("Copied. It gives away none of your words.", kind: :success)
  } else {
    toasts.show("This browser wouldn't copy it.", kind: :error)
  }
}

view Failure(ending: Ending) {
  <p>{wording.failure_report(session.game, ending)}</p>
  <div class="choices">
    <button class="primary" on.click={session.take_back()}>"Take back a move"</button>
    <button on.click={await ask_to_start_again()}>"Try again"</button>
    <WatchButton/>
  </div>
}

view WatchButton() {
  <button on.click={session.watch_plan()}><Icon name={icons.play}/>"Watch the robin's plan"</button>
}
