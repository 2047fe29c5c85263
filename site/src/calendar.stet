// The dialog in which to choose a weather and a date.
import icons { Drawing, Icon }
import locale
import time { Date }
import widgets/tabs
import ./journal { Nest }
import ./modal { Modal }
import ./session
import ./weather { Weather }
import ./wording

const days_on_a_page = 14

pub table weather_icon(weather: Weather) -> Drawing {
  :sunny  => icons.sun
  :breezy => icons.wind
  :stormy => icons.cloud_rain
}

pub fn date_label(date: Date) -> Text {
  if date == session.today { return "Today" }
  locale.date(date, if date.year == session.today.year { :month_and_day } else { :medium })
}

pub view Calendar(on.close) {
  var weather = session.nest.weather
  var pages_back = 0

  <Modal title="Choose a nest" on.close={on.close()}>
    <tabs.Tabs
      id="weathers"
      aria-label="Weather"
      items={Weather.all}
      selected={@weather}
      on.select={@weather = value}
    >
      view label(choice) { <Icon name={weather_icon(choice)}/>{choice.label} }
    </tabs.Tabs>
    <tabs.Panel id="weathers">
      <p class="terms">{wording.terms(@weather)}</p>
      <div class="days">
        for i in 0..days_on_a_page {
          date = session.today.plus_days(-(@pages_back * days_on_a_page + i)) else continue
          <NestButton nest={Nest { date, weather: @weather }} on.choose={on.close()}/>
        }
      </div>
    </tabs.Panel>
    <div class="paging">
      <p class="streak">"Streak: "<b>{session.streak.with_noun("day", "days")}</b></p>
      <button disabled={@pages_back == 0} on.click={@pages_back -= 1}>"Later"</button>
      <button on.click={@pages_back += 1}>"Earlier"</button>
    </div>
  </Modal>
}

view NestButton(nest: Nest, on.choose) {
  attempt = session.attempt_at(nest)

  <button
    class="day"
    aria-current={nest == session.nest}
    aria-label="{date_label(nest.date)}, {attempt.best_stars.with_noun("star", "stars")}"
    on.click={
      session.choose(nest)
      on.choose()
    }
  >
    <span>{date_label(nest.date)}</span>
    if attempt.best_stars == 0 and attempt.moves != "" {
      <small>"begun"</small>
    } else {
      <small class.starred={attempt.best_stars > 0}>{wording.star_row(attempt.best_stars)}</small>
    }
  </button>
}
