// What the page says about the game. advice.stet decides the advice, and this only words it.
import ./advice { advised_chicks, need }
import ./chick { Letter }
import ./game { Beak, Ending, Game, Refusal }
import ./journal { Nest, Star, thrifty_drops }
import ./skip { Preview, Stop }
import ./weather { Weather }

pub fn capital(letter: Letter) -> Text { "{Char(letter)}".upper_ascii() }

pub fn in_capitals(letters: [Letter]) -> Text { letters.map(capital).join(" ") }

pub fn robin_report(game: Game) -> Text {
  letter = game.letter() else return "The robin has no letters left."
  coming = if game.coming().is_empty() {
    "It's the last letter."
  } else {
    "Next come {in_capitals(game.coming())}."
  }

  "The robin holds {capital(letter)}. {coming}"
}

// Describes the move that has just been made.
pub fn report(game: Game) -> Text {
  move = game.moves.last()
    else return "Tap a chick to feed it the robin's letter. Spell words to fledge all four!"
  if game.ending() is not none { return menu_report(game) }
  news = match move {
    :feed(beak) => meal_report(game, beak)
    :digest(beak) => digestion_report(game, beak)
    :cough(beak) => cough_report(game, beak)
    :drop => "{in_capitals(game.dropped().last_items(1))} fell to the grass."
  }

  with_warning(news, game)
}

pub table skip_label(preview: Preview) -> Text {
  :refused          => "Skip"
  :stops_at(letter) => "Skip to {capital(letter)}"
  :out_of_sight     => "Skip ahead"
}

pub fn skip_report(game: Game, fallen: Int) -> Text {
  with_warning("{fallen.with_noun("letter", "letters")} fell to the grass.", game)
}

pub fn plan_report(game: Game) -> Text {
  if game.moves.is_empty() { "Here is what the robin had in mind." } else { report(game) }
}

pub fn with_warning(news: Str, game: Game) -> Text {
  if warning(game) is some(warning) { "{news} {warning}" } else { news }
}

fn menu_report(game: Game) -> Text {
  words = Beak.all.flat_map(beak => game.chick(beak).meals)
  if words.is_empty() { "No words were digested today." } else { "Digested: {words.join(", ")}." }
}

fn meal_report(game: Game, beak: Beak) -> Text {
  chick = game.chick(beak)
  letters = chick.letters.upper_ascii()
  if game.is_grown(beak) {
    return "{letters} is enough for {beak.label} to fledge. Digest it!"
  }

  if chick.has_word() {
    "{letters} is a word, so {beak.label} can digest it."
  } else {
    "{beak.label} has {letters}."
  }
}

fn digestion_report(game: Game, beak: Beak) -> Text {
  word = game.chick(beak).meals.last_items(1).join("").upper_ascii()
  if game.has_fledged(beak) {
    "{beak.label} digested {word} and fledged!"
  } else {
    "{beak.label} digested {word}."
  }
}

fn cough_report(game: Game, beak: Beak) -> Text {
  news = "{beak.label} coughed up {in_capitals(game.dropped().last_items(1))}."
  if game.chick(beak).has_word() { "{news} {meal_report(game, beak)}" } else { news }
}

pub fn warning(game: Game) -> Text? {
  if game.letters_left() == 0 { return dusk_warning(game) }
  beak = try advised_chicks(game).first()
  word = game.chick(beak).letters.upper_ascii()
  match need(game, beak) {
    :digest_to_fledge => "Digest {word} before {beak.label} gets too hungry!"
    :digest_to_make_room => "Digest {word} first, so that {beak.label} can eat in time!"
    :letter(1) => "{beak.label} needs this very letter!"
    :letter(within) => "{beak.label} needs one of the next {within} letters!"
    :coughs(count) => "{beak.label} is stuck, and needs {count.with_noun("cough", "coughs")}!"
    :more_coughs_than_are_left(count) =>
      "{shortage(game.coughs_left())} to save {beak.label}, who needs {count}. Try taking back."
  }
}

table shortage(coughs_left: Int) -> Text {
  0    => "No coughs are left"
  1    => "1 cough is too few"
  else => "{coughs_left} coughs are too few"
}

// After the last letter, this names each chick that must cough.
fn dusk_warning(game: Game) -> Text? {
  if game.letters_left() > 0 { return none }
  var duties = List<Text>()
  for beak in advised_chicks(game) {
    if need(game, beak) is :coughs(count) {
      verb = if duties.is_empty() { " must cough" } else { "" }
      duties.push("{beak.label}{verb} {times(count)}")
    }
  }

  last = try duties.pop()
  if duties.is_empty() { "{last}." } else { "{duties.join(", ")}, and {last}." }
}

table times(count: Int) -> Text {
  1    => "once"
  2    => "twice"
  else => "{count} times"
}

pub fn ending_report(ending: Ending) -> Text {
  match ending {
    :fledged => "All four have fledged!"
    :too_hungry(beak) => "{beak.label} got too hungry."
    :nightfall => "Night fell on the nest."
  }
}

pub fn skip_refusal_report(game: Game, stop: Stop) -> Text {
  letter = in_capitals(game.in_sight().first_items(1))
  match stop {
    :no_drop(refusal) => refusal_report(game, refusal)
    :wanted(beak) => "{beak.label} can take the {letter}, so it can't be skipped."
    :hungry(beak) => "{beak.label} is hungry, so no letter can be skipped."
    :last_letter => "{letter} is the last letter, so it can't be skipped."
  }
}

pub fn refusal_report(game: Game, refusal: Refusal) -> Text {
  news = reason(game, refusal)
  if dusk_warning(game) is some(warning) { "{news} {warning}" } else { news }
}

fn reason(game: Game, refusal: Refusal) -> Text {
  match refusal {
    :day_is_over => "The day is over."
    :no_letter => "The robin has no letters left, but there's still time to digest."
    :has_flown(beak) => "{beak.label} has already flown."
    :begins_no_word(beak) => {
      chick = game.chick(beak)
      letters =
        chick.letters_with(game.letter() else panic("a chick refused no letter")).upper_ascii()
      advice = if need(game, beak) == :digest_to_fledge {
        " Digest {chick.letters.upper_ascii()} to fledge {beak.label}."
      } else if chick.has_word() {
        " Digest {chick.letters.upper_ascii()} to make room."
      } else {
        ""
      }

      "No listed word begins with {letters}.{advice}"
    }
    :not_a_word(beak) => {
      letters = game.chick(beak).letters.upper_ascii()
      if letters == "" {
        "{beak.label} has nothing to digest."
      } else {
        "{letters} isn't a listed word yet."
      }
    }
    :holds_nothing(beak) => "{beak.label} holds nothing to cough up."
    :no_coughs_left => "The brood has no coughs left."
  }
}

pub fn failure_report(game: Game, ending: Ending) -> Text {
  fledged = Beak.all.count(beak => game.has_fledged(beak))
  cause = if ending is :too_hungry(beak) {
    "{game.weather.patience} letters in a row passed {beak.label} by"
  } else {
    "The robin ran out of letters"
  }

  "{cause}, and {fledged} of the 4 had fledged."
}

pub fn star_goal(star: Star) -> Text {
  match star {
    :fledged => "Fledge all four"
    :thrifty => "Drop {thrifty_drops} or fewer"
    :unaided => "Take nothing back"
  }
}

pub fn star_row(count: Int) -> Text { "★".repeat(count) + "☆".repeat(3 - count) }

table square(eater: Beak?) -> Str {
  some(:pip)  => "🟨"
  some(:tuck) => "🟧"
  some(:moss) => "🟩"
  some(:dot)  => "🟦"
  none        => "⬛"
}

// A square for each letter, in the color of the chick that kept it down.
pub fn result_to_share(nest: Nest, game: Game, star_count: Int) -> Text {
  var text = "Four Hungry Beaks, {nest.date}, {nest.weather.label} {star_row(star_count)}"
  for row in game.served.chunks(12) {
    text.add("\n")
    for serving in row { text.add(square(serving.eater)) }
  }

  text
}

pub fn terms(weather: Weather) -> Text {
  "Each chick needs {weather.feathers_to_fledge} feathers, and must be fed within every {weather.patience} letters. The brood shares {weather.coughs} coughs."
}
