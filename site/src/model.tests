// Plays the page beside a plain model of the rules, which shares only the word list with it. The
// proofs stop at the rules, so this covers the keys, saving, taking back and the cards.
import random
import test_tabs { BrowserTab, css }
import ./helpers { open_game, resume, tally, winning_moves, words }
import ./lexicon { listed }

with test_tabs

const supply =
  "stteostaorrnkatircrbrabalmiaondhrkveerronrnoowsmaealttnuulortwignlnacoedadaealcsto" + "esprerout"

data PlainChick { letters: Text = "", feathers: Int = 0, hunger: Int = 0 }

data Model {
  chicks: [PlainChick; 4] = [PlainChick {}; 4],
  served: Int = 0,
  dropped: Int = 0,
  coughs: Int = 6,
}

fn Model.is_won(self) -> Bool { @chicks.all(chick => chick.feathers >= 4) }

fn Model.is_over(self) -> Bool { @is_won() or @chicks.any(chick => chick.hunger >= 20) }

// The model after a key, or none if the rules refuse it. No session here lasts until night.
fn Model.after(self, key: u8) -> Model? {
  if @is_over() { return none }
  var next = copy self
  if "qwer".bytes.find(key) is some(seat) {
    edit chick = next.chicks[seat]
    if not listed.words.has(chick.letters) { return none }
    chick.feathers += chick.letters.size - 2
    chick.letters = ""
    return next
  }

  if "xcvb".bytes.find(key) is some(seat) {
    edit chick = next.chicks[seat]
    if chick.letters == "" or @coughs == 0 { return none }
    chick.letters.truncate(chick.letters.size - 1)
    next.coughs -= 1
    next.dropped += 1
    return next
  }

  for edit chick in next.chicks {
    if chick.feathers < 4 { chick.hunger += 1 }
  }

  if "1234".bytes.find(key) is some(seat) {
    edit chick = next.chicks[seat]
    chick.letters.add(supply[@served..@served + 1])
    chick.hunger = 0
    if chick.feathers >= 4 or not listed.words.any(word => word.starts_with(chick.letters)) {
      return none
    }
  } else {
    next.dropped += 1
  }

  next.served += 1
  next
}

fn Model.can_skip(self) -> Bool {
  not @is_over()
    and "1234".bytes.all(key => @after(key) is none)
    and @chicks.all(chick => chick.feathers >= 4 or 20 - chick.hunger > 4)
    and @served < supply.size - 1
}

// The history has the model after each move that hasn't been taken back.
fn press(edit history: List<Model>, key: u8) {
  now = copy history[history.size - 1]
  if key == 'z' {
    if history.size > 1 and not now.is_won() { _ = history.pop() }
  } else if key == 's' {
    while history[history.size - 1].can_skip() { press(edit history, 'd') }
  } else if now.after(key) is some(next) {
    history.push(next)
  }
}

fn expect_to_show(tab: BrowserTab, model: Model) {
  unserved = if model.is_won() { "to spare" } else { "left today" }
  expect tally(tab) == "{supply.size - model.served} {unserved}, {model.dropped} dropped"
  expect tab.texts(css(".coughs b")) == ["{model.coughs}"]
  expect (tab.count(css(".outcome")) == 1) == model.is_over()
  var skipped: List<Model> = [model]
  press(edit skipped, 's')
  label = match skipped.size - 1 {
    0 => "Skip"
    1..=3 => "Skip to {Char(supply.upper_ascii()[model.served + skipped.size - 1])}"
    else => "Skip ahead"
  }

  expect tab.texts(css(".skip span")) == [label]
  if model.is_over() { return }
  in_nest = model.chicks.filter(chick => chick.feathers < 4)
  expect words(tab) == in_nest.map(chick => chick.letters.upper_ascii())
  expect tab.texts(css(".strength b")) == in_nest.map(chick => "{20 - chick.hunger}")
  for seat, name in ["pip", "tuck", "moss", "dot"] {
    expect tab.name_of(css(".{name} .feathers"))
      == "{min(model.chicks[seat].feathers, 4)} of 4 feathers"
  }
}

// A session takes seconds in Chromium, so there are a few fixed ones in place of generated inputs.
test "two tabs both show what a plain model of the rules does" {
  set_time_limit(180s)

  // Random keys seldom spell a word, so a session begins part of the way through a winning game.
  // The last begins where the chicks are hard to please.
  openings = [0, 12, 20, 33, 43, 49].map(size => winning_moves[..size]) + ["34334412122312"]
  opening = openings[each(0..7)]
  var history: List<Model> = [Model {}]
  for key in opening.bytes { press(edit history, key) }
  tabs = [resume(opening), open_game()]
  var rng = random.new(opening.size)
  for _ in 0..42 {
    tab = tabs[rng.below(2)]
    if rng.chance(0.05) { tab.reload() }

    // A skip is seldom allowed, so it's pressed more often when it is.
    is_skip = history[history.size - 1].can_skip() and rng.chance(0.5)
    key: u8 = if is_skip { 's' } else { "1234qwerxcvbdzs"[rng.below(15)] }
    tab.press("{Char(key)}")
    press(edit history, key)
    for watcher in tabs { expect_to_show(watcher, history[history.size - 1]) }
  }
}
