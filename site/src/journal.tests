import sim
import ./game { Move }
import ./helpers { todays_nest }

const monday = todays_nest(:sunny)

fn Journal.keep(edit self, nest: Nest, game: Game, take_backs: Size) {
  expect @record(nest, @attempt(nest), game, take_backs)
}

test "a nest keeps its best stars when it's played again" {
  day = monday.day()
  var journal = Journal()
  journal.keep(monday, day.after(day.plan), 2)
  expect journal.attempt(monday).best_stars == 2
  journal.keep(monday, day.start(), 0)
  expect journal.attempt(monday) == Attempt { best_stars: 2 }
  journal.keep(monday, day.after(day.plan), 0)
  expect journal.attempt(monday).best_stars == 3
  expect journal.attempt(Nest { ..monday, weather: :breezy }) == Attempt {}
}

test "any game comes back from the journal as it was" (moves: List<Move>) {
  day = monday.day()
  var game = day.start(), journal = Journal()
  for move in moves {
    if game.allows(move) { game.play(move) }
  }

  journal.keep(monday, game, 0)
  expect journal.attempt(monday).game(day) == game
}

test "a streak counts back from today or yesterday, in any weather, and stops at a gap" {
  var journal = Journal()
  for (day_of_month, weather) in [(28, Weather.stormy), (27, Weather.sunny), (25, Weather.sunny)] {
    nest = Nest { date: Date { year: 2027, month: 2, day: day_of_month }, weather }
    journal.keep(nest, nest.day().after(nest.day().plan), 0)
  }

  journal.keep(monday, monday.day().after([:drop]), 0)
  expect journal.streak(monday.date) == 2
  expect journal.streak(Date { year: 2027, month: 3, day: 2 }) == 0
  journal.keep(monday, monday.day().after(monday.day().plan), 0)
  expect journal.streak(monday.date) == 3
}

data Entry { moves: List<Move>, take_backs: Size, best_stars: StarCount }

// The entries are 400 days apart, so that a little damage doesn't turn one's key into another's.
fn journal_of(entries: [Entry]) -> Journal {
  var journal = Journal()
  for i, entry in entries {
    date = monday.date.plus_days(-400 * i) else break
    journal.attempts[Nest { date, weather: Weather.all[i % 3] }.key()] = Attempt {
      moves: write_moves(entry.moves),
      take_backs: entry.take_backs,
      best_stars: entry.best_stars,
    }
  }

  journal
}

// Puts `junk` in place of some bytes of the saved text.
fn expect_the_rest_to_be_kept(journal: Journal, from: Int, to: Int, junk: Str) {
  text = json.encode(journal)
  kept = Journal.read(text[..from] + junk + text[to..])
  for key, attempt in journal.attempts {
    entry = "\"{key}\":{json.encode(attempt)}"
    start = text.bytes.find_bytes(entry) else panic("an entry wasn't saved")
    if start + entry.size <= from or to <= start { expect kept.attempts.get(key) == attempt }
  }
}

test "whatever damages part of a journal, the entries that it didn't touch are kept" (
  entries: List<Entry>,
  junk: Text,
) {
  journal = journal_of(entries)
  size = json.encode(journal).size
  from = Sim.below(size + 1)
  expect_the_rest_to_be_kept(journal, from, from + Sim.below(size - from + 1), junk)
}

test "a journal that's cut short, or has one wrong byte anywhere, keeps its other entries" {
  journal = journal_of([0, 1, 2].map(n => Entry { moves: [:drop], take_backs: n, best_stars: 3 }))
  size = json.encode(journal).size
  for at in 0..size {
    expect_the_rest_to_be_kept(journal, at, size, "")
    for junk in ["", "x", "-", "9", "\"", "\{", "}", ",", ":", "\\"] {
      expect_the_rest_to_be_kept(journal, at, at + 1, junk)
    }
  }
}

test "a sound journal reads back as it was" (entries: List<Entry>) {
  journal = journal_of(entries)
  expect Journal.read(json.encode(journal)) == journal
}

test "each kind of bad entry is left out, and marks the journal as damaged" {
  bad = each(`{"take_backs":-1}`, `{"best_stars":4}`, `{"moves":{}}`, `{"moves":"1`, "null", "é")
  sound = `{"moves":"31","unknown":{"to":"this version"},"best_stars":2}`
  journal =
    Journal.read("\{\"attempts\":\{\"2027-02-20 stormy\":{bad}, \"2027-03-01 sunny\" : {sound}}}")
  expect journal.is_damaged and journal.attempts.size == 1
  expect journal.attempt(monday) == Attempt { moves: "31", best_stars: 2 }
}
