import ./game { Move }

const monday = Nest { date: Date { year: 2027, month: 3, day: 1 }, weather: :sunny }

fn Journal.keep(edit self, nest: Nest, game: Game, take_backs: Size) {
  expect @record(nest, @attempt(nest), game, take_backs)
}

test "a nest keeps its best stars when it's played again" {
  day = monday.day()
  var journal = Journal()
  journal.keep(monday, day.after(day.plan), 2)
  expect journal.attempt(monday).best_stars == 2
  journal.keep(monday, day.start(), 0)
  expect journal.attempt(monday) == Attempt { best_stars: 2 }
  journal.keep(monday, day.after(day.plan), 0)
  expect journal.attempt(monday).best_stars == 3
  expect journal.attempt(Nest { ..monday, weather: :breezy }) == Attempt {}
}

test "any game comes back from the journal as it was" (moves: List<Move>) {
  day = monday.day()
  var game = day.start(), journal = Journal()
  for move in moves {
    if game.allows(move) { game.play(move) }
  }

  journal.keep(monday, game, 0)
  expect journal.attempt(monday).game(day) == game
}

test "a streak counts back from today or yesterday, in any weather, and stops at a gap" {
  var journal = Journal()
  for (day_of_month, weather) in [(28, Weather.stormy), (27, Weather.sunny), (25, Weather.sunny)] {
    nest = Nest { date: Date { year: 2027, month: 2, day: day_of_month }, weather }
    journal.keep(nest, nest.day().after(nest.day().plan), 0)
  }

  journal.keep(monday, monday.day().after([:drop]), 0)
  expect journal.streak(monday.date) == 2
  expect journal.streak(Date { year: 2027, month: 3, day: 2 }) == 0
  journal.keep(monday, monday.day().after(monday.day().plan), 0)
  expect journal.streak(monday.date) == 3
}
