// A game is saved as its moves, and is played again from them at each visit. So the games that
// players have saved depend on the word list, on the form of the journal, and on each day's letters
// (see day.tests). If one of these tests fails, the change would lose those games or cut them
// short.
import json
import time { Date }
import ./game { Beak }
import ./helpers { fingerprint, winning_moves }
import ./journal { Journal, Nest }
import ./lexicon { listed }

// A new word harms no saved game. Name it here when it joins the list, and it has to stay too.
const later_words: List<Text> = []

test "no word ever leaves the list" {
  first_words = listed.words.filter(word => not later_words.has(word))
  expect first_words.size == 18_836
  expect fingerprint(first_words) == "e3d2456f3bafbf7f"
  expect later_words.all(word => listed.has(word))
}

test "a journal from the first version still gives the same games, take-backs and stars" {
  journal = json.decode<Journal>("""
    \{"attempts":\{
      "2027-03-01 sunny":\{"moves":"{winning_moves}","take_backs":2,"best_stars":3},
      "2027-03-01 breezy":\{"moves":"1d2","take_backs":0,"best_stars":1},
      "2027-03-01 stormy":\{"moves":"43d","take_backs":1,"best_stars":0}
    }}
    """)
  sunny = Nest { date: Date { year: 2027, month: 3, day: 1 }, weather: :sunny }
  nests = [sunny, Nest { ..sunny, weather: :breezy }, Nest { ..sunny, weather: :stormy }]
  attempts = nests.map(nest => journal.attempt(nest))
  expect attempts.map(attempt => (attempt.take_backs, attempt.best_stars))
    == [(2, 3), (0, 1), (1, 0)]

  games = nests.map(nest => journal.attempt(nest).game(nest.day()))
  expect Beak.all.map(beak => games[0].chick(beak).meals.join(" "))
    == ["tern river", "stoat bark", "stork almond", "air crab heron"]
  expect Beak.all.map(beak => games[1].chick(beak).letters) == ["o", "c", "", ""]
  expect Beak.all.map(beak => games[2].chick(beak).letters) == ["", "", "m", "b"]
  expect games.map(game => "{game.dropped().as_str()}") == ["", "p", "f"]
}
