import time { Date }
import ./helpers { fingerprint }
import ./journal { Nest }
import ./lexicon { listed }

expect menu.words.filter(word => not listed.has(word)) == []

fn letters_of(courses: [Course], beak: Beak) -> Text {
  courses.filter(course => course.beak == beak).map(course => course.word).join("")
}

test "the plan feeds each chick its courses, drops nothing and fledges all four" (
  seed: Int,
  weather: Weather,
) {
  day = Day(seed, weather)
  var game = day.start()
  for move in day.plan { game.play(move) }
  expect game.ending() == :fledged and game.dropped().is_empty()
  for beak in Beak.all {
    expect game.chick(beak).meals.join("") == letters_of(day.courses, beak)
  }
}

// Whether the strands can be shuffled together, each in its own order, to give the letters.
fn is_interleaving(letters: [Letter], strands: [Text]) -> Bool {
  var positions = Set.of([strands.map(_ => 0)])
  for letter in letters {
    var next = Set<List<Int>>()
    for position in positions {
      for i, strand in strands {
        if strand.bytes.get(position[i]) != u8(letter) { continue }
        var advanced = copy position
        advanced[i] += 1
        next.add(advanced)
      }
    }

    positions = next
  }

  positions.has(strands.map(strand => Int(strand.size)))
}

expect is_interleaving(['a', 'c', 'b'], ["ab", "c"]) and not is_interleaving(['b', 'a'], ["ab"])

test "the whole supply is the day's words, interleaved" (seed: Int, weather: Weather) {
  day = Day(seed, weather)
  strands = Beak.all.map(beak => letters_of(day.courses + day.spare_courses, beak))
  expect is_interleaving(day.supply, strands)
  expect day.spare_courses.size == weather.spare_words
}

test "each day for ten years either side of 2027 can be made, and no two are alike" {
  set_time_limit(120s)
  first = Date { year: 2027, month: 1, day: 1 }.day_number()
  var supplies = Set<List<Letter>>()
  for seed in first - 3653..first + 3653 {
    for weather in Weather.all { supplies.add(Day(seed, weather).supply) }
  }

  expect supplies.size == 3 * 2 * 3653
}

// A saved game is only its moves, so it would be cut short if its day's letters changed.
test "each date keeps its letters, from the calendar's first date to its last" {
  set_time_limit(120s)
  dates = [Date { year: 0, month: 1, day: 1 }, Date { year: 9999, month: 12, day: 31 }]
    + Date { year: 1969, month: 12, day: 30 }.through(Date { year: 1970, month: 1, day: 2 })
    + Date { year: 2026, month: 1, day: 1 }.through(Date { year: 2027, month: 12, day: 31 })
  var supplies = List<Text>()
  for date in dates {
    for weather in Weather.all { supplies.push(Nest { date, weather }.day().supply.as_str()) }
  }

  expect fingerprint(supplies) == "0bcadc49b8e9ad7a"
}
