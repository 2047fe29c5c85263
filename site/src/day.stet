// Makes a day's supply of letters, by interleaving words that would fledge all four chicks in time.
import random { Rng }
import ./chick { Chick, Letter, feathers_from }
import ./game { Beak, Game, Move, follows }
import ./lexicon { listed }
import ./menu { is_edible, menu }
import ./weather { Weather }

part proofs/day

// A word, and the chick that the robin meant it for.
pub type Course { pub readonly beak: Beak, pub readonly word: Text }
  claim is_edible(@word)

// One letter of a course.
data Bite { beak: Beak, letter: Letter, ends_word: Bool }

pub type Day {
  pub readonly weather: Weather,
  pub readonly courses: List<Course>,
  // The letters of these words come after the courses', to make up for letters that get dropped.
  pub readonly spare_courses: List<Course>,
  supply: List<Letter>,
  // The moves that feed each chick its own courses.
  pub readonly plan: List<Move>,
  // These say which chick each letter of the supply was meant for.
  bites: ProofOnly<List<Bite>>,
  spare_bites: ProofOnly<List<Bite>>,
}
  // The supply is the courses, interleaved, and then the spare ones.
  claim @supply == (@bites + @spare_bites).map(bite => bite.letter)
  claim is_interleaving_of(@bites, @courses) and is_interleaving_of(@spare_bites, @spare_courses)
  claim @spare_courses.size == @weather.spare_words
  // Every day can be won. The plan gives each letter to the chick that it was meant for, so it
  // drops none, and it needs none of the spare words.
  claim every beak: Beak { is_just_enough(courses_for(@courses, beak), @weather) }
  claim @plan == plan_for(@bites)
  claim is_winning(@weather, @supply, @plan)
  claim not @plan.has(:drop)

// The letters that are meant for each chick spell its own words, in order.
spec fn is_interleaving_of(bites: [Bite], courses: [Course]) -> Bool {
  every beak: Beak {
    share(bites, beak).map(bite => u8(bite.letter))
      == courses_for(courses, beak).flat_map(course => course.word.bytes)
  }
}

spec fn share(bites: [Bite], beak: Beak) -> [Bite] { bites.filter(bite => bite.beak == beak) }

spec fn courses_for(courses: [Course], beak: Beak) -> [Course] {
  courses.filter(course => course.beak == beak)
}

spec fn spelled(course: Course) -> [Bite] {
  claim result.size == course.word.size
  claim result.map(bite => u8(bite.letter)) == course.word.bytes

  range_list(0, course.word.size).map(i => Bite {
    beak: course.beak,
    letter: Letter(course.word[i]),
    ends_word: i == course.word.size - 1,
  })
}

spec fn strand(courses: [Course], beak: Beak) -> [Bite] {
  claim every bite in result { bite.beak == beak }

  courses_for(courses, beak).flat_map(spelled)
}

// Feeds each bite to its chick, and digests each word as soon as it's whole.
spec fn plan_for(bites: [Bite]) -> [Move] {
  bites.flat_map(bite => if bite.ends_word {
    [Move.feed(bite.beak), Move.digest(bite.beak)]
  } else {
    [Move.feed(bite.beak)]
  })
}

// The last course fledges the chick, and those before it don't.
spec fn is_just_enough(courses: [Course], weather: Weather) -> Bool {
  courses.size > 0
    and feathers_in(courses[..courses.size - 1])
      < weather.feathers_to_fledge
      <= feathers_in(courses)
}

spec fn feathers_in(courses: [Course]) -> Int { courses.sum(course => course.word.size - 2) }

// How many bites have gone elsewhere since the chick's last one.
spec fn missed(bites: [Bite], beak: Beak) -> Int {
  claim 0 <= result <= bites.size

  last = bites.last() else return 0
  if last.beak == beak { 0 } else { missed(bites[..bites.size - 1], beak) + 1 }
}

// After these bites, no chick that has more to come is too hungry.
spec fn is_in_time(bites: [Bite], courses: [Course], weather: Weather) -> Bool {
  every beak: Beak {
    share(bites, beak).size >= strand(courses, beak).size or missed(bites, beak) < weather.patience
  }
}

fn is_winning(weather: Weather, supply: [Letter], moves: [Move]) -> Bool {
  // Day's claim rests on this function, so a yes has to mean four grown chicks.
  claim if result {
    any end: Game {
      end.weather == weather
        and end.all_letters() == supply
        and end.moves == moves
        and every beak: Beak { end.chick(beak).growth() >= weather.feathers_to_fledge }
    }
  }

  claim never panics

  var game = Game(weather, supply)
  for move in moves {
    game.play(move) catch _ { return false }
  }

  // This step spares the prover a long search.
  prove game.weather == weather and game.all_letters() == supply and game.moves == moves
  game.ending() == :fledged
}

// The same seed and weather always give the same day.
pub fn Day.new(seed: Int, weather: Weather) -> Day {
  claim result.weather == weather
  claim never panics
  claim terminates

  var rng = random.stream(seed, Int(weather))
  var words = menu.words
  rng.shuffle(edit words)
  courses = choose_courses(edit words, weather)
  spare_courses = choose_spares(edit words, weather)
  bites = interleave(courses, weather, edit rng)
  spare_bites = interleave(spare_courses, weather, edit rng)
  supply = bites.map(bite => bite.letter) + spare_bites.map(bite => bite.letter)
  plan = bites.flat_map(moves_for)
  proof strands_are_interleaved(bites, courses)
  proof strands_are_interleaved(spare_bites, spare_courses)
  proof strand_has_bites(spare_courses)
  prove spare_bites.size > 0
  prove plan == plan_for(bites)
  proof plan_wins(weather, courses, bites, supply, plan)

  // `never panics` proves that this check passes.
  if not is_winning(weather, supply, plan) { panic("the robin's plan doesn't fledge the brood") }
  Day {
    weather,
    courses,
    spare_courses,
    supply,
    plan,
    bites: proof_only(bites),
    spare_bites: proof_only(spare_bites),
  }
}

pub fn Day.start(self) -> Game {
  claim result.weather == @weather and result.all_letters() == @supply and result.moves.is_empty()

  Game(@weather, @supply)
}

// Plays the moves from the start, up to the first that's refused.
pub fn Day.after(self, moves: [Move]) -> Game {
  claim result.weather == @weather and result.all_letters() == @supply
  claim moves.starts_with(result.moves)
  claim if moves.get(result.moves.size) is some(next) { not result.allows(next) }

  var game = @start()
  for move in moves {
    game.play(move) catch _ { break }
  }

  game
}

fn next_word(edit words: List<Text>) -> Text {
  proved require words.size > 0
  claim old words == words + [result]

  words.pop() else panic("the menu is too short")
}

fn choose_courses(edit words: List<Text>, weather: Weather) -> List<Course> {
  proved require every word in words { is_edible(word) }
  proved require words.size >= 24
  claim every word in words { is_edible(word) }
  claim words.size >= old words.size - 24 and result.size <= 24
  claim never panics
  claim every beak: Beak { is_just_enough(courses_for(result, beak), weather) }

  var courses = List<Course>()
  for seat, beak in Beak.all {
    invariant words.size + courses.size == old words.size and courses.size <= 6 * seat

    spec before = courses
    var feathers = 0
    while feathers < weather.feathers_to_fledge {
      invariant words.size + courses.size == old words.size
        and courses.size <= before.size + min(feathers, 6)
      invariant feathers == feathers_in(courses_for(courses, beak))
      invariant feathers < weather.feathers_to_fledge
        or is_just_enough(courses_for(courses, beak), weather)
      invariant every other: Beak {
        other == beak or courses_for(courses, other) == courses_for(before, other)
      }

      word = next_word(edit words)
      feathers += feathers_from(word)
      courses.push(Course { beak, word })
    }
  }

  courses
}

fn choose_spares(edit words: List<Text>, weather: Weather) -> List<Course> {
  proved require every word in words { is_edible(word) }
  proved require words.size >= weather.spare_words
  claim result.size == weather.spare_words
  claim never panics

  List.filled_by(weather.spare_words, i => Course {
    beak: Beak.all[i % 4],
    word: next_word(edit words),
  })
}

fn moves_for(bite: Bite) -> List<Move> {
  if bite.ends_word { [:feed(bite.beak), :digest(bite.beak)] } else { [:feed(bite.beak)] }
}

// The bites that one chick still has to be given, and how many letters it has waited for the next.
data Queue { bites: Deque<Bite> = Deque(), wait: Int = 0 }

fn queue_for(beak: Beak, courses: [Course]) -> Queue {
  claim result.bites.items() == strand(courses, beak) and result.wait == 0

  var queue = Queue {}
  own = courses.filter(course => course.beak == beak)
  for done, course in own {
    // These two invariants spare the prover a long search.
    invariant queue.bites.items() == own[..done].flat_map(spelled)

    for i, byte in course.word.bytes {
      invariant queue.bites.items() == own[..done].flat_map(spelled) + spelled(course)[..i]

      queue.bites.push_back(Bite {
        beak,
        letter: Letter(byte),
        ends_word: i == course.word.size - 1,
      })
    }
  }

  queue
}

// Shuffles the chicks' letters together, and keeps each chick's own in order.
fn interleave(courses: [Course], weather: Weather, edit rng: Rng) -> List<Bite> {
  claim every beak: Beak { share(result, beak) == strand(courses, beak) }
  claim every count in 0..=result.size { is_in_time(result[..count], courses, weather) }
  claim never panics
  claim terminates

  var queues = [
    queue_for(:pip, courses),
    queue_for(:tuck, courses),
    queue_for(:moss, courses),
    queue_for(:dot, courses),
  ]
  var bites = List<Bite>()
  loop {
    decreases bites_left(queues)
    invariant every beak: Beak {
      share(bites, beak) + queues[Int(beak)].bites.items() == strand(courses, beak)
    }

    invariant every beak: Beak { queues[Int(beak)].wait == missed(bites, beak) }
    invariant every beak: Beak { has_turn_soon(queues, beak, weather) }

    // Half of a chick's patience and three more turns is less than all of it, in any weather.
    invariant every count in 0..=bites.size { is_in_time(bites[..count], courses, weather) }

    turn = next_turn(queues, weather, edit rng) else return bites
    bite = take_turn(edit queues, turn)
    prove bite == strand(courses, turn)[share(bites, turn).size] and bite.beak == turn
    bites.push(bite)
  }
}

spec fn bites_left(queues: [Queue; 4]) -> Int {
  queues[0].bites.size + queues[1].bites.size + queues[2].bites.size + queues[3].bites.size
}

fn take_turn(edit queues: [Queue; 4], turn: Beak) -> Bite {
  proved require not queues[Int(turn)].bites.is_empty()
  proved require every beak: Beak { queues[Int(beak)].wait < Int.max_value() }
  claim never panics
  claim bites_left(queues) < bites_left(old queues)
  claim every beak: Beak {
    (was, now) = ((old queues)[Int(beak)], queues[Int(beak)])
    if beak == turn {
      was.bites.items() == [result] + now.bites.items() and now.wait == 0
    } else {
      was.bites.items() == now.bites.items() and now.wait == was.wait + 1
    }
  }

  for beak in Beak.all {
    queues[Int(beak)].wait = if beak == turn { 0 } else { queues[Int(beak)].wait + 1 }
  }

  queues[Int(turn)].bites.pop_front() else panic("an empty queue had a turn")
}

// Once a chick has waited for half of its patience, only those that have waited as long can go
// before it, and each of them only once.
spec fn has_turn_soon(queues: [Queue; 4], beak: Beak, weather: Weather) -> Bool {
  queue = queues[Int(beak)]
  as_hungry = Beak.all.count(
    other => not queues[Int(other)].bites.is_empty() and queues[Int(other)].wait >= queue.wait
  )
  queue.bites.is_empty() or queue.wait + as_hungry <= weather.patience / 2 + 4
}

// Any chick that has bites to come may be next, unless one has waited for half of its patience.
// Then that one goes first.
fn next_turn(queues: [Queue; 4], weather: Weather, edit rng: Rng) -> Beak? {
  claim if result is some(beak) {
    not queues[Int(beak)].bites.is_empty() and every other: Beak {
      queues[Int(other)].bites.is_empty()
        or queues[Int(other)].wait < weather.patience / 2
        or queues[Int(other)].wait <= queues[Int(beak)].wait
    }
  } else {
    every beak: Beak { queues[Int(beak)].bites.is_empty() }
  }

  waiting = Beak.all.filter(beak => not queues[Int(beak)].bites.is_empty())
  hungriest = try waiting.max_by(beak => queues[Int(beak)].wait)
  if queues[Int(hungriest)].wait >= weather.patience / 2 { return hungriest }
  waiting[rng.below(waiting.size)]
}
