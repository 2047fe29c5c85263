// Makes a day's supply of letters, by interleaving words that would fledge all four chicks in time.
import random { Rng }
import ./chick { Letter, feathers_from }
import ./game { Beak, Game, Move }
import ./weather { Weather }

const menu_text: Str = embed "words/menu.txt"

// The words that the robin hunts for. The player may spell any listed word from their letters.
const menu: List<Text> = menu_text.words().list().map(word => copy word)

// A word, and the chick that the robin meant it for.
pub data Course { beak: Beak, word: Text }

pub type Day {
  pub readonly weather: Weather,
  pub readonly courses: List<Course>,
  // The letters of these words come after the courses', to make up for letters that get dropped.
  pub readonly spare_courses: List<Course>,
  supply: List<Letter>,
  // The moves that feed each chick its own courses.
  pub readonly plan: List<Move>,
}
  // Every day can be won.
  claim is_winning(@weather, @supply, @plan)

fn is_winning(weather: Weather, supply: [Letter], moves: [Move]) -> Bool {
  var game = Game(weather, supply)
  for move in moves {
    game.play(move) catch _ { return false }
  }

  game.ending() == :fledged
}

// The same seed and weather always give the same day.
pub fn Day.new(seed: Int, weather: Weather) -> Day {
  var rng = random.stream(seed, Int(weather))
  var words = menu
  rng.shuffle(edit words)
  courses = choose_courses(edit words, weather)
  spare_courses = choose_spares(edit words, weather)
  bites = interleave(courses, weather, edit rng)
  supply = (bites + interleave(spare_courses, weather, edit rng)).map(bite => bite.letter)
  plan = bites.flat_map(moves_for)
  if not is_winning(weather, supply, plan) { panic("the robin's plan doesn't fledge the brood") }
  Day { weather, courses, spare_courses, supply, plan }
}

pub fn Day.start(self) -> Game { Game(@weather, @supply) }

// Plays the moves from the start, up to the first that's refused.
pub fn Day.after(self, moves: [Move]) -> Game {
  var game = @start()
  for move in moves {
    game.play(move) catch _ { break }
  }

  game
}

fn next_word(edit words: List<Text>) -> Text { words.pop() else panic("the menu is too short") }

fn choose_courses(edit words: List<Text>, weather: Weather) -> List<Course> {
  var courses = List<Course>()
  for beak in Beak.all {
    var feathers = 0
    while feathers < weather.feathers_to_fledge {
      word = next_word(edit words)
      feathers += feathers_from(word)
      courses.push(Course { beak, word })
    }
  }

  courses
}

fn choose_spares(edit words: List<Text>, weather: Weather) -> List<Course> {
  List.filled_by(weather.spare_words, i => Course {
    beak: Beak.all[i % 4],
    word: next_word(edit words),
  })
}

data Bite { beak: Beak, letter: Letter, ends_word: Bool }

fn moves_for(bite: Bite) -> List<Move> {
  if bite.ends_word { [:feed(bite.beak), :digest(bite.beak)] } else { [:feed(bite.beak)] }
}

// The bites that one chick still has to be given, and how many letters it has waited for the next.
data Queue { bites: Deque<Bite> = Deque(), wait: Int = 0 }

fn queue_for(beak: Beak, courses: [Course]) -> Queue {
  var queue = Queue {}
  for course in courses.filter(course => course.beak == beak) {
    for i, byte in course.word.bytes {
      queue.bites.push_back(Bite {
        beak,
        letter: Letter(byte),
        ends_word: i == course.word.size - 1,
      })
    }
  }

  queue
}

// Shuffles the chicks' letters together, and keeps each chick's own in order.
fn interleave(courses: [Course], weather: Weather, edit rng: Rng) -> List<Bite> {
  var queues = Beak.all.map(beak => queue_for(beak, courses))
  var bites = List<Bite>()
  loop {
    queues.retain(queue => not queue.bites.is_empty())
    turn = next_turn(queues, weather, edit rng) else return bites
    for i in 0..queues.size {
      queues[i].wait = if i == turn { 0 } else { queues[i].wait + 1 }
    }

    bites.push(queues[turn].bites.pop_front() else panic("an empty queue was kept"))
  }
}

// Any chick may be next, unless one has waited for half of its patience. Then that one goes first.
fn next_turn(queues: [Queue], weather: Weather, edit rng: Rng) -> Int? {
  hungriest = try queues.find_max_by(queue => queue.wait)
  if queues[hungriest].wait >= weather.patience / 2 { hungriest } else { rng.below(queues.size) }
}
