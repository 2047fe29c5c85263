// What the player has done at each nest, and the stars that it has earned.
import json { Json }
import time { Date }
import ./day { Day }
import ./game { Beak, Game }
import ./notation { read_moves, write_moves }
import ./weather { Weather }

// Each date has a nest for each weather, which is the same for everyone.
pub data Nest { date: Date, weather: Weather }
pub Nest is Json

pub fn Nest.day(self) -> Day {
  claim result.weather == @weather

  Day(@date.day_number(), @weather)
}

fn Nest.key(self) -> Text { "{@date} {@weather.name}" }

fn is_key(text: Str) -> Bool {
  (date, some(weather)) = text.cut(' ') else return false
  Date.parse(date) is not none and Weather.from_name(weather) is not none
}

pub const thrifty_drops = 8

pub type Star = fledged | thrifty | unaided
pub type StarCount = Int where 0 <= it <= 3

pub fn stars(game: Game, take_backs: Int) -> List<Star> {
  claim result.size <= 3
  claim result.size == Star.all.count(star => result.has(star))
  claim result.has(:fledged) == every beak: Beak { game.has_fledged(beak) }
  claim result.has(:thrifty) == (result.has(:fledged) and game.dropped().size <= 8)
  claim result.has(:unaided) == (result.has(:fledged) and take_backs == 0)

  if game.ending() != :fledged { return [] }
  var earned: List<Star> = [:fledged]
  if game.dropped().size <= thrifty_drops { earned.push(:thrifty) }
  if take_backs == 0 { earned.push(:unaided) }
  earned
}

// Only the moves are saved, and the game is played again from them. So whatever is in storage, the
// game on the screen has kept the rules.
pub data Attempt { moves: Text = "", take_backs: Size = 0, best_stars: StarCount = 0 }
Attempt is Json

pub fn Attempt.game(self, day: Day) -> Game {
  spec saved = read_moves(@moves)
  claim saved.starts_with(result.moves)
  claim if saved.get(result.moves.size) is some(next) { not result.allows(next) }

  day.after(read_moves(@moves))
}

pub type Journal {
  attempts: Map<Text, Attempt> = Map(),
  // Whether some of the saved text couldn't be read. Recording a game replaces that text.
  pub readonly is_damaged: Bool = false,
}

pub Journal is Json { skip is_damaged }

pub fn Journal.new() -> Journal { Journal {} }

// Keeps every entry that can be read, whatever has happened to the rest of the text.
pub fn Journal.read(text: Str) -> Journal {
  whole = json.try_decode<Journal>(text)

  // If the name "attempts" is damaged, the text decodes, but to an empty journal.
  if whole is some(journal) and not journal.attempts.is_empty() { return journal }
  attempts = readable_entries(text)
  is_empty = attempts.is_empty() and (whole is not none or text.is_blank())
  Journal { attempts, is_damaged: not is_empty }
}

// A damaged text may not be JSON at all, so this looks for an entry between each key and the next.
fn readable_entries(text: Str) -> Map<Text, Attempt> {
  var stretches = List<(Text, Text)>()
  for piece in text.split('"') {
    if is_key(piece) {
      stretches.push((piece, ""))
    } else if not stretches.is_empty() {
      stretches[stretches.size - 1].1.add("{piece}\"")
    }
  }

  var attempts = Map<Text, Attempt>()
  for (key, stretch) in stretches {
    if attempt_after_key(stretch) is some(attempt) { attempts[key] = attempt }
  }

  attempts
}

// Reads the attempt in a text such as `:{"moves":"31"},…`.
fn attempt_after_key(text: Str) -> Attempt? {
  value = (try text.trim().strip_prefix(":")).trim()
  var depth = 0
  for at, byte in value.bytes {
    if byte == '{' { depth += 1 }
    if byte == '}' { depth -= 1 }
    if depth <= 0 { return json.try_decode<Attempt>(value.first_bytes(at + 1)) }
  }

  none
}

// An older journal stands in for one that has no entries.
pub fn Journal.or_older(self, older: Journal) -> Journal {
  claim result.attempts == if @attempts.is_empty() { older.attempts } else { @attempts }

  if not @attempts.is_empty() { return self }
  Journal { ..older, is_damaged: @is_damaged or older.is_damaged }
}

pub fn Journal.attempt(self, nest: Nest) -> Attempt { @attempts.get(nest.key()) else Attempt {} }

// `seen` is the attempt that was on the screen when the player acted. If another tab has changed it
// since, this returns false.
pub fn Journal.record(edit self, nest: Nest, seen: Attempt, game: Game, take_backs: Size) -> Bool {
  // A game that the player hasn't seen is never replaced.
  claim result == ((old self).attempt(nest) == seen)
  claim if result { not @is_damaged } else { identical(self, old self) }

  // Playing again never costs a star that was earned, at this nest or any other.
  claim every key, attempt in old @attempts {
    @attempts.get(key) is some(now) and now.best_stars >= attempt.best_stars
  }

  // This nest now has the game, and the better of its two scores. No other nest changes.
  claim if result {
    @attempt(nest).moves == write_moves(game.moves)
      and @attempt(nest).take_backs == take_backs
      and @attempt(nest).best_stars == max(seen.best_stars, stars(game, take_backs).size)
  }

  claim every key: Text {
    key == nest.key() or @attempts.get(key) == (old @attempts).get(key)
  }

  if @attempt(nest) != seen { return false }
  best_stars = max(seen.best_stars, stars(game, take_backs).size)
  @attempts[nest.key()] = Attempt { moves: write_moves(game.moves), take_backs, best_stars }
  @is_damaged = false
  true
}

fn Journal.has_won_on(self, date: Date) -> Bool {
  Weather.all.any(weather => @attempt(Nest { date, weather }).best_stars > 0)
}

// The dates in a row that have a fledged brood. Today doesn't break the streak until it's over.
pub fn Journal.streak(self, today: Date) -> Int {
  var days = 0
  var date = if @has_won_on(today) { some(today) } else { today.plus_days(-1) }
  while date is some(won) and @has_won_on(won) {
    days += 1
    date = won.plus_days(-1)
  }

  days
}
