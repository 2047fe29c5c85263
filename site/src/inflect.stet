// The regular endings of English words. The word list is kept as headwords, and these spell out the
// rest.

fn is_vowel(letter: u8) -> Bool { letter is 'a' | 'e' | 'i' | 'o' | 'u' }

// The word without its "y", if that follows a consonant, as in "cry" but not "play".
fn stem_before_y(word: Str) -> Str? {
  stem = try word.strip_suffix("y")
  if is_vowel(try stem.bytes.last()) { none } else { stem }
}

// A word with one vowel, and one consonant after it, doubles that consonant, as in "hopping".
fn doubled(word: Str) -> Text {
  [.., vowel, last] = word.bytes else return word
  is_short = word.bytes.count(is_vowel) == 1 and is_vowel(vowel)
  if is_short and last is not 'w' | 'x' | 'y' { "{word}{Char(last)}" } else { word }
}

pub fn with_s(word: Str) -> Text {
  if stem_before_y(word) is some(stem) { return "{stem}ies" }
  hisses = ["s", "x", "z", "ch", "sh"].any(ending => word.ends_with(ending))
  if hisses { "{word}es" } else { "{word}s" }
}

// Adds an ending that begins with "e", which is one of "ed", "er" and "est".
pub fn with_ending(word: Str, ending: Str) -> Text {
  if stem_before_y(word) is some(stem) { return "{stem}i{ending}" }
  if word.strip_suffix("e") is some(stem) { return "{stem}{ending}" }
  "{doubled(word)}{ending}"
}

pub fn with_ing(word: Str) -> Text {
  if word.strip_suffix("ie") is some(stem) { return "{stem}ying" }
  if ["ee", "oe", "ye"].any(ending => word.ends_with(ending)) { return "{word}ing" }
  if word.strip_suffix("e") is some(stem) { return "{stem}ing" }
  "{doubled(word)}ing"
}

expect ["worm", "finch", "berry", "jay"].map(with_s) == ["worms", "finches", "berries", "jays"]

expect ["peck", "hop", "dive", "cry", "caw", "soar", "open"].map(word => with_ending(word, "ed"))
  == ["pecked", "hopped", "dived", "cried", "cawed", "soared", "opened"]

expect ["sing", "flap", "dive", "flee", "tie", "fly"].map(with_ing)
  == ["singing", "flapping", "diving", "fleeing", "tying", "flying"]
