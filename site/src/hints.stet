// What a chick's letters could become.
import ./chick { feathers_from }
import ./lexicon { listed, longest_word, shortest_word }

// Children play this, so these are never suggested. They can still be played and looked up.
const coarse_words: [Str] = [
  "cock", "cocked", "cocking", "cocks", "damn", "damned", "damning", "damns", "pee", "poop",
  "prick", "pricked", "pricking", "pricks", "sex", "sexes", "sissy", "slag", "spunk", "wench",
]

pub fn extensions(letters: Str) -> List<Text> {
  listed.beginning_with(letters).filter(word => word != letters)
}

// The shortest word for each letter that could come next. Those whose letter is in sight come
// first, and then the nearest meals.
pub fn ideas(letters: Str, in_sight: [u8]) -> List<Text> {
  claim every idea in result { not coarse_words.has(idea) }

  var by_next_letter = Map<u8, Text>()
  for word in extensions(letters).sorted_by(word => word.size) {
    invariant every _, idea in by_next_letter { not coarse_words.has(idea) }

    if coarse_words.has(word) { continue }
    if not by_next_letter.has(word[letters.size]) { by_next_letter[word[letters.size]] = word }
  }

  by_next_letter.values().sorted_by(word => in_sight.find(word[letters.size]) else in_sight.size)
}

// The words that make the same size of meal.
pub data Shelf { key feathers: Int, words: List<Text> }

pub fn shelves(letters: Str) -> List<Shelf> {
  var found = List<Shelf>()
  for size in shortest_word..=longest_word {
    words = listed.beginning_with(letters).filter(word => word.size == size)
    if words.first() is some(word) { found.push(Shelf { feathers: feathers_from(word), words }) }
  }

  found
}

expect ideas("wre", "") == ["wren", "wreak", "wreck", "wrest"]
expect ideas("wre", "xsca") == ["wrest", "wreck", "wreak", "wren"]
expect ideas("wren", "") == ["wrens", "wrench"]
expect ideas("wrens", "") == []

expect shelves("wren").map(shelf => (shelf.feathers, shelf.words.join(" ")))
  == [(2, "wren"), (3, "wrens"), (4, "wrench"), (6, "wrenched wrenches")]
