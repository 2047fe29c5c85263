// The built-in word list, and the questions that the game asks of it.
import ./headwords

pub const shortest_word = 3
pub const longest_word = 8

pub const listed = Lexicon.of(headwords.all_forms())

// The words are in alphabetical order, so that each question is a binary search.
pub type Lexicon { pub readonly words: List<Text> }
  claim every i in 1..@words.size { @words[i - 1] <= @words[i] }
  claim every word in @words { is_playable(word) }

fn is_playable(word: Str) -> Bool { shortest_word <= word.size <= longest_word }

fn Lexicon.of(forms: [Text]) -> Lexicon {
  Lexicon { words: Set.of(forms).keys().filter(is_playable).sorted() }
}

pub fn Lexicon.has(self, letters: Str) -> Bool {
  claim result == @words.has(letters)

  @words.get(@words.partition_point(word => word < letters)) == letters
}

pub fn Lexicon.has_beginning(self, letters: Str) -> Bool {
  claim result == @words.any(word => word.starts_with(letters))

  first = @words.get(@words.partition_point(word => word < letters)) else return false
  first.starts_with(letters)
}

pub fn Lexicon.beginning_with(self, letters: Str) -> [Text] {
  claim every word in @words { result.has(word) == word.starts_with(letters) }

  rest = @words[@words.partition_point(word => word < letters)..]
  rest[..rest.partition_point(word => word.starts_with(letters))]
}
