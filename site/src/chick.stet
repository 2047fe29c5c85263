// One chick: the word that it's swallowing, the words that it has digested, and its hunger.
import ./lexicon { listed }

pub type Letter = Ascii where 'a' <= it <= 'z'

pub type Chick {
  pub readonly letters: Text,
  pub readonly meals: List<Text>,
  // This counts the letters that have gone elsewhere since the chick was last fed, until it flies.
  pub readonly hunger: Size,
}
  // A chick never holds letters that no listed word begins with, and only digests listed words.
  claim @letters == "" or listed.words.any(word => word.starts_with(@letters))
  claim every meal in @meals { listed.words.has(meal) }
  claim every byte in @letters.bytes { 'a' <= byte <= 'z' }

pub spec fn Chick.is_new(self) -> Bool { @letters == "" and @meals.is_empty() and @hunger == 0 }

pub fn Chick.new() -> Chick {
  claim result.is_new()

  Chick { letters: "", meals: [], hunger: 0 }
}

// A word grows a feather for each letter after its second, so a long word is a better meal than two
// short ones.
pub fn feathers_from(word: Str) -> Int { word.size - 2 }

// The feathers that the chick's meals are worth, as README.md counts them.
pub spec fn Chick.growth(self) -> Int { @meals.sum(meal => meal.size - 2) }

pub fn Chick.feathers(self) -> Int {
  claim result == @growth()
  claim never panics

  @meals.sum(meal => feathers_from(meal))
}

// Every letter that the chick has swallowed and kept down, in order.
pub spec fn Chick.swallowed(self) -> [u8] { @meals.flat_map(meal => meal.bytes) + @letters.bytes }

pub fn Chick.letters_with(self, letter: Letter) -> Text {
  claim result.bytes == @letters.bytes + [letter]

  var letters = @letters
  letters.push(letter)
  letters
}

// The letter that a cough would bring up.
pub fn Chick.last_letter(self) -> Letter? {
  claim (result is none) == (@letters == "")
  claim if result is some(letter) { @letters.bytes.last() == u8(letter) }

  Letter(try @letters.bytes.last())
}

pub fn Chick.accepts(self, letter: Letter) -> Bool {
  claim result == listed.words.any(word => word.starts_with(@letters_with(letter)))

  listed.has_beginning(@letters_with(letter))
}

pub fn Chick.has_word(self) -> Bool {
  claim result == listed.words.has(@letters)

  listed.has(@letters)
}

// The feathers that the chick would grow if it digested now.
pub fn Chick.feathers_on_offer(self) -> Int {
  claim result == if listed.words.has(@letters) { @letters.size - 2 } else { 0 }

  if @has_word() { feathers_from(@letters) } else { 0 }
}

pub fn Chick.swallow(edit self, letter: Letter) {
  proved require @accepts(letter)
  claim @letters.bytes == old @letters.bytes + [letter]
  claim @meals == old @meals and @hunger == 0

  @letters = @letters_with(letter)
  @hunger = 0
}

pub fn Chick.go_without(edit self) {
  claim identical(self, Chick { ..old self, hunger: old @hunger + 1 })

  @hunger += 1
}

pub fn Chick.digest(edit self) {
  proved require @has_word()
  claim @meals == old @meals + [old @letters] and @letters == "" and @hunger == old @hunger
  claim @feathers() == old @feathers() + old @letters.size - 2
  claim @feathers() > old @feathers()
  claim @swallowed() == old @swallowed()

  @meals.push(replace(edit @letters, ""))
}

pub fn Chick.cough(edit self) {
  proved require @letters != ""
  claim old @last_letter() is some(letter) and old @letters.bytes == @letters.bytes + [letter]
  claim @meals == old @meals and @hunger == old @hunger

  @letters.truncate(@letters.size - 1)
}

// The chick as it would be after this many coughs.
pub fn Chick.after_coughs(self, count: Int) -> Chick {
  proved require 0 <= count <= @letters.size
  claim result.letters == @letters[..@letters.size - count]
  claim result.meals == @meals and result.hunger == @hunger

  Chick { ..self, letters: @letters[..@letters.size - count] }
}

// Whether, after this many coughs, the chick would hold a word or could take one of these letters.
pub spec fn Chick.could_go_on(self, coughs: Int, offered: [Letter]) -> Bool {
  if not (0 <= coughs <= @letters.size) { return false }
  rest = @letters[..@letters.size - coughs]
  listed.words.has(rest) or any letter in offered {
    listed.words.any(word => word.bytes.starts_with(rest.bytes + [letter]))
  }
}

// The fewest coughs after which the chick would hold a word, or could take one of these letters.
pub fn Chick.coughs_to_go_on(self, offered: [Letter]) -> Int {
  require not offered.is_empty()
  claim @could_go_on(result, offered)
  claim every fewer in 0..result { not @could_go_on(fewer, offered) }

  for count in 0..=@letters.size {
    chick = @after_coughs(count)
    if chick.has_word() or offered.any(letter => chick.accepts(letter)) { return count }
  }

  panic("an empty chick takes any letter, since each begins a listed word")
}
