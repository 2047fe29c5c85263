// The words that the robin hunts for. The player may spell any listed word from their letters.
import ./lexicon { listed }

const menu_text: Str = embed "words/menu.txt"

pub const menu = Menu.of(menu_text)

// No day needs more words than this: six for each chick, and ten spares.
const enough_words = 34

pub type Menu { pub readonly words: List<Text> }
  claim @words.size >= enough_words
  claim every word in @words { is_edible(word) }

pub fn is_edible(word: Str) -> Bool {
  claim result == (listed.words.has(word) and every byte in word.bytes { 'a' <= byte <= 'z' })

  listed.has(word) and word.bytes.all(byte => 'a' <= byte <= 'z')
}

// This runs when the page is built, so a bad menu stops the build, and never reaches a player.
fn Menu.of(text: Str) -> Menu {
  words = text.words().list().map(word => copy word)
  if words.size < enough_words { panic("the menu is too short") }
  if not words.all(is_edible) { panic("the menu has a word that isn't listed") }
  Menu { words }
}
