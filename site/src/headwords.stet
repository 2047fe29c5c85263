// Spells out the built-in word list from the headwords in words/. This runs when the page is built.
import ./inflect { with_ending, with_ing, with_s }

const nouns: Str = embed "words/nouns.txt"
const verbs: Str = embed "words/verbs.txt"
const adjectives: Str = embed "words/adjectives.txt"

// The past forms of these verbs are in others.txt, with every other word that takes no endings.
const irregular_verbs: Str = embed "words/irregular-verbs.txt"
const others: Str = embed "words/others.txt"

// A word may be here more than once, and may be too long for the game.
pub fn all_forms() -> List<Text> {
  var forms = List<Text>()
  for word in nouns.words() { forms.extend([word, with_s(word)]) }
  for word in verbs.words() {
    forms.extend([word, with_s(word), with_ending(word, "ed"), with_ing(word)])
  }

  for word in irregular_verbs.words() { forms.extend([word, with_s(word), with_ing(word)]) }
  for word in adjectives.words() {
    forms.extend([word, with_ending(word, "er"), with_ending(word, "est")])
  }

  for word in others.words() { forms.push(word) }
  forms
}
