// These are written out apart from the list that the cards use.
const never_suggested = "cock cocks damn damned damning damns pee poop prick pricks sex sexes "
  + "sissy slag spunk wench cocked cocking pricked pricking"

test "no letters lead to a coarse idea, and every other way to go on still has an idea" {
  coarse = never_suggested.words().list()
  for word in coarse {
    for size in 0..=word.size {
      letters = word[..size]
      suggested = ideas(letters, word[size..].bytes)
      expect suggested.filter(idea => coarse.has(idea)) == []
      for other in extensions(letters).filter(longer => not coarse.has(longer)) {
        expect suggested.any(idea => idea[size] == other[size] and idea.size <= other.size)
      }
    }
  }
}

test "the coarse words are still listed, and on the word list's shelves" {
  for word in never_suggested.words() {
    expect listed.has(word) and shelves(word)[0].words.has(word)
  }
}
