test "the list has headwords and their regular forms" {
  for word in ["ant", "worms", "berries", "hopped", "singing", "sang", "hungrier", "geese"] {
    expect listed.has(word)
  }
}

test "the list has everyday words, and a word that's of two kinds has the endings of both" {
  everyday = "longer fastest closer nearest minded hedging staked birthday princess tomorrow"
  expect everyday.words().list().filter(word => not listed.has(word)) == []
}

test "the list has rarer words and British spellings, with their endings" {
  rarer = """
    attest attests attested astern retest retests retested earner earners relearn relearns relearnt
    reseal reseals resealed enrol enrols enrolled emoji emojis bot bots orc orcs colour colours
    coloured honour honours honoured odour odours armour armours armoured centre centres centred
    centring metre metres litre litres
    """
  expect rarer.words().list().filter(word => not listed.has(word)) == []
  expect not listed.has("enroled") and not listed.has("enroling")
}

test "the list leaves out misspellings, and words that are too short or too long" {
  for word in ["", "at", "wor", "berrys", "hopeing", "sitted", "gooses", "hungriest"] {
    expect not listed.has(word)
  }
}

test "a beginning may be empty, part of a word or a whole one" {
  for letters in ["", "a", "wor", "worm", "zyg"] {
    expect listed.has_beginning(letters) == (letters != "zyg")
  }

  expect not listed.has_beginning("wormz") and not listed.has_beginning("zz")
}

test "there are plenty of words, and they have only the letters a to z" {
  expect listed.words.size > 15_000
  expect listed.words.all(word => word.bytes.all(letter => letter is 'a'..='z'))
}

// The advice on coughing counts on this.
test "every letter begins a listed word" {
  for letter in "abcdefghijklmnopqrstuvwxyz".chars { expect listed.has_beginning("{letter}") }
}
