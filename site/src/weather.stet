// The weather sets how hard a day is.
//
// - `feathers_to_fledge` is how many feathers each chick has to grow.
// - `patience` is how many letters in a row a chick can miss before it's too weak to go on.
// - `spare_words` is how many words the robin brings beyond those that fledge the brood.
pub table Weather | label: Str | feathers_to_fledge: Int | patience: Int | spare_words: Int {
  sunny           | "Sunny"    | 4                       | 20            | 10
  breezy          | "Breezy"   | 5                       | 16            | 9
  stormy          | "Stormy"   | 6                       | 12            | 8
}

// These are the numbers that README.md promises.
claim Weather.sunny.feathers_to_fledge == 4 and Weather.sunny.patience == 20
claim Weather.breezy.feathers_to_fledge == 5 and Weather.breezy.patience == 16
claim Weather.stormy.feathers_to_fledge == 6 and Weather.stormy.patience == 12
claim every weather: Weather { 8 <= weather.spare_words <= 10 }

pub fn Weather.harder(self) -> Weather? { Weather.all.get(Int(self) + 1) }
