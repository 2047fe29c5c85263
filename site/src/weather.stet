// The weather sets how hard a day is.
//
// - `feathers_to_fledge` is how many feathers each chick has to grow.
// - `patience` is how many letters in a row a chick can miss before it's too weak to go on.
// - `coughs` is how many letters the whole brood may cough up.
// - `spare_words` is how many words the robin brings beyond those that fledge the brood.
pub table Weather | label: Str | feathers_to_fledge: Int | patience: Int | coughs: Int
    | spare_words: Int {
  sunny  | "Sunny"  | 4 | 20 | 6 | 10
  breezy | "Breezy" | 5 | 16 | 4 | 9
  stormy | "Stormy" | 6 | 12 | 3 | 8
}

// These are the numbers that README.md promises.
claim Weather.sunny.feathers_to_fledge == 4 and Weather.sunny.patience == 20
claim Weather.breezy.feathers_to_fledge == 5 and Weather.breezy.patience == 16
claim Weather.stormy.feathers_to_fledge == 6 and Weather.stormy.patience == 12
claim Weather.sunny.coughs == 6 and Weather.breezy.coughs == 4 and Weather.stormy.coughs == 3
claim every weather: Weather { 8 <= weather.spare_words <= 10 }

pub fn Weather.harder(self) -> Weather? { Weather.all.get(Int(self) + 1) }
