// A skip drops a run of letters that no chick can take. It's no move of its own, but only drops, so
// it's scored, saved and taken back as they are.
import ./chick { Letter }
import ./game { Beak, Game, Refusal }

// Why a skip goes no further, or can't begin.
pub type Stop = no_drop(Refusal) | wanted(Beak) | hungry(Beak) | last_letter

// This is none if a skip would drop the robin's letter.
pub fn reason_to_stop(game: Game) -> Stop? {
  if game.refusal(:drop) is some(refusal) { return :no_drop(refusal) }
  if Beak.all.first_where(beak => game.allows(:feed(beak))) is some(beak) { return :wanted(beak) }
  if game.most_in_danger() is some(beak) { return :hungry(beak) }
  if game.letters_left() == 1 { :last_letter } else { none }
}

// Returns how many letters fell.
pub fn skip(edit game: Game) -> Int {
  if reason_to_stop(game) is some(stop) { fail stop }
  var count = 0
  while reason_to_stop(game) is none {
    game.play(:drop) catch _ { panic("a skip went on where a drop is refused") }
    count += 1
  }

  count
}

// What the player may know of a skip before making it.
pub type Preview = refused | stops_at(Letter) | out_of_sight

pub fn preview(game: Game) -> Preview {
  var after = copy game
  fallen = skip(edit after) catch _ { return :refused }
  if game.in_sight().get(fallen) is some(letter) { :stops_at(letter) } else { :out_of_sight }
}
