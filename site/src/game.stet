// The rules of one day at the nest. Every move goes through `Game.play`. proofs/game.stet has the
// spec functions that the claims name, and the lemmas.
import ./chick { Chick, Letter }
import ./lexicon { listed }
import ./weather { Weather }

part proofs/game

// The four chicks, from left to right.
pub table Beak | label: Str {
  pip          | "Pip"
  tuck         | "Tuck"
  moss         | "Moss"
  dot          | "Dot"
}

pub type Move = feed(Beak) | digest(Beak) | cough(Beak) | drop
pub type Ending = fledged | too_hungry(Beak) | nightfall

pub type Refusal =
  | day_is_over
  | no_letter
  | has_flown(Beak)
  | begins_no_word(Beak)
  | not_a_word(Beak)
  | holds_nothing(Beak)
  | no_coughs_left

// A letter that the robin has let go of. It has no eater if it was dropped, or has been coughed up.
pub data Serving { letter: Letter, eater: Beak? }

pub const letters_coming = 3

// A chick with this much strength, or less, is hungry.
pub const low_strength = 4

pub type Game {
  pub readonly weather: Weather,
  supply: List<Letter>,
  pub readonly served: List<Serving>,
  pub readonly moves: List<Move>,
  chicks: [Chick; 4],
  // A coughed letter falls later than it was served, so the grass has an order of its own.
  fallen: List<Letter>,
}
  // The letters are served in order, and none is left out or served twice.
  claim @served.size <= @supply.size
  claim every i, serving in @served { serving.letter == @supply[i] }
  // Each chick has exactly the letters that were served to it and that it hasn't coughed up.
  claim every beak: Beak { @chicks[Int(beak)].swallowed() == served_to(@served, beak) }
  // Exactly the rest have fallen.
  claim is_permutation(@fallen.map(letter => u8(letter)), served_to(@served, none))
  // No letter is lost or doubled: those served are just as many as those swallowed and dropped.
  claim @served.size == Beak.all.sum(beak => @chicks[Int(beak)].swallowed().size) + @fallen.size
  // The brood never coughs more often than its weather allows.
  claim @moves.count(move => move is :cough(_)) <= @weather.coughs

pub fn Game.new(weather: Weather, supply: [Letter]) -> Game {
  claim result.weather == weather and result.supply == supply
  claim result.served.is_empty() and result.moves.is_empty()
  claim every beak: Beak { result.chick(beak).is_new() }

  Game {
    weather,
    supply,
    served: [],
    moves: [],
    chicks: [Chick(), Chick(), Chick(), Chick()],
    fallen: [],
  }
}

pub fn Game.chick(self, beak: Beak) -> read Chick {
  claim result.swallowed() == served_to(@served, beak)

  @chicks[Int(beak)]
}

// The letters that haven't been served. After a win, they're the ones to spare.
pub fn Game.letters_left(self) -> Int {
  claim result + @served.size == @supply.size

  @supply.size - @served.size
}

// The letter that the robin is holding.
pub fn Game.letter(self) -> Letter? {
  claim (result is none) == (@letters_left() == 0 or @is_won())
  claim if result is some(letter) { letter == @supply[@served.size] }

  // No letter is both with the robin and in the grass.
  claim if result is not none { @in_grass() == @dropped() }

  if @is_won() { none } else { @supply.get(@served.size) }
}

// The letters after the one that the robin is holding, as far as the player may see.
pub fn Game.coming(self) -> List<Letter> {
  claim result.size == if @is_won() { 0 } else { min(3, max(@letters_left() - 1, 0)) }
  claim every i, letter in result { letter == @supply[@served.size + 1 + i] }

  if @letter() is none { return [] }
  @supply[@served.size + 1..].first_items(letters_coming).list()
}

pub fn Game.in_sight(self) -> List<Letter> {
  claim if @is_won() {
    result.is_empty()
  } else {
    result == @supply[@served.size..min(@served.size + 4, @supply.size)]
  }

  if @letter() is some(letter) { [letter] + @coming() } else { [] }
}

// The player's own drops and coughs, in the order that they fell.
pub fn Game.dropped(self) -> List<Letter> {
  claim is_permutation(result.map(letter => u8(letter)), served_to(@served, none))
  claim result.size + Beak.all.sum(beak => @chick(beak).swallowed().size) == @served.size

  @fallen
}

pub fn Game.coughs_left(self) -> Int {
  claim 0 <= result <= @weather.coughs
  claim result + @moves.count(move => move is :cough(_)) == @weather.coughs

  @weather.coughs - @moves.count(move => move is :cough(_))
}

// The letters that the robin lets fall on a win. It keeps those of a lost day, which a take-back
// can reopen.
pub fn Game.leftovers(self) -> List<Letter> {
  if @is_won() { @supply[@served.size..].list() } else { [] }
}

// The letters in the grass, in the order that they lie.
pub fn Game.in_grass(self) -> List<Letter> {
  // On a won day, every letter has been swallowed once or is here, after the player's own drops.
  claim if @ending() == :fledged {
    result.size + Beak.all.sum(beak => @chick(beak).swallowed().size) == @supply.size
      and result == @dropped() + @supply[@served.size..]
  } else {
    result == @dropped()
  }

  @dropped() + @leftovers()
}

pub fn Game.has_fledged(self, beak: Beak) -> Bool {
  claim result == (@chick(beak).growth() >= @weather.feathers_to_fledge)

  @chick(beak).feathers() >= @weather.feathers_to_fledge
}

pub fn Game.is_won(self) -> Bool {
  claim result == every beak: Beak { @chick(beak).growth() >= @weather.feathers_to_fledge }

  Beak.all.all(beak => @has_fledged(beak))
}

// Whether the chick has fledged, or would by digesting the word that it holds.
pub fn Game.is_grown(self, beak: Beak) -> Bool {
  @chick(beak).feathers() + @chick(beak).feathers_on_offer() >= @weather.feathers_to_fledge
}

// The fewest coughs after which the chick is grown, or none if no number would do.
pub fn Game.coughs_to_fledge(self, beak: Beak) -> Int? {
  claim never panics
  claim terminates
  claim if result is some(count) { could_fledge(@chick(beak), count, @weather) }
  claim every count in 0..(result else @chick(beak).letters.size + 1) {
    not could_fledge(@chick(beak), count, @weather)
  }

  chick = @chick(beak)
  for count in 0..=chick.letters.size {
    feathers = chick.feathers() + chick.after_coughs(count).feathers_on_offer()
    if feathers >= @weather.feathers_to_fledge { return count }
  }

  none
}

fn Game.can_finish_without_letters(self) -> Bool {
  claim never panics
  claim terminates
  claim result == could_all_fledge(self)

  counts = Beak.all.filter_map(beak => @coughs_to_fledge(beak))
  counts.size == Beak.all.size and counts.sum() <= @coughs_left()
}

// How many more letters the chick can miss. The day is lost when this reaches zero.
pub fn Game.strength(self, beak: Beak) -> Int {
  claim result + @chick(beak).hunger == @weather.patience

  @weather.patience - @chick(beak).hunger
}

// A hungry chick's card is red, and it stops a skip.
pub fn Game.is_hungry(self, beak: Beak) -> Bool {
  not @has_fledged(beak) and @strength(beak) <= low_strength
}

// The hungriest of the hungry chicks, whether or not enough letters are left for it to starve.
pub fn Game.hungriest(self) -> Beak? {
  Beak.all.filter(beak => @is_hungry(beak)).min_by(beak => @strength(beak))
}

// This is none while the day goes on. After the last letter, there's still time to cough and
// digest.
pub fn Game.ending(self) -> Ending? {
  claim never panics
  claim terminates
  claim (result == :fledged)
    == every beak: Beak { @chick(beak).feathers() >= @weather.feathers_to_fledge }
  claim if result is some(:too_hungry(beak)) { @chick(beak).hunger >= @weather.patience }
  claim if result == :nightfall { @letters_left() == 0 }

  // Night falls only on a brood that coughing and digesting couldn't save, and then it doesn't
  // linger.
  claim if result == :nightfall { not could_all_fledge(self) }
  claim if result is none and @letters_left() == 0 { could_all_fledge(self) }

  claim if result is none {
    every beak: Beak { @chick(beak).hunger < @weather.patience }
  }

  if @is_won() { return :fledged }
  if Beak.all.first_where(beak => @strength(beak) <= 0) is some(beak) { return :too_hungry(beak) }
  if @letters_left() == 0 and not @can_finish_without_letters() { return :nightfall }
  none
}

// Says why a move can't be made, or returns none if it can.
pub fn Game.refusal(self, move: Move) -> Refusal? {
  claim never panics
  claim terminates
  claim (result is none) == is_legal(self, move)
  claim if result is some(reason) { is_true_reason(self, move, reason) }

  if @ending() is not none { return :day_is_over }
  match move {
    :feed(beak) | :digest(beak) | :cough(beak) if @has_fledged(beak) => :has_flown(beak)
    :digest(beak) => if @chick(beak).has_word() { none } else { :not_a_word(beak) }
    :feed(beak) => {
      letter = @letter() else return :no_letter
      if @chick(beak).accepts(letter) { none } else { :begins_no_word(beak) }
    }
    :cough(beak) if @chick(beak).letters == "" => :holds_nothing(beak)
    :cough(_) => if @coughs_left() == 0 { :no_coughs_left } else { none }
    :drop => if @letter() is none { :no_letter } else { none }
  }
}

pub fn Game.allows(self, move: Move) -> Bool {
  claim never panics
  claim terminates

  @refusal(move) is none
}

pub fn Game.play(edit self, move: Move) {
  claim never panics
  claim terminates
  claim succeeds == old @allows(move)
  claim if fails { identical(self, old self) }
  claim @weather == old @weather and @supply == old @supply
  claim if succeeds {
    follows(old self, move, self) and @moves == old @moves + [move]
  }

  claim if succeeds { counts_what_fell(old self, move, self) }
  claim if succeeds { does_no_harm(old self, move, self) }

  if @refusal(move) is some(refusal) { fail refusal }
  match move {
    :feed(beak) => @serve(beak)
    :digest(beak) => @chicks[Int(beak)].digest()
    :cough(beak) => @cough(beak)
    :drop => @serve(none)
  }

  @moves.push(move)
  proof digesting_needs_no_more_coughs(old self, move, self)
  proof needed_cough_is_not_wasted(old self, move, self)
}

fn Game.serve(edit self, eater: Beak?) {
  proved require @letter() is some(letter)
    and (eater is not some(beak) or @chick(beak).accepts(letter))
  proved require every beak: Beak { @chick(beak).hunger < @weather.patience }
  claim never panics
  claim terminates
  claim is_serving(old self, eater, self)
  claim @fallen
    == if eater is none { old @fallen + [@supply[old @served.size]] } else { old @fallen }
  claim @weather == old @weather and @supply == old @supply and @moves == old @moves
  claim every beak: Beak {
    if beak != eater and old @has_fledged(beak) { @chick(beak) == old @chick(beak) }
  }

  letter = @supply[@served.size]
  for beak in Beak.all {
    edit chick = @chicks[Int(beak)]
    if beak == eater {
      chick.swallow(letter)
    } else if chick.feathers() < @weather.feathers_to_fledge {
      chick.go_without()
    }
  }

  @served.push(Serving { letter, eater })
  if eater is none { @fallen.push(letter) }

  // These two steps spare the prover a long search.
  spec fell: [u8] = if eater is none { [u8(letter)] } else { [] }
  prove served_to(@served, none) == served_to(old @served, none) + fell
  prove @fallen.map(other => u8(other)) == (old @fallen).map(other => u8(other)) + fell
}

fn Game.cough(edit self, beak: Beak) {
  proved require @chick(beak).letters != ""
  claim never panics
  claim terminates
  claim is_cough(old self, beak, self)
  claim (old self).chick(beak).last_letter() is some(letter) and @fallen == old @fallen + [letter]
  claim @weather == old @weather and @supply == old @supply and @moves == old @moves

  turn = @served.find_last_where(serving => serving.eater == beak)
    else panic("a chick holds a letter that wasn't served")
  proof last_serving_is_undone(@served, beak, turn)
  @chicks[Int(beak)].cough()
  @served[turn].eater = none
  @fallen.push(@served[turn].letter)
}
