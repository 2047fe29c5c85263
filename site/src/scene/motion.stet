// What's in motion. The game changes at once, and this catches up with it a frame at a time. It
// learns of a move only by comparing, so no move has to wait for an animation.
import ../chick { Letter }
import ../game { Beak, Game, Move, Serving, letters_coming }
import ./geometry { Point, blend, smooth }
import ./layout { Layout }

const feeding_seconds = 0.32
const falling_seconds = 0.85
const spilling_seconds = 0.8
const flight_seconds = 1.8
pub const digesting_seconds = 1.1

// A letter on its way down, to a beak or to its place in the grass. Its age is negative while it
// waits to fall.
pub data Toss { letter: Letter, source: Source, from: Point, target: Target, age: F64 = 0.0 }

// `turn` is how many of the day's letters came before this one. A letter from `skip` fell before
// the robin could hold it.
pub type Source = supply(turn: Int) | skip | cough(Beak)
pub type Target = beak(Beak) | grass(Int)

pub fn Toss.progress(self) -> F64 {
  max(@age, 0.0) / (if @target is :beak(_) { feeding_seconds } else { falling_seconds })
}

// A move can be taken back and another made between two frames, which leaves the count the same.
fn Toss.belongs_to(self, game: Game) -> Bool {
  match @target {
    :beak(beak) => @source is :supply(turn)
      and game.served.get(turn) == Serving { letter: @letter, eater: beak }
    :grass(index) => game.in_grass().get(index) == @letter
  }
}

pub fn Toss.position(self, layout: Layout) -> Point {
  match @target {
    :beak(beak) => @from.toward(layout.beak_tip(beak), smooth(@progress()))
    :grass(index) => {
      to = layout.litter(index)
      Point { x: blend(@from.x, to.x, @progress()), y: blend(@from.y, to.y, @progress().powi(2)) }
    }
  }
}

// The first four go from 0 to 1, and `since_gulp` and `since_digesting` count seconds.
pub data Pose {
  growth: F64 = 0.0,
  worry: F64 = 0.0,
  gape: F64 = 0.0,
  flight: F64 = 0.0,
  since_gulp: F64 = 60.0,
  since_digesting: F64 = 60.0,
  meal_count: Int = 0,
}

// Closes a share of the gap in each second, so that it looks the same at any frame rate.
fn eased(value: F64, goal: F64, rate: F64, seconds: F64) -> F64 {
  blend(goal, value, (-rate * seconds).exp())
}

fn Pose.advance(edit self, game: Game, beak: Beak, tosses: [Toss], seconds: F64) {
  is_being_fed = tosses.any(toss => toss.target == :beak(beak))
  is_coughing = tosses.any(toss => toss.source == :cough(beak) and toss.progress() < 0.5)
  chick = game.chick(beak)
  has_fledged = game.has_fledged(beak)
  growth = min(F64(chick.feathers()) / F64(game.weather.feathers_to_fledge), 1.0)
  hunger = if has_fledged { 0.0 } else { F64(chick.hunger) / F64(game.weather.patience) }
  @growth = eased(@growth, growth, 5.0, seconds)
  @worry = eased(@worry, smooth(1.6 * hunger - 0.6), 5.0, seconds)
  is_open = is_being_fed or is_coughing or game.allows(:feed(beak))
  @gape = eased(@gape, if is_open { 1.0 } else { 0.0 }, 16.0, seconds)
  @flight =
    (@flight + (if has_fledged { 1.0 } else { -3.0 }) * seconds / flight_seconds).clamp(0.0, 1.0)
  @since_gulp = if is_being_fed { 0.0 } else { @since_gulp + seconds }
  @since_digesting = (if chick.meals.size > @meal_count { 0.0 } else { @since_digesting }) + seconds
  @meal_count = chick.meals.size
}

pub data Motion {
  hour: F64 = 0.0,
  served_count: Int = 0,
  drop_count: Int = 0,
  is_won: Bool = false,
  // How many places the waiting letters still have to slide along.
  slide: F64 = 0.0,
  // These two are measured from the robin's usual place.
  robin_offset: Point = Point { x: 0.0, y: 0.0 },
  letter_offset: Point = Point { x: 0.0, y: 0.0 },
  tosses: List<Toss> = [],
  poses: [Pose; 4] = [Pose {}; 4],
}

// `held` is where the player has dragged the letter to, if they're dragging it.
pub fn Motion.advance(edit self, game: Game, layout: Layout, held: Point?, seconds: F64) {
  // A letter that's falling to a place in the grass is the one that belongs there.
  claim every toss in @tosses {
    if toss.target is :grass(i) { game.in_grass().get(i) == toss.letter }
  }

  @notice_coughs(game, layout)
  @notice_servings(game, layout)
  if game.is_won() and not @is_won { @spill_leftovers(game, layout) }
  @is_won = game.is_won()
  for edit toss in @tosses { toss.age += seconds }
  @tosses.retain(toss => toss.progress() < 1.0 and toss.belongs_to(game))
  for beak in Beak.all { @poses[Int(beak)].advance(game, beak, @tosses, seconds) }

  @hour =
    eased(@hour, F64(game.served.size) / F64(game.served.size + game.letters_left()), 3.0, seconds)
  @slide = eased(@slide, 0.0, 11.0, seconds)
  @move_robin(layout, held, seconds)
}

// The move that sent each of the player's drops to the grass.
fn falls(game: Game) -> List<Move> { game.moves.filter(move => move is :drop | :cough(_)) }

fn Motion.notice_coughs(edit self, game: Game, layout: Layout) {
  dropped = game.dropped()
  for place in @drop_count..dropped.size {
    if falls(game)[place] is :cough(beak) {
      @tosses.push(Toss {
        letter: dropped[place],
        source: :cough(beak),
        from: layout.beak_tip(beak),
        target: :grass(place),
      })
    }
  }

  @drop_count = dropped.size
}

fn Motion.notice_servings(edit self, game: Game, layout: Layout) {
  change = game.served.size - @served_count
  if change == 0 { return }
  @served_count = game.served.size
  if change == 1 and game.served.last() is some(serving) {
    // A cough may have come since the serving, and may even have brought this letter up again.
    target: Target = if game.moves.last_where(move => move is :feed(_) | :drop)
        is some(:feed(beak)) {
      :beak(beak)
    } else {
      :grass(
        falls(game).find_last_where(move => move == :drop)
          else panic("a letter was served by no move")
      )
    }

    from = layout.queue(0.0).moved(@letter_offset.x, @letter_offset.y)
    @tosses.push(Toss {
      letter: serving.letter,
      source: :supply(game.served.size - 1),
      from,
      target,
    })
  } else if change > 1 and could_be_skip(game, change) {
    @spill_skipped(game, layout, change)
  } else {
    // The game has gone back, or has jumped ahead, so the letters in the air no longer belong.
    @tosses.clear()
    return
  }

  @letter_offset = Point { x: 0.0, y: 0.0 }
  @slide = 1.0
}

// A skip shows only as several drops at once, after which the day goes on.
fn could_be_skip(game: Game, count: Int) -> Bool {
  game.ending() is none and game.moves.last_items(count).all(move => move == :drop)
}

fn Motion.spill_skipped(edit self, game: Game, layout: Layout, count: Int) {
  dropped = game.dropped()
  for i, letter in dropped.last_items(count) {
    place = dropped.size - count + i
    @tosses.push(Toss {
      letter,
      source: if i == 0 { :supply(game.served.size - count) } else { :skip },
      from: waiting_point(layout, i, place),
      target: :grass(place),
    })
  }
}

// Where a letter falls from, if `ahead` letters were before it. Those that weren't in sight fall
// from above the leaves, straight to their `place` in the grass.
fn waiting_point(layout: Layout, ahead: Int, place: Int) -> Point {
  if ahead <= letters_coming {
    layout.queue(F64(ahead))
  } else {
    Point { x: layout.litter(place).x, y: -40.0 }
  }
}

// They're let go one after another.
fn Motion.spill_leftovers(edit self, game: Game, layout: Layout) {
  (drop_count, leftovers) = (game.dropped().size, game.leftovers())
  for i, letter in leftovers {
    place = drop_count + i
    from = waiting_point(layout, i, place)
    age = -spilling_seconds * F64(i) / F64(leftovers.size)
    @tosses.push(Toss {
      letter,
      source: :supply(game.served.size + i),
      from,
      target: :grass(place),
      age,
    })
  }
}

// The robin follows a letter down to a beak, and otherwise stays with the one that it holds.
fn Motion.move_robin(edit self, layout: Layout, held: Point?, seconds: F64) {
  home = layout.queue(0.0)
  share = eased(0.0, 1.0, if held is none { 13.0 } else { 40.0 }, seconds)
  @letter_offset = @letter_offset.toward((held else home).moved(-home.x, -home.y), share)
  if @tosses.last() is some(toss) and toss.target is :beak(_) {
    above_beak = toss.position(layout).moved(-home.x, -home.y - 40.0 * toss.progress())
    @robin_offset = @robin_offset.toward(above_beak, eased(0.0, 1.0, 30.0, seconds))
  } else {
    @robin_offset = @robin_offset.toward(@letter_offset, share)
  }
}
