// What's in motion. The game changes at once, and this catches up with it a frame at a time. It
// learns of a move only by comparing, so no move has to wait for an animation.
import ../game { Beak, Game }
import ./geometry { Point, blend, smooth }
import ./layout { Layout }
import ./toss { Route, Toss, routes_of_leftovers, routes_of_moves }

const flight_seconds = 1.8
pub const digesting_seconds = 1.1

// The first four go from 0 to 1, and `since_gulp` and `since_digesting` count seconds.
pub data Pose {
  growth: F64 = 0.0,
  worry: F64 = 0.0,
  gape: F64 = 0.0,
  flight: F64 = 0.0,
  since_gulp: F64 = 60.0,
  since_digesting: F64 = 60.0,
  meal_count: Int = 0,
}

// Closes a share of the gap in each second, so that it looks the same at any frame rate.
fn eased(value: F64, goal: F64, rate: F64, seconds: F64) -> F64 {
  blend(goal, value, (-rate * seconds).exp())
}

fn Pose.advance(edit self, game: Game, beak: Beak, tosses: [Toss], seconds: F64) {
  is_being_fed = tosses.any(toss => toss.route.target == :beak(beak))
  is_coughing = tosses.any(toss => toss.route.source == :cough(beak) and toss.progress() < 0.5)
  chick = game.chick(beak)
  has_fledged = game.has_fledged(beak)
  growth = min(F64(chick.feathers()) / F64(game.weather.feathers_to_fledge), 1.0)
  hunger = if has_fledged { 0.0 } else { F64(chick.hunger) / F64(game.weather.patience) }
  @growth = eased(@growth, growth, 5.0, seconds)
  @worry = eased(@worry, smooth(1.6 * hunger - 0.6), 5.0, seconds)
  is_open = is_being_fed or is_coughing or game.allows(:feed(beak))
  @gape = eased(@gape, if is_open { 1.0 } else { 0.0 }, 16.0, seconds)
  @flight =
    (@flight + (if has_fledged { 1.0 } else { -3.0 }) * seconds / flight_seconds).clamp(0.0, 1.0)
  @since_gulp = if is_being_fed { 0.0 } else { @since_gulp + seconds }
  @since_digesting = (if chick.meals.size > @meal_count { 0.0 } else { @since_digesting }) + seconds
  @meal_count = chick.meals.size
}

pub data Motion {
  hour: F64 = 0.0,
  // The game as the last frame had it. Before the first frame, an empty one stands in.
  shown: Game = Game(:sunny, []),
  // How many places the waiting letters still have to slide along.
  slide: F64 = 0.0,
  // These two are measured from the robin's usual place.
  robin_offset: Point = Point { x: 0.0, y: 0.0 },
  letter_offset: Point = Point { x: 0.0, y: 0.0 },
  tosses: List<Toss> = [],
  poses: [Pose; 4] = [Pose {}; 4],
}

// `held` is where the player has dragged the letter to, if they're dragging it.
pub fn Motion.advance(edit self, game: Game, layout: Layout, held: Point?, seconds: F64) {
  // A letter that's falling to a place in the grass is the one that belongs there.
  claim every toss in @tosses {
    if toss.route.target is :grass(i) { game.in_grass().get(i) == toss.letter }
  }

  if game.moves != @shown.moves { @catch_up(game, layout) }
  for edit toss in @tosses { toss.age += seconds }
  @tosses.retain(toss => toss.progress() < 1.0 and toss.belongs_to(game))
  for beak in Beak.all { @poses[Int(beak)].advance(game, beak, @tosses, seconds) }

  @hour =
    eased(@hour, F64(game.served.size) / F64(game.served.size + game.letters_left()), 3.0, seconds)
  @slide = eased(@slide, 0.0, 11.0, seconds)
  @move_robin(layout, held, seconds)
}

fn Motion.catch_up(edit self, game: Game, layout: Layout) {
  if is_jump(@shown, game) {
    @tosses.clear()
  } else {
    @toss_along(routes_of_moves(@shown, game), game, layout)
    if game.served.size > @shown.served.size {
      @letter_offset = Point { x: 0.0, y: 0.0 }
      @slide = 1.0
    }
  }

  if not @shown.is_won() { @toss_along(routes_of_leftovers(game), game, layout) }
  @shown = game
}

// Whether the game has gone back or jumped ahead, so that the letters in the air no longer belong.
// Only a skip serves several letters at once, and they're all drops, after which the day goes on.
fn is_jump(before: Game, game: Game) -> Bool {
  count = game.served.size - before.served.size
  if count <= 1 { return count < 0 }
  game.ending() is not none or game.moves.last_items(count).any(move => move != :drop)
}

fn Motion.toss_along(edit self, routes: [Route], game: Game, layout: Layout) {
  held = layout.queue(0.0).moved(@letter_offset.x, @letter_offset.y)
  @tosses.append(routes.filter_map(route => Toss.along(route, game, layout, held)))
}

// The robin follows a letter down to a beak, and otherwise stays with the one that it holds.
fn Motion.move_robin(edit self, layout: Layout, held: Point?, seconds: F64) {
  home = layout.queue(0.0)
  share = eased(0.0, 1.0, if held is none { 13.0 } else { 40.0 }, seconds)
  @letter_offset = @letter_offset.toward((held else home).moved(-home.x, -home.y), share)
  if @tosses.last() is some(toss) and toss.route.target is :beak(_) {
    above_beak = toss.position(layout).moved(-home.x, -home.y - 40.0 * toss.progress())
    @robin_offset = @robin_offset.toward(above_beak, eased(0.0, 1.0, 30.0, seconds))
  } else {
    @robin_offset = @robin_offset.toward(@letter_offset, share)
  }
}
