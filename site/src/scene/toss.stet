// The letters in the air. Each is tossed along a route, which the game's moves give.
import ../chick { Letter }
import ../game { Beak, Game, letters_coming }
import ./geometry { Point, blend, smooth }
import ./layout { Layout }

const feeding_seconds = 0.32
const falling_seconds = 0.85
const spilling_seconds = 0.8

// `turn` is how many of the day's letters came before this one. A skip's letters and a win's
// leftovers fall from where they waited, and `ahead` is how many of them were in front of this one.
pub type Source = robin(turn: Int) | skip(ahead: Int) | leftover(ahead: Int) | cough(Beak)
pub type Target = beak(Beak) | grass(place: Int)

pub data Route { source: Source, target: Target }

// A route for each letter that has been served or coughed up since the game was `before`.
pub fn routes_of_moves(before: Game, game: Game) -> List<Route> {
  (first_turn, first_place) = (before.served.size, before.dropped().size)
  is_skip = game.served.size > first_turn + 1
  var routes = List<Route>(), turn = 0, place = 0
  for move in game.moves {
    server: Source = if is_skip { :skip(turn - first_turn) } else { :robin(turn) }
    route = match move {
      :feed(beak) => Route { source: server, target: :beak(beak) }
      :drop => Route { source: server, target: :grass(place) }
      :cough(beak) => Route { source: :cough(beak), target: :grass(place) }
      :digest(_) => continue
    }

    is_new = if move is :cough(_) { place >= first_place } else { turn >= first_turn }
    if is_new { routes.push(route) }
    if move is not :cough(_) { turn += 1 }
    if route.target is :grass(_) { place += 1 }
  }

  // The robin follows the last toss down to a beak, so coughs go first.
  routes.sorted_by(route => route.source is not :cough(_))
}

pub fn routes_of_leftovers(game: Game) -> List<Route> {
  first_place = game.dropped().size
  List.filled_by(game.leftovers().size, i => Route {
    source: :leftover(i),
    target: :grass(first_place + i),
  })
}

// The letter that this game has at the route's end, if any.
fn Route.letter(self, game: Game) -> Letter? {
  match @target {
    :beak(beak) => {
      :robin(turn) = @source else return none
      serving = try game.served.get(turn)
      if serving.eater == beak { serving.letter } else { none }
    }
    :grass(place) => game.in_grass().get(place)
  }
}

// `held` is where the robin's letter is, since the player may have dragged it.
fn Route.start(self, layout: Layout, held: Point) -> Point {
  match @source {
    :robin(_) => held
    :cough(beak) => layout.beak_tip(beak)
    :skip(ahead) | :leftover(ahead) if ahead <= letters_coming => layout.queue(F64(ahead))

    // A letter that wasn't in sight falls straight down, from above the leaves.
    :skip(_) | :leftover(_) => Point { x: @end(layout).x, y: -40.0 }
  }
}

fn Route.end(self, layout: Layout) -> Point {
  match @target {
    :beak(beak) => layout.beak_tip(beak)
    :grass(place) => layout.litter(place)
  }
}

// A letter on its way down. Its age is negative while it waits to fall.
pub data Toss { letter: Letter, route: Route, from: Point, age: F64 }

// This is none for a letter that was fed and then coughed up, all between two frames.
pub fn Toss.along(route: Route, game: Game, layout: Layout, held: Point) -> Toss? {
  // The leftovers are let go one after another, and all others at once.
  age = if route.source is :leftover(ahead) {
    -spilling_seconds * F64(ahead) / F64(game.letters_left())
  } else {
    0.0
  }

  Toss { letter: try route.letter(game), route, from: route.start(layout, held), age }
}

// A letter stops belonging when its move is taken back, even if another is made in its place.
pub fn Toss.belongs_to(self, game: Game) -> Bool { @route.letter(game) == @letter }

pub fn Toss.progress(self) -> F64 {
  max(@age, 0.0) / (if @route.target is :beak(_) { feeding_seconds } else { falling_seconds })
}

pub fn Toss.position(self, layout: Layout) -> Point {
  to = @route.end(layout)
  if @route.target is :beak(_) { return @from.toward(to, smooth(@progress())) }
  Point { x: blend(@from.x, to.x, @progress()), y: blend(@from.y, to.y, @progress().powi(2)) }
}
