// Paints one frame, from back to front.
import browser
import ../game { Beak, Game }
import ./chicks { Look, draw_chick }
import ./geometry { Point, blend, scatter }
import ./layout { Layout }
import ./lettering { Bubble, draw_tile }
import ./paint { Pen, curve, placed }
import ./robin { draw_robin }
import ./sky { Sky, wind }
import ./tree

const coming_size = 0.76
const litter_size = 0.39

pub fn draw(pen: Pen, layout: Layout, game: Game, clock: F64) {
  sway = (clock * (0.6 + 0.4 * wind(game.weather))).sin()
  hour = F64(game.served.size) / F64(game.served.size + game.letters_left())
  Sky { weather: game.weather, hour, clock }.draw(pen, layout)
  tree.draw_grass(pen, layout, sway)
  tree.draw_branch(pen, layout, sway)
  tree.draw_nest_back(pen, layout)
  for beak in Beak.all {
    growth = F64(game.chick(beak).feathers()) / F64(game.weather.feathers_to_fledge)
    look = Look { growth, gape: if game.allows(:feed(beak)) { 1.0 } else { 0.0 } }
    placed(
      pen,
      layout.seat(beak),
      blend(0.95, 1.15, growth),
      0.0,
      () => draw_chick(pen, beak, look),
    )
  }

  tree.draw_nest_front(pen, layout)
  for i, letter in game.dropped() {
    draw_tile(pen, letter, layout.litter(i), litter_size, angle: 0.6 * scatter(i, 50) - 0.3)
  }

  for beak in Beak.all { draw_bubble(pen, layout, game, beak) }
  for i, letter in game.coming() {
    at = layout.queue(F64(i + 1))
    curve(pen, Point { x: at.x, y: 0.0 }, at, 0.0, 1.2, "rgb(255 255 255 / 0.75)")
    draw_tile(pen, letter, at, coming_size)
  }

  tree.draw_canopy(pen, layout, sway)
  if game.letter() is some(letter) { draw_tile(pen, letter, layout.queue(0.0), 1.1) }
  placed(pen, layout.queue(0.0), 1.0, 0.0, () => draw_robin(pen, (clock * 14.0).sin()))
}

fn draw_bubble(pen: Pen, layout: Layout, game: Game, beak: Beak) {
  chick = game.chick(beak)
  offered = if game.allows(:feed(beak)) { game.letter() } else { none }
  bubble = Bubble { letters: chick.letters, offered, is_word: chick.has_word() }
  placed(pen, layout.bubble(beak), 1.0, 0.0, () => bubble.draw(pen, layout.column - 12.0))
}
