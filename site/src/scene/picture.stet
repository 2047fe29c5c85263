// Paints one frame, from back to front.
import ../game { Game }
import ./layout { Layout }
import ./paint { Pen }
import ./sky { Sky, wind }
import ./tree

pub fn draw(pen: Pen, layout: Layout, game: Game, clock: F64) {
  sway = (clock * (0.6 + 0.4 * wind(game.weather))).sin()
  hour = F64(game.served.size) / F64(game.served.size + game.letters_left())
  Sky { weather: game.weather, hour, clock }.draw(pen, layout)
  tree.draw_grass(pen, layout, sway)
  tree.draw_branch(pen, layout, sway)
  tree.draw_nest_back(pen, layout)
  tree.draw_nest_front(pen, layout)
  tree.draw_canopy(pen, layout, sway)
}
