// Which part of the scene a point is on, as far as a press is concerned.
import ../game { Beak }
import ./geometry { Point }
import ./layout { Layout }

pub type Zone = robin | chick(Beak) | grass | sky

// A fallen letter reaches no further than this from its middle, however it's tilted.
const tile_reach = 16.0

fn is_on_tile(middle: Point, point: Point) -> Bool {
  (point.x - middle.x).abs() <= tile_reach and (point.y - middle.y).abs() <= tile_reach
}

// `fallen` is how many letters lie in the grass.
pub fn zone_at(layout: Layout, fallen: Int, point: Point) -> Zone {
  home = layout.queue(0.0)
  if not (0.0 <= point.x <= layout.width and 0.0 <= point.y <= layout.height) { return :sky }
  if -150.0 <= point.x - home.x <= 45.0 and (point.y - home.y).abs() <= 50.0 { return :robin }
  if point.y >= layout.ground() - 15.0 { return :grass }
  if any i in 0..fallen { is_on_tile(layout.litter(i), point) } { return :grass }
  for beak in Beak.all {
    is_in_column = (point.x - layout.seat(beak).x).abs() <= layout.column * 0.48
    if is_in_column and point.y >= layout.bubble(beak).y - 30.0 { return :chick(beak) }
  }

  :sky
}
