// Turns presses on the canvas into moves. A chick can be tapped, or the robin's letter can be
// dragged to a chick or to the grass.
import ../game { Beak, Move }
import ./geometry { Point }
import ./layout { Layout }

pub type Zone = robin | chick(Beak) | grass | sky

// `fallen` is how many letters lie in the grass.
pub fn zone_at(layout: Layout, _fallen: Int, point: Point) -> Zone {
  home = layout.queue(0.0)
  if not (0.0 <= point.x <= layout.width and 0.0 <= point.y <= layout.height) { return :sky }
  if -150.0 <= point.x - home.x <= 45.0 and (point.y - home.y).abs() <= 50.0 { return :robin }
  if point.y >= layout.ground() - 15.0 { return :grass }
  for beak in Beak.all {
    is_in_column = (point.x - layout.seat(beak).x).abs() <= layout.column * 0.48
    if is_in_column and point.y >= layout.bubble(beak).y - 30.0 { return :chick(beak) }
  }

  :sky
}

// The move for a press that began in one zone and ended in another, if there's one.
pub fn move_for(start: Zone, end: Zone) -> Move? {
  match end {
    :chick(beak) if start == :robin or start == end => :feed(beak)
    :grass if start == :robin => :drop
    else => none
  }
}
