// Where things are in the scene. The scene has its own units, and is scaled to fit the canvas.
import ../game { Beak }
import ./geometry { Point }

// The cards under the canvas are this wide too (see style.css), so that each is below its chick.
const widest_nest_pixels = 800.0
const least_height = 470.0
const least_column = 132.0

// `scale` is the pixels to a unit, and `column` is the room that each chick has.
pub data Layout { scale: F64, width: F64, height: F64, column: F64 }

pub fn Layout.new(pixels_across: F64, pixels_down: F64) -> Layout {
  column_pixels = min(pixels_across, widest_nest_pixels) / 4.0
  scale = max(min(pixels_down / least_height, column_pixels / least_column), 0.01)
  Layout {
    scale,
    width: pixels_across / scale,
    height: pixels_down / scale,
    column: column_pixels / scale,
  }
}

pub fn Layout.middle(self) -> F64 { @width / 2.0 }

// The top of the grass.
pub fn Layout.ground(self) -> F64 { @height - 40.0 }

// The top edge of the nest.
pub fn Layout.rim(self) -> F64 { @height - 140.0 }

// The middle of a chick's body.
pub fn Layout.seat(self, beak: Beak) -> Point {
  Point { x: @middle() + (F64(Int(beak)) - 1.5) * @column * 0.96, y: @rim() - 28.0 }
}

pub fn Layout.beak_tip(self, beak: Beak) -> Point { @seat(beak).moved(0.0, -10.0) }

pub fn Layout.bubble(self, beak: Beak) -> Point { @seat(beak).moved(0.0, -118.0) }

// Place 0 is the robin's letter, and the coming ones hang in places 1 to 3. A letter is between two
// places while it slides along.
pub fn Layout.queue(self, place: F64) -> Point {
  spare_height = @height - least_height
  Point {
    x: @middle() - 40.0 + 62.0 * place + 26.0 * min(place, 1.0),
    y: 88.0 + 0.4 * spare_height,
  }
}

// Fallen letters lie in the grass in a row, and then in more rows on top.
pub fn Layout.litter(self, index: Int) -> Point {
  row_size = max((4.0 * @column / 26.0).to_int_clamped() - 1, 1)
  row = F64(index / row_size)
  Point {
    x: @middle()
      - 2.0 * @column
      + 20.0
      + 26.0 * F64(index % row_size)
      + 13.0 * (row.floor_mod(2.0)),
    y: @ground() + 23.0 - 25.0 * row,
  }
}
