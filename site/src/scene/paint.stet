// Colors, and the few shapes that the scene is made of.
import browser
import math { tau }
import ./geometry { Point, blend }

pub type Pen = CanvasRenderingContext2D

pub const ink = "#3a2a1e"

pub data Color { red: F64, green: F64, blue: F64 }

pub fn Color.new(hex: Int) -> Color {
  Color { red: F64(hex >> 16), green: F64((hex >> 8) & 255), blue: F64(hex & 255) }
}

pub fn Color.mixed(self, other: Color, share: F64) -> Color {
  Color {
    red: blend(@red, other.red, share),
    green: blend(@green, other.green, share),
    blue: blend(@blue, other.blue, share),
  }
}

pub fn Color.css(self, opacity: F64 = 1.0) -> Text {
  "rgb({@red.round()} {@green.round()} {@blue.round()} / {opacity})"
}

pub fn disc(pen: Pen, x: F64, y: F64, radius: F64, color: Str) {
  oval(pen, x, y, radius, radius, color)
}

pub fn oval(pen: Pen, x: F64, y: F64, across: F64, down: F64, color: Str, tilt: F64 = 0.0) {
  pen.fill_style = color
  pen.begin_path()
  pen.ellipse(x, y, across, down, tilt, 0, tau)
  pen.fill()
}

pub fn polygon(pen: Pen, corners: [(F64, F64)], color: Str) {
  pen.fill_style = color
  pen.begin_path()
  for (x, y) in corners { pen.line_to(x, y) }
  pen.fill()
}

// A line whose middle sags down by `sag`, or arches up if that's negative.
pub fn curve(pen: Pen, from: Point, to: Point, sag: F64, width: F64, color: Str) {
  pen.stroke_style = color
  pen.line_width = width
  pen.line_cap = :round
  pen.begin_path()
  pen.move_to(from.x, from.y)
  pen.quadratic_curve_to((from.x + to.x) / 2.0, (from.y + to.y) / 2.0 + 2.0 * sag, to.x, to.y)
  pen.stroke()
}

// A pointed shape that grows from `stem`. It serves for feathers and blades of grass too.
pub fn leaf(pen: Pen, stem: Point, length: F64, angle: F64, color: Str, plumpness: F64 = 0.45) {
  placed(pen, stem, 1.0, angle, () => {
    pen.fill_style = color
    pen.begin_path()
    pen.move_to(0, 0)
    pen.quadratic_curve_to(length * 0.45, length * plumpness, length, 0)
    pen.quadratic_curve_to(length * 0.45, -length * plumpness, 0, 0)
    pen.fill()
  })
}

// Draws with the origin moved to `at`, and then puts the pen back as it was.
pub fn placed(pen: Pen, at: Point, size: F64, angle: F64, draw: fn()) {
  pen.save()
  pen.translate(at.x, at.y)
  pen.rotate(angle)
  pen.scale(size, size)
  draw()
  pen.restore()
}
