// Draws the robin from the side, facing right. The origin is the middle of the letter that it
// carries.
import browser
import ./geometry { Point }
import ./paint { Pen, curve, disc, ink, leaf, oval, polygon }

// `flap` goes from -1, with the wings down, to 1.
pub fn draw_robin(pen: Pen, flap: F64) {
  draw_wing(pen, Point { x: -80.0, y: -6.0 }, flap + 0.35, "#5d4533")
  for i in 0..3 {
    leaf(pen, Point { x: -108.0, y: 14.0 }, 58.0, 2.72 + 0.17 * F64(i), "#5d4533", plumpness: 0.25)
  }

  for x in [-92.0, -82.0] {
    curve(pen, Point { x, y: 34.0 }, Point { x: x - 9.0, y: 47.0 }, 1.0, 2.6, "#5d4533")
  }

  draw_body(pen)
  polygon(pen, [(-47.0, -15.0), (-22.0, -10.0), (-46.0, -3.0)], "#4a3524")
  disc(pen, -56.0, -17.0, 4.2, ink)
  disc(pen, -55.0, -18.4, 1.4, "#fff")
  draw_wing(pen, Point { x: -84.0, y: 3.0 }, flap, "#7a5b42")
}

fn draw_body(pen: Pen) {
  oval(pen, -85.0, 9.0, 36.0, 28.0, "#94714f", tilt: -0.35)
  disc(pen, -65.0, -11.0, 22.0, "#94714f")
  oval(pen, -85.0, 23.0, 24.0, 13.0, "#f6ecdc", tilt: -0.2)
  oval(pen, -66.0, 9.0, 17.0, 20.0, "#ec6a2c", tilt: 0.45)
  oval(pen, -57.0, -10.0, 14.0, 16.0, "#ec6a2c")
}

fn draw_wing(pen: Pen, shoulder: Point, flap: F64, color: Str) {
  for i in 0..4 {
    leaf(
      pen,
      shoulder,
      62.0 - 7.0 * F64(i),
      3.65 + 0.6 * flap - 0.2 * F64(i),
      color,
      plumpness: 0.3,
    )
  }
}
