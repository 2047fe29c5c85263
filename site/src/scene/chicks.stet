// Draws a chick from the front. The origin is the middle of its body, which has a radius of
// about 50.
import browser
import math { pi, tau }
import ../game { Beak }
import ./geometry { Point, blend }
import ./paint { Color, Pen, curve, disc, ink, leaf, oval, placed, polygon }

// card.css gives each chick's card the same color.
pub table down(beak: Beak) -> Int {
  :pip  => 0xffd45e
  :tuck => 0xffab91
  :moss => 0xb5d97a
  :dot  => 0x9fd0f0
}

// The first three go from 0 to 1, and `wing_lift` is an angle.
pub data Look {
  growth: F64 = 0.0,
  worry: F64 = 0.0,
  gape: F64 = 0.0,
  eyes_shut: Bool = false,
  wing_lift: F64 = 0.0,
  // The eyes look left at -1, and right at 1.
  gaze: F64 = 0.0,
}

// Where the beak is, from the origin.
pub const mouth = Point { x: 0.0, y: -6.0 }

pub fn draw_chick(pen: Pen, beak: Beak, look: Look) {
  color = Color(down(beak)).mixed(Color(0xc9c4bd), 0.6 * look.worry)
  dark = color.mixed(Color(0x6b4a32), 0.3).css()
  draw_tuft(pen, Int(beak), dark)
  both_sides(pen, () => draw_wing(pen, look, dark))
  draw_body(pen, color, look.growth)
  both_sides(pen, () => draw_cheek(pen, look.worry))
  for x in [-21.0, 21.0] { draw_eye(pen, Point { x, y: -23.0 }, look) }
  placed(pen, mouth, 1.0, 0.0, () => draw_beak(pen, look.gape))
}

fn both_sides(pen: Pen, draw_right: fn()) {
  for _ in 0..2 {
    draw_right()
    pen.scale(-1, 1)
  }
}

// Each chick has one more plume than the one on its left.
fn draw_tuft(pen: Pen, extra_plumes: Int, color: Str) {
  for i in 0..=extra_plumes {
    lean = (F64(i) - F64(extra_plumes) / 2.0) * 0.42 + 0.12
    leaf(pen, Point { x: 0.0, y: -44.0 }, 29.0 - 9.0 * lean.abs(), lean - pi / 2.0, color)
  }
}

fn draw_wing(pen: Pen, look: Look, color: Str) {
  for i in 0..3 {
    length = blend(30.0, 56.0, look.growth) - 5.0 * F64(i)
    leaf(pen, Point { x: 40.0, y: 6.0 }, length, 0.75 - look.wing_lift + 0.3 * F64(i), color)
  }
}

// A robin's red breast comes in as the chick grows.
fn draw_body(pen: Pen, color: Color, growth: F64) {
  fluff = color.css()
  for i in 0..22 {
    angle = tau * F64(i) / 22.0
    disc(pen, 42.0 * angle.cos(), 44.0 * angle.sin(), 9.0, fluff)
  }

  oval(pen, 0.0, 0.0, 45.0, 47.0, fluff)
  breast = color.mixed(Color(0xffffff), 0.5).mixed(Color(0xee7433), growth)
  oval(pen, 0.0, 27.0, 31.0, 23.0, breast.css())
}

fn draw_cheek(pen: Pen, worry: F64) {
  oval(pen, 33.0, -7.0, 8.0, 5.0, Color(0xff6f61).css(0.45 * (1.0 - worry)))
  if worry > 0.05 {
    curve(
      pen,
      Point { x: 13.0, y: -36.0 - 4.0 * worry },
      Point { x: 29.0, y: -34.0 },
      1.0,
      2.4,
      Color(0x3a2a1e).css(min(2.0 * worry, 1.0)),
    )
  }
}

fn draw_eye(pen: Pen, at: Point, look: Look) {
  if look.eyes_shut {
    arch = if look.worry > 0.9 { 2.5 } else { -3.0 }
    curve(pen, at.moved(-6.0, 1.0), at.moved(6.0, 1.0), arch, 2.6, ink)
    return
  }

  disc(pen, at.x, at.y, 8.5, "#fff")
  pupil = at.moved(2.2 * look.gaze, -1.8)
  disc(pen, pupil.x, pupil.y, 6.0, ink)
  disc(pen, pupil.x - 1.8, pupil.y - 2.0, 2.0, "#fff")
}

fn draw_beak(pen: Pen, gape: F64) {
  (side, up, low) = (blend(10.0, 19.0, gape), blend(7.0, 21.0, gape), blend(10.0, 23.0, gape))
  polygon(pen, [(-side, 0.0), (0.0, -up), (side, 0.0), (0.0, low)], "#f59a1e")
  inner = side - 4.0
  polygon(
    pen,
    [(-inner, 0.0), (0.0, -0.6 - 14.0 * gape), (inner, 0.0), (0.0, 0.6 + 16.0 * gape)],
    "#9c2a34",
  )
  oval(pen, 0.0, 6.0 * gape, 6.0 * gape, 5.0 * gape, "#f2788a")
}
