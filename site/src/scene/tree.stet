// The tree, the nest on its branch, and the grass below.
import browser
import math { pi }
import ./geometry { Point, blend, scatter }
import ./layout { Layout }
import ./paint { Pen, curve, disc, leaf, oval }

// The page has this color above and below the canvas, so the leaves and the grass run into it.
const shade = "#1f3d2b"
const bark = "#6b4a32"
const greens: [Str] = ["#5c9a48", "#3f7d3f", "#2c5c36"]
const straws: [Str] = ["#7a5230", "#a8763e", "#c99a55", "#e2bd78", "#8f6234"]
const nest_depth = 78.0

fn nest_radius(layout: Layout) -> F64 { layout.column * 1.97 }

pub fn draw_canopy(pen: Pen, layout: Layout) {
  for row, color in greens {
    for i in 0..(layout.width / 21.0 + 2.0).to_int_clamped() {
      x = (F64(i) - scatter(i, row)) * 21.0

      // The leaves hang lower at the sides, to frame the scene.
      edge = ((x - layout.middle()) / layout.middle()).powi(4)
      length = 30.0 + 16.0 * scatter(i, row + 20) + 44.0 * edge - 7.0 * F64(row)
      angle = pi / 2.0 + scatter(i, row + 30) - 0.5
      leaf(pen, Point { x, y: -6.0 }, length, angle, color)
    }
  }

  for i in 0..(layout.width / 26.0 + 2.0).to_int_clamped() {
    disc(pen, F64(i) * 26.0, -10.0, 17.0 + 5.0 * scatter(i, 40), shade)
  }
}

fn branch_tip(layout: Layout) -> Point {
  Point { x: layout.middle() + nest_radius(layout) + 130.0, y: layout.rim() + 10.0 }
}

pub fn draw_branch(pen: Pen, layout: Layout) {
  tip = branch_tip(layout)
  pen.fill_style = bark
  pen.begin_path()
  pen.move_to(-40, layout.rim() + 6.0)
  pen.quadratic_curve_to(layout.middle(), layout.rim() + 90.0, tip.x, tip.y - 3.0)
  pen.line_to(tip.x, tip.y + 4.0)
  pen.quadratic_curve_to(layout.middle(), layout.rim() + 140.0, -40, layout.rim() + 52.0)
  pen.fill()
}

// The leaves on the branch. `sway` is how far the wind is bending them, from -1 to 1.
pub fn draw_sprigs(pen: Pen, layout: Layout, sway: F64) {
  tip = branch_tip(layout)
  left = Point { x: layout.middle() - nest_radius(layout) - 70.0, y: layout.rim() + 42.0 }
  for stem in [tip, tip.moved(-55.0, 19.0), left] {
    for i in 0..4 {
      leaf(pen, stem, 44.0 + 14.0 * scatter(i, 41), F64(i) * 0.7 - 2.1 + 0.1 * sway, greens[i % 2])
    }
  }
}

pub fn draw_nest_back(pen: Pen, layout: Layout) {
  oval(pen, layout.middle(), layout.rim() - 2.0, nest_radius(layout), 25.0, "#8f6234")
  oval(pen, layout.middle(), layout.rim() + 2.0, nest_radius(layout) - 14.0, 21.0, "#4a301c")
}

// A point on the nest's front. `across` goes from -1 to 1, and `down` from 0 to 1.
fn on_nest(layout: Layout, across: F64, down: F64) -> Point {
  bulge = (1.0 - across * across).sqrt()
  Point {
    x: layout.middle() + across * nest_radius(layout),
    y: layout.rim() + bulge * blend(14.0, nest_depth, down),
  }
}

pub fn draw_nest_front(pen: Pen, layout: Layout) {
  pen.fill_style = "#654325"
  pen.begin_path()
  pen.ellipse(layout.middle(), layout.rim(), nest_radius(layout), nest_depth, 0, 0, pi)
  pen.ellipse(
    layout.middle(),
    layout.rim(),
    nest_radius(layout),
    12,
    0,
    pi,
    0,
    counterclockwise: true,
  )
  pen.fill()
  for i in 0..260 {
    start = blend(-1.1, 0.9, scatter(i, 42))

    // The last straws are laid along the rim, on top of the others.
    down = if i < 200 { scatter(i, 43) } else { 0.05 }
    from = on_nest(layout, max(start, -1.0), down)
    to = on_nest(layout, min(start + 0.22, 1.0), down).moved(0.0, 18.0 * scatter(i, 44) - 9.0)
    curve(pen, from, to, 3.0, 2.0 + 2.0 * scatter(i, 45), straws[i % straws.size])
  }
}

pub fn draw_grass(pen: Pen, layout: Layout) {
  for i in 0..(layout.width / 7.0 + 1.0).to_int_clamped() {
    angle = -pi / 2.0 + 0.7 * scatter(i, 46) - 0.35
    root = Point { x: F64(i) * 7.0, y: layout.ground() + 10.0 }
    leaf(pen, root, 18.0 + 15.0 * scatter(i, 47), angle, greens[1 + i % 2], plumpness: 0.25)
  }

  gradient = pen.create_linear_gradient(0, layout.ground(), 0, layout.height)
  gradient.add_color_stop(0, greens[2])
  gradient.add_color_stop(1, shade)
  pen.fill_style = gradient
  pen.fill_rect(0, layout.ground() + 2.0, layout.width, 40)
}
