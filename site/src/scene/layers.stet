// The tree's thousand leaves and straws never move, so they're painted once and not in every frame.
import browser
import ./layout { Layout }
import ./paint { Pen }
import ./tree

// The chicks go between the two layers. `density` is the screen's pixels to each of the page's.
pub data Layers { layout: Layout, density: F64, back: HTMLCanvasElement, front: HTMLCanvasElement }

pub fn Layers.new(layout: Layout, density: F64) -> Layers {
  back = paint_layer(layout, density, pen => {
    tree.draw_grass(pen, layout)
    tree.draw_branch(pen, layout)
    tree.draw_nest_back(pen, layout)
  })

  front = paint_layer(layout, density, pen => {
    tree.draw_nest_front(pen, layout)
    tree.draw_canopy(pen, layout)
  })

  Layers { layout, density, back, front }
}

fn paint_layer(layout: Layout, density: F64, draw: fn(Pen)) -> HTMLCanvasElement {
  canvas = document.create_element("canvas")
  draw(fit(canvas, layout, density))
  canvas
}

// Gives the canvas a pixel for each of the screen's, and returns a pen that's scaled to the scene's
// units.
pub fn fit(canvas: HTMLCanvasElement, layout: Layout, density: F64) -> Pen {
  scale = layout.scale * density
  canvas.width = (layout.width * scale).round().to_int_clamped(1, 16_384)
  canvas.height = (layout.height * scale).round().to_int_clamped(1, 16_384)
  pen = canvas.get_context("2d") else panic("the browser has no 2D canvas")
  pen.scale(F64(canvas.width) / layout.width, F64(canvas.height) / layout.height)
  pen
}
