// The canvas, and its frame loop.
import browser
import ./scene/layout { Layout }
import ./scene/paint { Pen }
import ./scene/picture
import ./session
import ./wording

// Gives the canvas a pixel for each of the screen's, and scales the pen to the scene's units.
fn fit(canvas: HTMLCanvasElement, pen: Pen) -> Layout {
  (across, down) = (F64(canvas.client_width), F64(canvas.client_height))
  density = min(window.device_pixel_ratio, 2.0)
  (width, height) =
    ((across * density).to_int_clamped(0, 16_384), (down * density).to_int_clamped(0, 16_384))
  if canvas.width != width or canvas.height != height {
    canvas.width = width
    canvas.height = height
  }

  layout = Layout(across, down)
  pen.set_transform(density * layout.scale, 0, 0, density * layout.scale, 0, 0)
  layout
}

fn animate(canvas: HTMLCanvasElement) {
  pen = canvas.get_context("2d") else return
  loop {
    now = await Window.next_frame()
    picture.draw(pen, fit(canvas, pen), session.game, now / 1000.0)
  }
}

pub view Stage() {
  <canvas
    role="img"
    aria-label={wording.robin_report(session.game)}
    on.mount={await animate(element)}
  ></canvas>
}
