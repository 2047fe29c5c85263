// The canvas, and its frame loop.
import browser
import ./scene/layout { Layout }
import ./scene/motion { Motion }
import ./scene/paint { Pen }
import ./scene/picture { Picture }
import ./session
import ./wording

// Every animation is over within this many seconds.
const at_rest = 10.0

// Gives the canvas a pixel for each of the screen's, and scales the pen to the scene's units.
fn fit(canvas: HTMLCanvasElement, pen: Pen) -> Layout {
  (across, down) = (F64(canvas.client_width), F64(canvas.client_height))
  density = min(window.device_pixel_ratio, 2.0)
  (width, height) =
    ((across * density).to_int_clamped(0, 16_384), (down * density).to_int_clamped(0, 16_384))
  if canvas.width != width or canvas.height != height {
    canvas.width = width
    canvas.height = height
  }

  layout = Layout(across, down)
  pen.set_transform(density * layout.scale, 0, 0, density * layout.scale, 0, 0)
  layout
}

fn animate(canvas: HTMLCanvasElement) {
  pen = canvas.get_context("2d") else return
  var motion = Motion {}

  // A long first step brings everything to rest, so that a game doesn't open in mid-flight.
  motion.advance(session.game, fit(canvas, pen), none, at_rest)
  var last_frame = await Window.next_frame()
  loop {
    now = await Window.next_frame()
    is_still = Window.matches_media("(prefers-reduced-motion: reduce)")
    layout = fit(canvas, pen)
    motion.advance(
      session.game,
      layout,
      none,
      if is_still { at_rest } else { (now - last_frame) / 1000.0 },
    )
    last_frame = now
    clock = if is_still { 0.0 } else { now / 1000.0 }
    Picture {
      game: session.game,
      motion,
      layout,
      clock,
      aim: none,
      refusing: session.refusing,
    }.draw(pen)
  }
}

pub view Stage() {
  <canvas
    role="img"
    aria-label={wording.robin_report(session.game)}
    on.mount={await animate(element)}
  ></canvas>
}
