// The canvas and its frame loop. press.stet has what a press on it means.
import browser
import ./press { PressableCanvas }
import ./scene/layers { Layers, fit }
import ./scene/layout { Layout }
import ./scene/motion { Motion }
import ./scene/paint { Pen }
import ./scene/picture { Picture }
import ./session
import ./wording

// Every animation is over within this many seconds.
const at_rest = 10.0

// When the browser's graphics restart, every canvas comes back blank, with its pen reset.
var is_wiped = false

fn measure(canvas: HTMLCanvasElement) -> Layout {
  Layout(F64(canvas.client_width), F64(canvas.client_height))
}

fn density() -> F64 { min(window.device_pixel_ratio, 2.0) }

fn animate(canvas: HTMLCanvasElement) {
  var layers = Layers(measure(canvas), density())
  var pen = fit(canvas, layers.layout, layers.density)
  var motion = Motion {}
  var last_time: F64? = none
  canvas.on_contextrestored(_ => @is_wiped = true)
  loop {
    time = (await Window.next_frame()) / 1000.0
    if @is_wiped or measure(canvas) != layers.layout or density() != layers.density {
      @is_wiped = false
      layers = Layers(measure(canvas), density())
      pen = fit(canvas, layers.layout, layers.density)
    }

    // The first step is a long one too, so that a game doesn't open in mid-flight.
    is_still = Window.matches_media("(prefers-reduced-motion: reduce)")
    seconds = if last_time is some(last) and not is_still { time - last } else { at_rest }
    last_time = time
    motion.advance(session.game, layers.layout, press.dragged_to, seconds)
    draw_frame(pen, layers, motion, if is_still { 0.0 } else { time })
  }
}

fn draw_frame(pen: Pen, layers: Layers, motion: Motion, clock: F64) {
  picture = Picture {
    game: session.game,
    motion,
    layout: layers.layout,
    clock,
    aim: press.aim,
    refusing: session.refusing,
  }

  picture.draw(pen, layers)
}

pub view Stage() {
  <PressableCanvas
    class="scene"
    role="img"
    aria-label={wording.robin_report(session.game)}
    on.mount={await animate(element)}
  />
}
