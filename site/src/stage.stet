// The canvas, with its frame loop and its pointer.
import browser
import ./double_press
import ./game { Beak }
import ./scene/geometry { Point }
import ./scene/gesture { Zone, move_for, zone_at }
import ./scene/layers { Layers, fit }
import ./scene/layout { Layout }
import ./scene/motion { Motion }
import ./scene/paint { Pen }
import ./scene/picture { Picture }
import ./session
import ./wording

// Every animation is over within this many seconds.
const at_rest = 10.0

data Press { pointer_id: Int, start: Zone, served_count: Int }

var last_press: Press? = none
var pointer = Point { x: 0.0, y: 0.0 }
var zone = Zone.sky

// When the browser's graphics restart, every canvas comes back blank, with its pen reset.
var is_wiped = false

// A press is about one letter, so it lapses if that's served elsewhere, such as in another tab.
live press = if @last_press?.served_count == session.game.served.size { @last_press } else { none }

live is_dragging =
  @press?.start == :robin and session.game.allows(:drop) and not session.is_watching

live aim: Beak? = if @zone is :chick(beak) { beak } else { none }

fn follow(event: PointerEvent) {
  if @press is some(press) and press.pointer_id != event.id { return }
  layout = Layout(event.width, event.height)
  @pointer = Point { x: event.x / layout.scale, y: event.y / layout.scale }
  @zone = zone_at(layout, session.game.in_grass().size, @pointer)
}

fn begin_press(event: PointerEvent) {
  if event.button != 0 or @press is not none or double_press.is_stray(event) { return }
  follow(event)
  @last_press = Press { pointer_id: event.id, start: @zone, served_count: session.game.served.size }
}

fn end_press(event: PointerEvent) {
  if @last_press?.pointer_id != event.id { return }

  // The page takes any release that reaches it for one that was elsewhere.
  event.stop_propagation()
  double_press.forget()
  follow(event)
  start = @press?.start else :sky
  @last_press = none
  if move_for(start, @zone) is some(move) { session.make_move(move) }
}

// A key may open a dialog or change the nest, and the press mustn't go on behind that.
task cancel_press_on_key {
  document.on_keydown(event => if not event.repeat { @last_press = none })
}

fn measure(canvas: HTMLCanvasElement) -> Layout {
  Layout(F64(canvas.client_width), F64(canvas.client_height))
}

fn density() -> F64 { min(window.device_pixel_ratio, 2.0) }

fn animate(canvas: HTMLCanvasElement) {
  var layers = Layers(measure(canvas), density())
  var pen = fit(canvas, layers.layout, layers.density)
  var motion = Motion {}
  var last_time: F64? = none
  canvas.on_contextrestored(_ => @is_wiped = true)
  loop {
    time = (await Window.next_frame()) / 1000.0
    if @is_wiped or measure(canvas) != layers.layout or density() != layers.density {
      @is_wiped = false
      layers = Layers(measure(canvas), density())
      pen = fit(canvas, layers.layout, layers.density)
    }

    // The first step is a long one too, so that a game doesn't open in mid-flight.
    is_still = Window.matches_media("(prefers-reduced-motion: reduce)")
    seconds = if last_time is some(last) and not is_still { time - last } else { at_rest }
    last_time = time
    motion.advance(session.game, layers.layout, if @is_dragging { @pointer } else { none }, seconds)
    draw_frame(pen, layers, motion, if is_still { 0.0 } else { time })
  }
}

fn draw_frame(pen: Pen, layers: Layers, motion: Motion, clock: F64) {
  picture = Picture {
    game: session.game,
    motion,
    layout: layers.layout,
    clock,
    aim: @aim,
    refusing: session.refusing,
  }

  picture.draw(pen, layers)
}

pub view Stage() {
  <canvas
    role="img"
    aria-label={wording.robin_report(session.game)}
    class.on-robin={@zone == :robin}
    class.on-chick={@aim is some(beak) and session.game.allows(:feed(beak))}
    class.dragging={@is_dragging}
    on.mount={await animate(element)}
    on.pointerdown={begin_press(event)}
    on.mousedown={if double_press.is_stray(event) { @last_press = none }}
    on.pointermove={follow(event)}
    on.pointerup={end_press(event)}
    on.pointercancel={@last_press = none}
    on.pointerleave={if @press is none { @zone = :sky }}
  ></canvas>
}
