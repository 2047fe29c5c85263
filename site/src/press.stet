// A press on the canvas, from its start to its move. A chick can be tapped, or the robin's letter
// can be dragged to a chick or to the grass.
import browser
import ./game { Beak, Move }
import ./scene/geometry { Point }
import ./scene/layout { Layout }
import ./scene/zone { Zone, zone_at }
import ./session

data Press { pointer_id: Int, start: Zone, served_count: Int }

var press: Press? = none
var pointer = Point { x: 0.0, y: 0.0 }
var zone_of_pointer = Zone.sky

// A press is about one letter, so it lapses if that's served elsewhere, such as in another tab.
live is_pressing = @press?.served_count == session.game.served.size

live is_dragging = @is_pressing
  and @press?.start == :robin
  and session.game.allows(:drop)
  and not session.is_watching

// The scene shows these two.
pub live dragged_to: Point? = if @is_dragging { @pointer } else { none }
pub live aim: Beak? = if @zone_of_pointer is :chick(beak) { beak } else { none }

pub view PressableCanvas(...canvas) {
  <canvas
    ...
    class.on-robin={@zone_of_pointer == :robin}
    class.on-chick={@aim is some(beak) and session.game.allows(:feed(beak))}
    class.dragging={@is_dragging}
    on.pointerdown={begin(event)}
    on.mousedown={if is_counted_as_second_half(event) { cancel() }}
    on.pointermove={follow(event)}
    on.pointerup={finish(event)}
    on.pointercancel={cancel()}
    on.pointerleave={if not @is_pressing { @zone_of_pointer = :sky }}
  ></canvas>
}

fn begin(event: PointerEvent) {
  if event.button != 0 or @is_pressing or is_quick_second_half(event) { return }
  follow(event)
  @press = Press {
    pointer_id: event.id,
    start: @zone_of_pointer,
    served_count: session.game.served.size,
  }
}

fn follow(event: PointerEvent) {
  if @is_pressing and @press?.pointer_id != event.id { return }
  layout = Layout(event.width, event.height)
  @pointer = Point { x: event.x / layout.scale, y: event.y / layout.scale }
  @zone_of_pointer = zone_at(layout, session.game.in_grass().size, @pointer)
}

fn finish(event: PointerEvent) {
  if @press is some(ended) and ended.pointer_id == event.id {
    follow(event)
    if @is_pressing and move_for(ended.start, @zone_of_pointer) is some(move) {
      session.make_move(move)
    }

    @press = none

    // The next press is the player's own, so two quick taps on a chick feed it twice.
    @first_half = none
  } else {
    note_first_half(event)
  }
}

fn cancel() { @press = none }

// A key may open a dialog or change the nest, and the press mustn't go on behind that.
task cancel_on_key {
  document.on_keydown(event => if not event.repeat { cancel() })
}

// The move for a press that began in one zone and ended in another, if there's one.
fn move_for(start: Zone, end: Zone) -> Move? {
  match end {
    :chick(beak) if start == :robin or start == end => :feed(beak)
    :grass if start == :robin => :drop
    else => none
  }
}

// The rest is the guard against a double click or tap, whose first half may close a dialog and
// leave the second to land on the canvas. Stet drops such a press on a button, but it doesn't know
// of the canvas's chicks.

const longest_gap_ms = 500.0

// How many pixels apart the two halves can be.
const mouse_drift = 10.0
const finger_drift = 40.0

data Release { at: Point, time_ms: F64 }

// The page's last release, unless it ended a press that the canvas took.
var first_half: Release? = none

fn position(event: PointerEvent) -> Point { Point { x: event.client_x, y: event.client_y } }

fn note_first_half(event: PointerEvent) {
  @first_half = Release { at: position(event), time_ms: event.time_stamp }
}

// The page passes on every release, and `finish` has dealt with those on the canvas.
pub fn note_release(event: PointerEvent) {
  target = browser.event_of(event.handle)?.target
  if target?.as<HTMLCanvasElement>() is none { note_first_half(event) }
}

fn is_quick_second_half(event: PointerEvent) -> Bool {
  first = @first_half else return false
  drift = if event.touch or event.pen { finger_drift } else { mouse_drift }
  is_near = position(event).distance_to(first.at) <= drift
  is_near and event.time_stamp - first.time_ms <= longest_gap_ms
}

// The browser's count of clicks follows the player's own double-click speed, which may be slower.
// Only a mousedown has the count, and that comes once the press has begun, so it has to cancel it.
fn is_counted_as_second_half(mousedown: PointerEvent) -> Bool {
  @first_half is not none and mousedown.click_count >= 2
}
