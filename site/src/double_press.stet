// The first half of a double click or tap may close a dialog, and leave the second to land on the
// canvas. Stet drops such a press on a button, but it doesn't know of the canvas's chicks.
import ./scene/geometry { Point }

const longest_gap_ms = 500.0

// How many pixels apart the two halves can be.
const mouse_drift = 10.0
const finger_drift = 40.0

data Release { at: Point, time_ms: F64 }

// Where the last press ended, unless it was one that the canvas took.
var elsewhere: Release? = none

fn position(event: PointerEvent) -> Point { Point { x: event.client_x, y: event.client_y } }

pub fn note_release_elsewhere(event: PointerEvent) {
  @elsewhere = Release { at: position(event), time_ms: event.time_stamp }
}

pub fn forget() { @elsewhere = none }

// Whether this press on the canvas is the rest of a double click or tap that began elsewhere. The
// browser's count follows the player's own double-click speed, but only a mousedown has it.
pub fn is_stray(event: PointerEvent) -> Bool {
  first = @elsewhere else return false
  drift = if event.touch or event.pen { finger_drift } else { mouse_drift }
  is_near = position(event).distance_to(first.at) <= drift
  event.click_count >= 2 or (is_near and event.time_stamp - first.time_ms <= longest_gap_ms)
}
