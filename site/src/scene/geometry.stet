pub data Point { x: F64, y: F64 }

pub fn Point.moved(self, x: F64, y: F64) -> Point { Point { x: @x + x, y: @y + y } }

pub fn Point.toward(self, other: Point, share: F64) -> Point {
  Point { x: blend(@x, other.x, share), y: blend(@y, other.y, share) }
}

pub fn Point.distance_to(self, other: Point) -> F64 { (@x - other.x).hypot(@y - other.y) }

pub fn blend(from: F64, to: F64, share: F64) -> F64 { from + (to - from) * share }

// Goes from 0 to 1, and starts and ends gently.
pub fn smooth(share: F64) -> F64 {
  t = share.clamp(0.0, 1.0)
  t * t * (3.0 - 2.0 * t)
}

// A number from 0 to 1 that looks random, but is the same in every frame. Each `kind` is a separate
// sequence.
pub fn scatter(index: Int, kind: Int) -> F64 {
  ((F64(index) * 12.9898 + F64(kind) * 78.233).sin() * 43758.5453).floor_mod(1.0)
}
