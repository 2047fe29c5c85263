// Brings a chick to life: it fidgets, gulps, digests and flies.
import browser
import math { pi, tau }
import ../chick { feathers_from }
import ../game { Beak, Game }
import ./chicks { Look, down, draw_chick }
import ./geometry { Point, blend, scatter, smooth }
import ./layout { Layout }
import ./lettering { Bubble, draw_cheer }
import ./motion { Pose, digesting_seconds }
import ./paint { Color, Pen, leaf, placed }

pub data Bird {
  game: read Game,
  beak: Beak,
  pose: Pose,
  layout: Layout,
  clock: F64,
  robin: Point,
  is_aimed_at: Bool,
  is_refusing: Bool,
}

// Each chick has its own rhythm, so that they don't move in step. This goes from -1 to 1.
fn Bird.wave(self, speed: F64) -> F64 {
  (@clock * speed * (1.0 + 0.07 * F64(Int(@beak))) + 1.7 * F64(Int(@beak))).sin()
}

fn Bird.is_asleep(self) -> Bool {
  ending = @game.ending()
  ending == :too_hungry(@beak) or (ending == :nightfall and not @game.has_fledged(@beak))
}

fn Bird.look(self) -> Look {
  is_blinking = @wave(1.4) > 0.996
  begging = @pose.gape * (0.45 + (0.2 + 0.3 * @pose.worry) * @wave(11.0))
  Look {
    growth: @pose.growth,
    worry: @pose.worry,
    gape: @pose.gape * (0.92 + 0.08 * @wave(6.0)),
    eyes_shut: is_blinking or @is_asleep() or 0.0 < @pose.since_gulp < 0.35,
    wing_lift: blend(begging, 0.9 + 0.7 * @wave(15.0), min(@pose.flight * 6.0, 1.0)),
    gaze: ((@robin.x - @layout.seat(@beak).x) / 150.0).clamp(-1.0, 1.0),
  }
}

fn Bird.place_in_nest(self) -> Point {
  stretch = if @is_aimed_at { 10.0 * @pose.gape } else { 0.0 }
  slump = if @is_asleep() { 16.0 } else { 0.0 }
  hop = 16.0 * (pi * min(@pose.since_digesting * 2.5, 1.0)).sin()
  @layout.seat(@beak).moved(0.0, 2.0 * @wave(2.5) + slump - stretch - hop)
}

// A fledgling circles the tree, behind the letters.
fn Bird.place_in_sky(self) -> Point {
  angle = @clock * 0.45 + tau * (F64(Int(@beak)) + 0.3) / 4.0
  Point {
    x: @layout.middle() + min(0.43 * @layout.width, 520.0) * angle.cos(),
    y: @layout.bubble(@beak).y - 10.0 + 50.0 * angle.sin() + 8.0 * @wave(4.0),
  }
}

pub fn Bird.draw(self, pen: Pen) {
  flight = smooth(@pose.flight)
  position =
    @place_in_nest().toward(@place_in_sky(), flight).moved(0.0, -70.0 * (pi * flight).sin())
  flying_size = if @game.ending() == :fledged { 0.7 } else { 0.4 }
  size = blend(blend(0.92, 1.14, @pose.growth), flying_size, flight)
  shake = if @is_refusing { 0.14 * @wave(38.0) } else { 0.0 }
  tremble = if @is_asleep() { 0.0 } else { 0.02 * @pose.worry * @wave(30.0) }
  squash = 0.14 * (-6.0 * @pose.since_gulp).exp() * (@pose.since_gulp * 20.0).sin()
  placed(pen, position, size, shake + tremble + 0.03 * @wave(1.0), () => {
    pen.scale(1.0 + squash, 1.0 - squash)
    draw_chick(pen, @beak, @look())
  })
}

pub fn Bird.draw_bubble(self, pen: Pen) {
  // The bubble has this chick's own letters, is gold just for a word, and offers only a letter that
  // the chick would take.
  claim Bubble.draw.calls.size == 1
  claim before Bubble.draw(bubble) {
    bubble.letters == @game.chick(@beak).letters
      and bubble.is_word == @game.chick(@beak).has_word()
      and bubble.offered == if @game.allows(:feed(@beak)) { @game.letter() } else { none }
  }

  chick = @game.chick(@beak)
  offered = if @game.allows(:feed(@beak)) { @game.letter() } else { none }
  bubble = Bubble { letters: chick.letters, offered, is_word: chick.has_word() }
  size = if @is_aimed_at and offered is not none { 1.08 } else { 1.0 }
  placed(pen, @layout.bubble(@beak), size, 0.0, () => bubble.draw(pen, @layout.column - 12.0))
}

// A puff of feathers, and the number that the meal has grown.
pub fn Bird.draw_digestion(self, pen: Pen) {
  progress = @pose.since_digesting / digesting_seconds
  if progress >= 1.0 { return }
  feathers = feathers_from(@game.chick(@beak).meals.last() else return)
  placed(pen, @layout.seat(@beak), 1.0, 0.0, () => {
    pen.global_alpha = 1.0 - progress.powi(3)
    for i in 0..6 + 4 * feathers {
      angle = -pi * scatter(i, 60)
      reach = 45.0 + (40.0 + 70.0 * scatter(i, 61)) * progress.sqrt()
      at = Point { x: reach * angle.cos(), y: reach * angle.sin() + 40.0 * progress.powi(2) }
      color = Color(if i % 3 == 0 { 0xee7433 } else { down(@beak) })
      leaf(pen, at, 19.0, angle + 3.0 * progress, color.css())
    }

    draw_cheer(pen, "+{feathers}", Point { x: 40.0, y: -40.0 - 40.0 * progress })
  })
}
