// Paints one frame, from back to front.
import browser
import math { tau }
import ../game { Beak, Game }
import ./bird { Bird }
import ./chicks { down }
import ./geometry { Point, blend, scatter }
import ./layers { Layers }
import ./layout { Layout }
import ./lettering { draw_tile }
import ./motion { Motion }
import ./paint { Color, Pen, curve, leaf, placed }
import ./robin { draw_robin }
import ./sky { Sky, wind }
import ./toss { Source }
import ./tree

const held_size = 1.1
const coming_size = 0.76
const coughed_size = 0.6
const litter_size = 0.39

// `aim` is the chick that the pointer is on, and `refusing` is one that's shaking its head.
pub data Picture {
  game: read Game,
  motion: read Motion,
  layout: Layout,
  clock: F64,
  aim: Beak?,
  refusing: Beak?,
}

pub fn Picture.draw(self, pen: Pen, layers: Layers) {
  // No frame leaves out the grass, the letters in the air, the coming ones or a chick's bubble.
  claim Picture.draw_litter called and Picture.draw_tosses called and Picture.draw_coming called
  claim Picture.draw_robin_and_letter called
  claim every beak: Beak {
    any Bird.draw_bubble(bird) returned _ { bird.beak == beak and identical(bird.game, @game) }
  }

  sway = (@clock * (0.6 + 0.4 * wind(@game.weather))).sin()
  Sky { weather: @game.weather, hour: @motion.hour, clock: @clock }.draw(pen, @layout)
  pen.draw_image(layers.back, 0, 0, @layout.width, @layout.height)
  tree.draw_sprigs(pen, @layout, sway)
  for beak in Beak.all { @bird(beak).draw(pen) }
  @draw_coming(pen, sway)
  pen.draw_image(layers.front, 0, 0, @layout.width, @layout.height)
  if @game.is_won() { @draw_falling_feathers(pen) }
  @draw_litter(pen)
  for beak in Beak.all { @bird(beak).draw_bubble(pen) }
  @draw_tosses(pen)
  @draw_robin_and_letter(pen)
  for beak in Beak.all { @bird(beak).draw_digestion(pen) }
}

fn Picture.draw_falling_feathers(self, pen: Pen) {
  for i in 0..36 {
    swing = (@clock * 1.8 + F64(i)).sin()
    fall = scatter(i, 70) * @layout.height + @clock * (28.0 + 30.0 * scatter(i, 71))
    at = Point {
      x: scatter(i, 72) * @layout.width + 22.0 * swing,
      y: fall.floor_mod(@layout.ground()),
    }

    leaf(pen, at, 20.0, -0.6 * swing, Color(down(Beak.all[i % 4])).css())
  }
}

fn Picture.robin(self) -> Point {
  @layout.queue(0.0).moved(@motion.robin_offset.x, @motion.robin_offset.y)
}

fn Picture.bird(self, beak: Beak) -> Bird {
  Bird {
    game: @game,
    beak,
    pose: @motion.poses[Int(beak)],
    layout: @layout,
    clock: @clock,
    robin: @robin(),
    is_aimed_at: @aim == beak,
    is_refusing: @refusing == beak,
  }
}

fn litter_angle(index: Int) -> F64 { 0.5 * scatter(index, 50) - 0.25 }

fn Picture.draw_litter(self, pen: Pen) {
  // Each letter in the grass is drawn in its own place, unless it's still on its way there. Those
  // after the player's own drops are pale.
  claim draw_tile.calls.size <= @game.in_grass().size
  claim every i, letter in @game.in_grass() {
    @motion.tosses.any(toss => toss.route.target == :grass(i))
      or any draw_tile(_, drawn, at, size, _, is_pale) returned _ {
        drawn == letter
          and identical(at, @layout.litter(i))
          and identical(size, litter_size)
          and is_pale == (i >= @game.dropped().size)
      }
  }

  drop_count = @game.dropped().size
  for i, letter in @game.in_grass() {
    is_falling = @motion.tosses.any(toss => toss.route.target == :grass(i))
    if not is_falling {
      draw_tile(
        pen,
        letter,
        @layout.litter(i),
        litter_size,
        angle: litter_angle(i),
        is_pale: i >= drop_count,
      )
    }
  }
}

// The coming letters hang on threads. The newest is let down from the leaves.
fn Picture.draw_coming(self, pen: Pen, sway: F64) {
  claim draw_tile.calls.size == @game.coming().size
  claim before draw_tile(_, letter) { @game.coming().get(draw_tile.calls.size) == letter }

  for i, letter in @game.coming() {
    at = if i == 2 {
      @layout.queue(3.0).moved(0.0, -@motion.slide * (@layout.queue(3.0).y + 30.0))
    } else {
      @layout.queue(F64(i + 1) + @motion.slide)
    }

    curve(
      pen,
      Point { x: at.x, y: -40.0 },
      at.moved(2.0 * sway, 0.0),
      0.0,
      1.2,
      "rgb(255 255 255 / 0.75)",
    )
    draw_tile(pen, letter, at.moved(2.0 * sway, 0.0), coming_size, angle: -0.02 * sway)
  }
}

// A letter starts to fall at the size that it had. The first of a skip or of the leftovers is the
// robin's own.
table first_size(source: Source) -> F64 {
  :robin(_) or :skip(0) or :leftover(0) => held_size
  :skip(_) or :leftover(_)              => coming_size
  :cough(_)                             => coughed_size
}

fn Picture.draw_tosses(self, pen: Pen) {
  claim draw_tile.calls.size == @motion.tosses.size
  claim before draw_tile(_, letter) { @motion.tosses.get(draw_tile.calls.size)?.letter == letter }

  for toss in @motion.tosses {
    progress = toss.progress()
    is_leftover = toss.route.source is :leftover(_)
    (size, angle) = match toss.route.target {
      :beak(_) => (held_size * (1.0 - 0.85 * progress.powi(2)), 0.0)
      :grass(i) => (
        blend(first_size(toss.route.source), litter_size, progress),
        (litter_angle(i) - tau) * progress,
      )
    }

    draw_tile(pen, toss.letter, toss.position(@layout), size, angle: angle, is_pale: is_leftover)
  }
}

fn Picture.draw_robin_and_letter(self, pen: Pen) {
  claim (draw_tile called) == (@game.letters_left() > 0 and not @game.is_won())
  claim before draw_tile(_, letter) { @game.letter() == letter }

  bob = 3.0 * (@clock * 3.0).sin()
  if @game.letter() is some(letter) {
    at = @layout.queue(@motion.slide).moved(@motion.letter_offset.x, @motion.letter_offset.y + bob)
    draw_tile(pen, letter, at, blend(held_size, coming_size, @motion.slide))
  }

  placed(pen, @robin().moved(0.0, bob), 1.0, 0.0, () => draw_robin(pen, (@clock * 13.0).sin()))
}
