// Draws the letters: loose ones on tiles, and each chick's word in a bubble.
import browser
import ../chick { Letter }
import ./geometry { Point }
import ./paint { Pen, ink, placed, polygon }

const tile_size = 60.0
const bubble_height = 46.0
const widest_letter = 25.0

fn write(pen: Pen, text: Str, x: F64, size: F64, color: Str, room: F64) {
  pen.font = "bold {size}px 'Iowan Old Style', Georgia, serif"
  pen.text_align = :center
  pen.fill_style = color

  // This centers a capital on the origin's line.
  pen.fill_text(text.upper_ascii(), x, size * 0.35, max_width: room)
}

fn slab(pen: Pen, width: F64, height: F64, drop: F64, color: Str) {
  pen.fill_style = color
  pen.begin_path()
  pen.round_rect(-width / 2.0, drop - height / 2.0, width, height, 14.0)
  pen.fill()
}

pub fn draw_tile(pen: Pen, letter: Letter, at: Point, size: F64, angle: F64 = 0.0) {
  placed(pen, at, size, angle, () => {
    slab(pen, tile_size + 4.0, tile_size + 8.0, 2.0, "#9a7040")
    slab(pen, tile_size, tile_size, 0.0, "#fff8e7")
    write(pen, "{Char(letter)}", 0.0, 44.0, ink, tile_size)
  })
}

// `offered` is the robin's letter, if the chick would take it. It's shown faintly after the others.
pub data Bubble { letters: Str, offered: Letter?, is_word: Bool }

pub fn Bubble.draw(self, pen: Pen, room: F64) {
  count = F64(@letters.size + (if @offered is none { 0 } else { 1 }))
  if count == 0.0 { return }
  step = min(widest_letter, (room - 18.0) / count)
  width = count * step + 22.0
  (face, edge) = if @is_word { ("#ffd75e", "#c98f1b") } else { ("#fff", "rgb(58 42 30 / 0.22)") }
  slab(pen, width, bubble_height, 3.0, edge)
  slab(pen, width, bubble_height, 0.0, face)
  polygon(pen, [(-8.0, 22.0), (8.0, 22.0), (0.0, 33.0)], face)

  first = (1.0 - count) * step / 2.0
  size = min(30.0, step * 1.45)
  for i, letter in @letters.bytes {
    write(pen, "{Char(letter)}", first + F64(i) * step, size, ink, step)
  }

  if @offered is some(letter) {
    write(pen, "{Char(letter)}", -first, size, "rgb(58 42 30 / 0.3)", step)
    pen.fill_rect(-first - step * 0.4, 15.0, step * 0.8, 2.0)
  }
}
