// Draws the letters: loose ones on tiles, and each chick's word in a bubble.
import browser
import ../chick { Letter }
import ../wording { capital }
import ./geometry { Point }
import ./paint { Pen, ink, placed, polygon }

const tile_size = 60.0
const bubble_height = 46.0

fn choose_font(pen: Pen, size: F64) { pen.font = "bold {size}px 'Iowan Old Style', Georgia, serif" }

// A claim can name this function's calls, and not the browser's.
fn write(pen: Pen, text: Str, x: F64, y: F64) { pen.fill_text(text, x, y) }

fn slab(pen: Pen, width: F64, height: F64, drop: F64, color: Str) {
  pen.fill_style = color
  pen.begin_path()
  pen.round_rect(-width / 2.0, drop - height / 2.0, width, height, 14.0)
  pen.fill()
}

pub fn draw_tile(
  pen: Pen,
  letter: Letter,
  at: Point,
  size: F64,
  angle: F64 = 0.0,
  is_pale: Bool = false,
) {
  claim write.calls.size == 1
  claim before write(_, text) { text.bytes == [u8(letter) - 32] }

  (edge, face, lettering) = if is_pale {
    ("#d5dbd0", "#fff", "#767370")
  } else {
    ("#9a7040", "#fff8e7", ink)
  }

  placed(pen, at, size, angle, () => {
    slab(pen, tile_size + 4.0, tile_size + 8.0, 2.0, edge)
    slab(pen, tile_size, tile_size, 0.0, face)
    choose_font(pen, 44.0)
    pen.text_align = :center
    pen.fill_style = lettering
    write(pen, capital(letter), 0.0, 15.5)
  })
}

// `offered` is the robin's letter, if the chick would take it. It's shown faintly after the others.
pub data Bubble { letters: Str, offered: Letter?, is_word: Bool }

pub fn Bubble.draw(self, pen: Pen, room: F64) {
  claim @letters == "" or any write(_, text) returned _ { text == @letters.upper_ascii() }
  claim if @offered is some(letter) {
    any write(_, text) returned _ { text.bytes == [u8(letter) - 32] }
  }

  (held, offered) = (@letters.upper_ascii(), @offered.map(capital) else "")
  if held == "" and offered == "" { return }
  choose_font(pen, 31.0)
  (held_width, offered_width) = (pen.measure_text(held).width, pen.measure_text(offered).width)
  text_width = held_width + offered_width

  // A long word is squeezed to fit its column.
  squeeze = min((room - 16.0) / text_width, 1.0)
  @draw_balloon(pen, (text_width * squeeze + 26.0).clamp(bubble_height, room))
  pen.scale(squeeze, squeeze.sqrt())
  pen.translate(held_width - text_width / 2.0, 10.5)
  pen.text_align = :right
  pen.fill_style = ink
  write(pen, held, 0.0, 0.0)
  pen.text_align = :left
  pen.fill_style = "rgb(58 42 30 / 0.33)"
  write(pen, offered, 1.0, 0.0)
  pen.fill_rect(1, 4, offered_width, 2)
}

// A finished word's balloon is gold.
fn Bubble.draw_balloon(self, pen: Pen, width: F64) {
  (face, edge) = if @is_word { ("#ffd75e", "#c98f1b") } else { ("#fff", "rgb(58 42 30 / 0.22)") }
  slab(pen, width, bubble_height, 3.0, edge)
  slab(pen, width, bubble_height, 0.0, face)
  polygon(pen, [(-8.0, 22.0), (8.0, 22.0), (0.0, 33.0)], face)
}

pub fn draw_cheer(pen: Pen, text: Str, at: Point) {
  choose_font(pen, 38.0)
  pen.text_align = :center
  pen.line_width = 7
  pen.line_join = :round
  pen.stroke_style = "#fff"
  pen.stroke_text(text, at.x, at.y)
  pen.fill_style = "#c4501b"
  pen.fill_text(text, at.x, at.y)
}
