// Reads letters back from the canvas's pixels, as a player would. Fonts differ between machines, so
// it first learns each letter's shape from the tile on which that letter is coming next.
import test_tabs { BrowserTab, wait }
import ../helpers { journal_with, moves_until_dusk, open_game, sunny_game }
import ../wording { capital }
import ./geometry { Point }
import ./measuring { color_at, layout_of, lightness_at }

// A line of text is sampled on a grid. These are shares of the font's size.
const column_step = 0.05
const rows = [-0.7, -0.63, -0.56, -0.49, -0.42, -0.35, -0.26, -0.17, -0.09, -0.02]

// Each is about halfway from an ink to white: the usual one, a leftover's, and that of a bubble's
// faint letter.
const dark = 150
const pale = 185
const faint = 215

// Which rows of one column of the grid have ink.
type Column = List<Bool>

pub type Reader { pub readonly tab: BrowserTab, shapes: Map<Text, List<Column>> }

pub fn Reader.new() -> Reader {
  var reader = Reader { tab: open_game(), shapes: Map() }
  reader.tab.resize(1280, 800, pixel_ratio: 2.0)
  reader.tab.set_reduced_motion(true)
  for count in 0..moves_until_dusk.size {
    moves = moves_until_dusk[..count]
    letter = capital(sunny_game(moves).coming().first() else continue)
    if reader.shapes.has(letter) { continue }
    reader.show(moves)
    columns = reader.tile_columns(layout_of(reader.tab).queue(1.0), 0.76, 0.0)
    first = columns.find_where(column => column.has(true)) else panic("{letter}'s tile is blank")
    last = columns.find_last_where(column => column.has(true)) else first
    reader.shapes[letter] = columns[first..last + 1].list()
  }

  reader.tab.set_reduced_motion(false)
  reader
}

// Puts today's sunny game on the page, with these moves made.
pub fn Reader.show(self, moves: Str) {
  @tab.store(:unsent, "journal", journal_with(moves))
  wait(1s)
}

const cream = 0xfff8e7
const white = 0xffffff

// A tile's face is bare above its letter.
fn Reader.face(self, at: Point, size: F64) -> Int {
  color_at(@tab, layout_of(@tab), at.moved(0.0, -24.0 * size))
}

pub fn Reader.has_tile(self, at: Point, size: F64) -> Bool { @face(at, size) == cream }

pub fn Reader.has_pale_tile(self, at: Point, size: F64) -> Bool { @face(at, size) == white }

// The lightness of the darkest ink on a tile, from 0 to 255.
pub fn Reader.darkest_ink(self, at: Point, size: F64) -> Int {
  scene = layout_of(@tab)
  var darkest = 255
  for x in -14..=14 by 2 {
    for y in [-8.0, 0.0, 8.0] {
      darkest = min(darkest, lightness_at(@tab, scene, at.moved(F64(x) * size, y * size)))
    }
  }

  darkest
}

pub fn Reader.tile(self, at: Point, size: F64, angle: F64 = 0.0) -> Text {
  @spell(@tile_columns(at, size, angle))
}

// The letters in a bubble, with or without the faint one that's on offer.
pub fn Reader.bubble(self, at: Point, with_offer: Bool = false) -> Text {
  // A bubble is never wider than its chick's column.
  reach = (0.45 * layout_of(@tab).column / (31.0 * column_step)).to_int_clamped(0, 55)
  @spell(@columns(at.moved(0.0, 10.5), 31.0, 0.0, reach, if with_offer { faint } else { dark }))
}

fn Reader.tile_columns(self, at: Point, size: F64, angle: F64) -> List<Column> {
  baseline = at.moved(-15.5 * size * angle.sin(), 15.5 * size * angle.cos())
  @columns(baseline, 44.0 * size, angle, 11, if @face(at, size) == white { pale } else { dark })
}

// Samples `reach` columns on each side of the middle of a baseline.
fn Reader.columns(
  self,
  middle: Point,
  font_size: F64,
  angle: F64,
  reach: Int,
  limit: Int,
) -> List<Column> {
  scene = layout_of(@tab)
  List.filled_by(2 * reach + 1, i => rows.map(row => {
    (across, down) = (F64(i - reach) * column_step * font_size, row * font_size)
    point = middle.moved(
      across * angle.cos() - down * angle.sin(),
      across * angle.sin() + down * angle.cos(),
    )
    lightness_at(@tab, scene, point) < limit
  }))
}

data Spelling { text: Text, misfits: Int }

// Finds the run of letters and gaps that differs from the columns in the fewest samples.
fn Reader.spell(self, columns: [Column]) -> Text {
  var best = [Spelling { text: "", misfits: 0 }].list()
  for end in 1..=columns.size {
    gap = Spelling {
      ..best[end - 1],
      misfits: best[end - 1].misfits + columns[end - 1].count(is_ink => is_ink),
    }

    var options = [gap].list()
    for letter, shape in @shapes {
      // A letter may be tucked under the one before it, as in "AT", which hides its first columns.
      for hidden in 0..=3 {
        start = end - shape.size + hidden
        if not (0 <= start < end) { continue }
        options.push(Spelling {
          text: best[start].text + letter,
          misfits: best[start].misfits + hidden + misfits(shape[hidden..], columns[start..end]),
        })
      }
    }

    best.push(options.min_by(option => option.misfits) else panic("a gap is always an option"))
  }

  best[columns.size].text
}

fn misfits(shape: [Column], seen: [Column]) -> Int {
  var count = 0
  for x, column in shape {
    for y, is_ink in column {
      if is_ink != seen[x][y] { count += 1 }
    }
  }

  count
}
