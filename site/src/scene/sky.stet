// The sky is the day's clock: the sun crosses it as the letters run out.
import browser
import math { pi }
import ../weather { Weather }
import ./geometry { Point, blend, scatter, smooth }
import ./layout { Layout }
import ./paint { Color, Pen, curve, disc, leaf, oval, placed }

// The sky's colors at even steps from morning to night.
const overhead = [0x7cc0e8, 0x62b4ec, 0x5eaeea, 0x6aa6dc, 0x7b7fc0, 0x1d2550]
const horizon = [0xffe9c4, 0xe2f4f4, 0xdff2f7, 0xffe6b0, 0xffab78, 0x5d4a80]

pub table wind(weather: Weather) -> F64 {
  :sunny  => 1.0
  :breezy => 3.0
  :stormy => 5.0
}

table gloom(weather: Weather) -> F64 {
  :sunny  => 0.0
  :breezy => 0.12
  :stormy => 0.6
}

// `hour` goes from 0 in the morning to 1 at night, and `clock` counts seconds.
pub data Sky { weather: Weather, hour: F64, clock: F64 }

fn Sky.color(self, steps: [Int]) -> Color {
  position = @hour * F64(steps.size - 1)
  step = position.floor().to_int_clamped(0, steps.size - 2)
  clear = Color(steps[step]).mixed(Color(steps[step + 1]), position - F64(step))
  clear.mixed(Color(0x66728a), gloom(@weather) * (1.0 - @darkness()))
}

fn Sky.darkness(self) -> F64 { smooth((@hour - 0.75) * 4.0) }

pub fn Sky.draw(self, pen: Pen, layout: Layout) {
  gradient = pen.create_linear_gradient(0, 0, 0, layout.ground())
  gradient.add_color_stop(0, @color(overhead).css())
  gradient.add_color_stop(0.85, @color(horizon).css())
  pen.fill_style = gradient
  pen.fill_rect(0, 0, layout.width, layout.height)
  @draw_stars(pen, layout)
  @draw_sun(pen, layout)
  @draw_clouds(pen, layout)
  @draw_hills(pen, layout, 165.0, 0x6fae8e, 0.55)
  @draw_hills(pen, layout, 105.0, 0x5a9c62, 0.25)
  match @weather {
    :sunny => {}
    :breezy => @draw_blown_leaves(pen, layout)
    :stormy => @draw_rain(pen, layout)
  }
}

fn Sky.draw_stars(self, pen: Pen, layout: Layout) {
  if @darkness() == 0.0 { return }
  for i in 0..70 {
    glow = Color(0xfff8dc).css(@darkness() * (0.7 + 0.3 * (@clock * 2.0 + F64(i)).sin()))
    disc(pen, scatter(i, 1) * layout.width, scatter(i, 2) * layout.rim(), 0.7 + scatter(i, 3), glow)
  }
}

fn Sky.draw_sun(self, pen: Pen, layout: Layout) {
  x = layout.width * blend(0.09, 0.95, @hour)
  y = blend(layout.rim() + 40.0, 75.0, (pi * blend(0.22, 1.0, @hour)).sin())
  color = Color(0xfff3b0).mixed(Color(0xff9550), smooth(@hour * 2.5 - 1.4))
  brightness = 1.0 - gloom(@weather)
  for ring in 0..3 {
    disc(pen, x, y, 46.0 + 17.0 * F64(ring), color.css(0.16 * brightness))
  }

  disc(pen, x, y, 34.0, color.css(brightness))
}

fn Sky.draw_clouds(self, pen: Pen, layout: Layout) {
  whiteness = 0.6 * (1.0 - gloom(@weather)) * (1.0 - @darkness())
  color = @color(horizon).mixed(@color(overhead), 0.4).mixed(Color(0xffffff), whiteness).css()
  span = layout.width + 300.0
  for i in 0..(span / 330.0 + wind(@weather)).to_int_clamped() {
    drift = @clock * wind(@weather) * (2.0 + 3.0 * scatter(i, 4))
    x = (F64(i) * 0.382 * span + drift).floor_mod(span) - 150.0
    y = blend(80.0, layout.rim() - 90.0, scatter(i, 5))
    placed(pen, Point { x, y }, 0.55 + 0.5 * scatter(i, 6), 0.0, () => {
      oval(pen, 0.0, 8.0, 88.0, 17.0, color)
      disc(pen, -34.0, -4.0, 23.0, color)
      disc(pen, 2.0, -14.0, 33.0, color)
      disc(pen, 40.0, -1.0, 20.0, color)
    })
  }
}

// Hills that are further off have more `haze`.
fn Sky.draw_hills(self, pen: Pen, layout: Layout, rise: F64, color: Int, haze: F64) {
  shade = Color(color).mixed(Color(0x16283a), @darkness() * 0.8 + gloom(@weather) * 0.3)
  pen.fill_style = shade.mixed(@color(horizon), haze).css()
  pen.begin_path()
  pen.move_to(0, layout.height)
  for step in 0..=60 {
    x = layout.width * F64(step) / 60.0
    swell = 20.0 * (x / 170.0 + rise).sin() + 8.0 * (x / 67.0 + 2.0 * rise).sin()
    pen.line_to(x, layout.height - rise + swell)
  }

  pen.line_to(layout.width, layout.height)
  pen.fill()
}

fn Sky.draw_blown_leaves(self, pen: Pen, layout: Layout) {
  for i in 0..9 {
    x = (scatter(i, 7) * layout.width + @clock * (70.0 + 60.0 * scatter(i, 8))).floor_mod(
      layout.width + 40.0
    )
    y = scatter(i, 9) * layout.rim() + 24.0 * (@clock + F64(i)).sin()
    leaf(pen, Point { x: x - 20.0, y }, 17.0, @clock * 2.0 + F64(i), "#8dba55")
  }
}

fn Sky.draw_rain(self, pen: Pen, layout: Layout) {
  for i in 0..80 {
    y = (scatter(i, 10) * layout.height + @clock * (380.0 + 160.0 * scatter(i, 11))).floor_mod(
      layout.height
    )
    top = Point { x: (scatter(i, 12) * layout.width + y * 0.25).floor_mod(layout.width), y }
    curve(pen, top, top.moved(4.0, 16.0), 0.0, 1.3, "rgb(235 243 255 / 0.45)")
  }
}
