// Finds the scene on the page, so that tests can look at it in the scene's own units.
import test_tabs { BrowserTab, css }
import ../game { Beak }
import ./geometry { Point }
import ./layout { Layout }

pub const canvas = css("canvas")

// This is out of date once the canvas has changed size.
pub fn layout_of(tab: BrowserTab) -> Layout {
  box = tab.bounding_box(canvas)
  Layout(box.width, box.height)
}

// The color, as in 0xfff8e7.
pub fn color_at(tab: BrowserTab, scene: Layout, point: Point) -> Int {
  color = tab.color_at(canvas, point.x * scene.scale, point.y * scene.scale)
  (color.r << 16) | (color.g << 8) | color.b
}

// This goes from 0 to 255.
pub fn lightness_at(tab: BrowserTab, scene: Layout, point: Point) -> Int {
  color = color_at(tab, scene, point)
  max(color >> 16, max((color >> 8) & 255, color & 255))
}

// The middle of a chick's body, in pixels from the window's corner.
pub fn seat_of(tab: BrowserTab, beak: Beak) -> Point {
  (box, scene) = (tab.bounding_box(canvas), layout_of(tab))
  Point { x: box.x + scene.seat(beak).x * scene.scale, y: box.y + scene.seat(beak).y * scene.scale }
}
