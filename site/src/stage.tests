import test_tabs { BrowserTab, css, open_tab, wait }
import ./game { Beak }
import ./scene/geometry { Point }
import ./scene/layout { Layout }

test "the day starts with a blue sky" with test_tabs {
  tab = open_tab("/")
  wait(100ms)
  sky = tab.color_at(css("canvas"), 1000.0, 90.0)
  expect sky.a == 255 and sky.b > 200 and sky.b > sky.r
}

test "the robin's letter is on a tile, and the chicks sit in their own colors" with test_tabs {
  tab = open_tab("/")
  wait(100ms)
  box = tab.bounding_box(css("canvas"))
  layout = Layout(box.width, box.height)
  expect color_at(tab, layout, layout.queue(0.0).moved(24.0, 0.0)) == 0xfff8e7
  expect Beak.all.map(beak => color_at(tab, layout, layout.seat(beak).moved(0.0, -38.0)))
    == [0xffd45e, 0xffab91, 0xb5d97a, 0x9fd0f0]
}

fn color_at(tab: BrowserTab, layout: Layout, point: Point) -> Int {
  color = tab.color_at(css("canvas"), point.x * layout.scale, point.y * layout.scale)
  (color.r << 16) | (color.g << 8) | color.b
}
