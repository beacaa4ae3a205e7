// Where the words and buttons lie, in windows of several shapes.
import shading { Vec2 }
import test_tabs { BoundingBox, BrowserTab, css }
import ./herd { sleeping_herd }
import ./lens { forest_zoom }
import ./nest { Nest }
import ./viewer { look, on_screen, open_page, pass_time, window_of }

with test_tabs

fn words_and_buttons(tab: BrowserTab) -> List<BoundingBox> {
  tab.bounding_boxes(css("header, .invitation, .ledger, .controls button"))
}

fn box_around(center: Vec2, radius: F32, zoom: F32, window: Vec2) -> BoundingBox {
  (left, top) = on_screen(center - radius, zoom: zoom, window: window)
  (right, bottom) = on_screen(center + radius, zoom: zoom, window: window)
  BoundingBox { x: left, y: top, width: right - left, height: bottom - top }
}

test "on a phone held sideways, the nine sleepers and the three eggs are in sight in both views" {
  set_time_limit(10m)
  (width, height) = each((780, 360), (667, 375))
  tab = open_page()
  tab.resize(width, height)
  sleepers = sleeping_herd()
    .map(dinosaur => dinosaur.foot() + dinosaur.row.up(dinosaur.along) * (dinosaur.size * 0.2))
  for zoom in [1, F32(forest_zoom)] {
    if zoom > 1 { tab.click("Forest") }
    pass_time(tab, 2s)
    look(tab)
    for at in sleepers + Nest().shells().map(shell => shell.center) {
      place = box_around(at, 0.001, zoom, window_of(tab))
      color = tab.color_at(css("canvas"), place.x, place.y)
      expect color.r > max(color.b, 120)
      expect words_and_buttons(tab).filter(box => box.overlaps(place)) == []
    }
  }
}
