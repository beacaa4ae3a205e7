// Where the words and buttons lie, in windows of several shapes.
import shading { Vec2 }
import test_tabs { BoundingBox, BrowserTab, css, role }
import ./herd { Dinosaur, sleeping_herd }
import ./lens { forest_zoom }
import ./nest { Nest }
import ./shells { shells_in }
import ./skeleton { Skeleton }
import ./viewer {
  heading_shown, hold_until_hatched, hurry_to_dawn, keys_through_every_wish, light_shown, look,
  on_screen, open_page, pass_time, window_of, windows, wish_shown, words_and_buttons,
}

with test_tabs

fn box_around(center: Vec2, radius: F32, zoom: F32, window: Vec2) -> BoundingBox {
  low = on_screen(center - radius, zoom: zoom, window: window)
  high = on_screen(center + radius, zoom: zoom, window: window)
  (left, top) = (F64(low.x), F64(low.y))
  BoundingBox { x: left, y: top, width: F64(high.x) - left, height: F64(high.y) - top }
}

test "on a phone held sideways, the nine sleepers and the three eggs are in sight in both views" {
  set_time_limit(10m)
  (width, height) = each((780, 360), (667, 375))
  tab = open_page()
  tab.resize(width, height)
  sleepers = sleeping_herd()
    .map(dinosaur => dinosaur.foot() + dinosaur.row.up(dinosaur.along) * (dinosaur.size * 0.2))
  for zoom in [1, F32(forest_zoom)] {
    if zoom > 1 { tab.click("Forest") }
    pass_time(tab, 2s)
    look(tab)
    for at in sleepers + shells_in(Nest(1)).map(shell => shell.center) {
      place = box_around(at, 0.001, zoom, window_of(tab))
      color = tab.color_at(css("canvas"), place.x, place.y)
      expect color.r > max(color.b, 120)
      expect words_and_buttons(tab).filter(box => box.overlaps(place)) == []
    }
  }
}

fn hatchlings() -> List<Dinosaur> {
  var nest = Nest(1), hatched = List<Dinosaur>()
  while nest.wish() is some(wish) {
    if nest.bask(wish) is some(hatchling) { hatched.push(hatchling) }
  }

  hatched
}

// A circle around each egg at its largest, and around each joint of each dinosaur and hatchling,
// lying down and gazing up, and facing each way, at home and at both ends of its range.
fn whereabouts() -> List<(Vec2, F32)> {
  var circles = shells_in(Nest(1)).map(shell => (shell.center, F32(0.07)))
  for resting in sleeping_herd() + hatchlings() {
    for k in 0..12 {
      (awake, facing) = (F32(k % 2), F32(k / 2 % 2 * 2 - 1))
      along = resting.home + herd.range * F32(k / 4 - 1)
      dinosaur = Dinosaur { ..resting, along, standing: awake, gazing: awake, facing }
      up = dinosaur.row.up(along) * dinosaur.size
      for bone in Skeleton.of(dinosaur, 0).bones {
        joint = dinosaur.foot() + up * bone.to.y + up.perpendicular() * bone.to.x
        circles.push((joint, bone.from_radius * dinosaur.size))
      }
    }
  }

  circles
}

fn expect_clear_of_the_forest(boxes: [BoundingBox], window: Vec2) {
  for box in boxes {
    expect 0.0 <= box.x and box.x + box.width <= F64(window.x)
    expect 0.0 <= box.y and box.y + box.height <= F64(window.y)
  }

  for zoom in [1, F32(forest_zoom)] {
    places = whereabouts().map(((center, radius)) => box_around(center, radius, zoom, window))
    expect boxes.filter(box => places.any(place => place.overlaps(box))) == []
  }
}

fn expect_tidy_in_every_window(tab: BrowserTab, sizes: [(Int, Int)] = windows) {
  for (width, height) in sizes {
    tab.resize(width, height)
    boxes = words_and_buttons(tab)
    expect_clear_of_the_forest(boxes, window_of(tab))
    for k, box in boxes { expect boxes[..k].filter(other => other.overlaps(box)) == [] }
    expect not tab.overflows_horizontally(
      css(".ledger, .controls button, .wish-card, .wish-card :is(p, button)")
    )
    expect_tidy_card(tab)

    figures = tab.bounding_boxes(css(".ledger li"))
    expect figures.size == 4 and figures.all(figure => figure.height >= 16.0)
  }

  // A small window is quicker to run.
  tab.resize(640, 400)
}

fn expect_tidy_card(tab: BrowserTab) {
  card = tab.bounding_box(css(".wish-card"))
  parts = tab.bounding_boxes(css(".wish-card :is(h2, p, button), .wish svg, .warmth span"))
  for k, part in parts {
    expect part.height >= 14.5 and parts[..k].filter(other => other.overlaps(part)) == []
    expect card.x <= part.x and part.x + part.width <= card.x + card.width
    expect card.y <= part.y and part.y + part.height <= card.y + card.height
  }
}

test "no words or buttons cover a dinosaur, an egg or each other, even with counts of five digits" {
  set_time_limit(20m)
  tab = open_page()
  expect_tidy_in_every_window(tab)
  while min(light_shown(tab).red, light_shown(tab).green) < 10_000 {
    tab.press("s")
    pass_time(tab, 2s)
  }

  expect_tidy_in_every_window(tab)
}

test "nothing is covered by any wish that the viewer can choose, and its buttons stay put" {
  set_time_limit(20m)
  tab = open_page()
  buttons = boxes_in_every_window(tab, css(".wish button"))
  expect buttons.all(pair => pair.size == 2 and pair.all(box => min(box.width, box.height) >= 44.0))

  var wishes = Set<Text>()
  for key in keys_through_every_wish {
    tab.press(key)
    wishes.add(wish_shown(tab))
    expect_tidy_in_every_window(tab)
    expect boxes_in_every_window(tab, css(".wish button")) == buttons
  }

  expect wishes.size == 8
}

// They include the heights on each side of a change of layout.
const sideways_heights = [280, 293, 320, 344, 345, 400, 440]
const upright_shapes = [1.475, 1.6, 1.75, 1.9, 1.91, 2.2]

test "a phone's window is clear at any height that the browser's bars leave it" {
  set_time_limit(20m)
  tab = open_page()

  // This wish has the longest words.
  for _ in 0..2 { tab.press("r") }
  for width in [667, 780, 932] {
    expect_tidy_in_every_window(
      tab,
      sizes: sideways_heights
        .filter(height => height * 16 <= width * 9)
        .map(height => (width, height)),
    )
  }

  for width in [375, 390, 430] {
    expect_tidy_in_every_window(
      tab,
      sizes: upright_shapes.map(shape => (width, (F64(width) * shape).to_int_clamped())),
    )
  }
}

test "the card holds its buttons and words in a window that's only 320 pixels wide" {
  set_time_limit(10m)
  tab = open_page()
  tab.resize(320, 568)
  for _ in 0..3 {
    tab.press("l")
    expect_tidy_card(tab)
    expect not tab.bounding_box(css(".wish-card")).overlaps(tab.bounding_box(css(".invitation")))
  }
}

fn boxes_in_every_window(tab: BrowserTab, target: Str) -> List<List<BoundingBox>> {
  var boxes = List<List<BoundingBox>>()
  for (width, height) in windows {
    tab.resize(width, height)
    boxes.push(tab.bounding_boxes(target))
  }

  tab.resize(640, 400)
  boxes
}

test "Another night is never where a wish's buttons are, so a double click changes no wish" {
  set_time_limit(20m)
  tab = open_page()
  hurry_to_dawn(tab)
  again = boxes_in_every_window(tab, css(".again"))
  tab.click("Another night")
  for k, buttons in boxes_in_every_window(tab, css(".wish button")) {
    expect buttons.size == 2 and buttons.filter(box => box.overlaps(again[k][0])) == []
  }
}

// The keys that make each egg's wish.
const nights: List<List<List<Text>>> = [
  [["s"], ["w"], ["left"]],
  [["right"], ["w"], ["left", "w"]],
  [["right", "w"], ["left"], ["s"]],
]

test "nothing is covered by any wish, hatching or dawn in three nights, and then they come round" {
  set_time_limit(30m)
  tab = open_page()
  for night in nights {
    expect_tidy_in_every_window(tab)
    for keys in night {
      hold_until_hatched(tab, keys.map(key => key[..]))
      expect tab.is_visible("An egg has hatched!")
      expect_tidy_in_every_window(tab)
    }

    tab.click("Another night")
  }

  expect heading_shown(tab) == "Night 4 Egg 1 of 3"
  expect wish_shown(tab) == "green on both sides"
}

test "the first click on Gusts turns them on, after the mouse has rested on Squeeze" {
  set_time_limit(10m)
  (width, height) = each((1200, 750), (1024, 768))
  tab = open_page()
  tab.resize(width, height)
  tab.hover("Squeeze")
  pass_time(tab, 2s)
  expect tab.is_visible(role(:tooltip))

  gusts = tab.bounding_box("Gusts")
  tab.point_at(css("html"), gusts.x + gusts.width / 2.0, gusts.y + gusts.height / 2.0)
  tab.pointer_down()
  tab.pointer_up()
  expect tab.attribute("Gusts", "aria-pressed") == "true"
}

test "in no window does a tooltip cover the forest, a button or any words" {
  set_time_limit(20m)
  tab = open_page()
  for (width, height) in windows {
    tab.resize(width, height)
    for name in ["Squeeze", "Shake", "Gusts", "Forest"] {
      tab.hover(name)
      pass_time(tab, 500ms)
      tip = tab.bounding_box(role(:tooltip))
      expect_clear_of_the_forest([tip], window_of(tab))
      expect words_and_buttons(tab).filter(box => box.overlaps(tip)) == []
    }
  }
}
