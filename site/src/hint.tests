// Does just what the page says and shows, with one finger.
import shading { Vec2, vec2 }
import test_tabs { BrowserTab, becomes_true, css }
import ./viewer { open_page }

with test_tabs

// In pixels.
data Shown { arrow: (Vec2, Vec2)?, ring: Vec2? }

fn middle_of(tab: BrowserTab, mark: Str) -> Vec2? {
  if tab.count(css(".marks .{mark}")) == 0 { return none }
  box = tab.bounding_box(css(".marks .{mark}"))
  vec2(F32(box.x + box.width / 2.0), F32(box.y + box.height / 2.0))
}

fn marks_shown(tab: BrowserTab) -> Shown {
  ring = middle_of(tab, "ring")
  dot = middle_of(tab, "dot") else return Shown { arrow: none, ring }
  middle = middle_of(tab, "arrow") else panic("the dot has no arrow")
  Shown { arrow: (dot, middle * 2 - dot), ring }
}

fn hint_shown(tab: BrowserTab) -> Text { tab.texts(css(".hint"))[0] }

fn has_hatched(tab: BrowserTab) -> Bool { tab.texts(css(".wish-card h2 small")) == ["Egg 2 of 3"] }

fn put_finger_down(tab: BrowserTab, at: Vec2) {
  tab.finger_down(css("canvas"), F64(at.x), F64(at.y))
}

fn drag_finger(tab: BrowserTab, arrow: (Vec2, Vec2)) {
  put_finger_down(tab, arrow.0)
  tab.finger_move(css("canvas"), F64(arrow.1.x), F64(arrow.1.y))
}

test "at 780×360, the drag that's hinted at hatches green beside dark" {
  set_time_limit(10m)
  tab = open_page()
  tab.resize(780, 360)
  tab.press("r")
  drag_finger(tab, marks_shown(tab).arrow else (vec2(30, 180), vec2(70, 180)))
  expect becomes_true(30s, () => has_hatched(tab))
}

test "an upright phone is told to turn for red beside dark, and then where to hold the finger" {
  set_time_limit(10m)
  tab = open_page()
  tab.resize(390, 780)
  for key in ["l", "l", "r"] { tab.press(key) }
  expect hint_shown(tab) == "Out of a finger's reach. Turn the screen or change the wish."
  expect marks_shown(tab) == Shown { arrow: none, ring: none }

  tab.resize(780, 360)
  expect hint_shown(tab) == "Hold a finger still on the ring."
  put_finger_down(tab, marks_shown(tab).ring else panic("there's no ring"))
  expect becomes_true(30s, () => has_hatched(tab))
}
