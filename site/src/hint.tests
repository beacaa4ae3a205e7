// Does just what the page says and shows, with one finger.
import shading { Vec2, vec2 }
import test_tabs { BoundingBox, BrowserTab, becomes_true, css }
import ./field { Drag }
import ./finger { hatches_in_30_seconds, wish_for }
import ./lens { Lens, forest_zoom }
import ./sky { Sky }
import ./viewer {
  drag_along, heading_shown, hurry_to_dawn, keys_through_every_wish, open_page, pass_time, put_down,
  window_of, windows, words_and_buttons,
}
import ./world { World }

with test_tabs

// In pixels.
data Shown { arrow: (Vec2, Vec2)?, ring: Vec2? }

fn middle_of(tab: BrowserTab, mark: Str) -> Vec2? {
  if tab.count(css(".marks .{mark}")) == 0 { return none }
  box = tab.bounding_box(css(".marks .{mark}"))
  vec2(F32(box.x + box.width / 2.0), F32(box.y + box.height / 2.0))
}

fn marks_shown(tab: BrowserTab) -> Shown {
  ring = middle_of(tab, "ring")
  dot = middle_of(tab, "dot") else return Shown { arrow: none, ring }
  middle = middle_of(tab, "arrow") else panic("the dot has no arrow")
  Shown { arrow: (dot, middle * 2 - dot), ring }
}

fn hint_shown(tab: BrowserTab) -> Text { tab.texts(css(".hint"))[0] }

fn marks_to_the_pixel(tab: BrowserTab) -> Shown {
  shown = marks_shown(tab)
  Shown {
    arrow: shown.arrow.map(((dot, tip)) => (rounded(dot), rounded(tip))),
    ring: shown.ring.map(rounded),
  }
}

fn rounded(at: Vec2) -> Vec2 { vec2(at.x.round(), at.y.round()) }

test "at 1200×750, the first arrow crosses the pole, and green beside red has a mark on each side" {
  set_time_limit(10m)
  tab = open_page()
  tab.resize(1200, 750)
  expect marks_to_the_pixel(tab) == Shown { arrow: (vec2(472, 212), vec2(728, 212)), ring: none }

  for _ in 0..2 { tab.press("r") }
  expect marks_to_the_pixel(tab)
    == Shown { arrow: (vec2(281, 324), vec2(281, 507)), ring: vec2(919, 324) }
}

test "there are no marks at dawn, and the second night's first arrow is on the right" {
  set_time_limit(20m)
  tab = open_page()
  tab.resize(1200, 750)
  hurry_to_dawn(tab)
  expect marks_shown(tab) == Shown { arrow: none, ring: none }

  tab.press("n")
  expect marks_to_the_pixel(tab) == Shown { arrow: (vec2(919, 324), vec2(919, 452)), ring: none }
}

test "at 780×360, the drag that's hinted at hatches green beside dark" {
  set_time_limit(10m)
  tab = open_page()
  tab.resize(780, 360)
  tab.press("r")
  drag_along(tab, :finger, marks_shown(tab).arrow else panic("there's no arrow"))
  expect becomes_true(30s, () => heading_shown(tab) == "Night 1 Egg 2 of 3")

  // The marks move on to the next egg's wish.
  expect hint_shown(tab) == "Hold a finger still on the ring, or hold W."
  var world = World.opening()
  wish_for(edit world, Sky { left: :red, right: :red })
  expect_true_hint(tab, world, marks_shown(tab), 1)
}

test "an upright phone is told to turn for red beside dark, and then where to hold the finger" {
  set_time_limit(10m)
  tab = open_page()
  tab.resize(390, 780)
  for key in ["l", "l", "r"] { tab.press(key) }
  expect hint_shown(tab) == "Out of a finger's reach. Turn the screen or change the wish."
  expect marks_shown(tab) == Shown { arrow: none, ring: none }

  tab.resize(780, 360)
  expect hint_shown(tab) == "Hold a finger still on the ring."
  put_down(tab, :finger, marks_shown(tab).ring else panic("there's no ring"))
  expect becomes_true(30s, () => heading_shown(tab) == "Night 1 Egg 2 of 3")
}

// The hint speaks of just the marks that are there, they're in plain sight, and doing as they show
// hatches the egg. A copy of the world plays them, since the page would take an hour.
fn expect_true_hint(tab: BrowserTab, world: World, shown: Shown, zoom: F32) {
  (hint, window) = (hint_shown(tab), window_of(tab))
  expect hint.contains("arrow") == (shown.arrow is not none)
  expect hint.contains("ring") == (shown.ring is not none)

  covered = words_and_buttons(tab)
  for mark in tab.bounding_boxes(css(".marks :is(circle, path)")) {
    expect 0.0 <= mark.x and mark.x + mark.width <= F64(window.x)
    expect 0.0 <= mark.y and mark.y + mark.height <= F64(window.y)
    expect covered.filter(box => box.overlaps(mark)) == []
  }

  lens = Lens(zoom: zoom)
  drag = shown.arrow.map(((from, to)) => Drag {
    from: lens.point_under(from, window),
    to: lens.point_under(to, window),
  })

  expect hatches_in_30_seconds(world, drag, shown.ring.map(ring => lens.point_under(ring, window)))
}

fn is_red_beside_dark(wish: Sky) -> Bool {
  wish == Sky { left: :red, right: :dark } or wish == Sky { left: :dark, right: :red }
}

test "in every window and both views, each wish's marks hatch it, or its hint says what to do" {
  set_time_limit(30m)
  zoom = each(F32(1), F32(forest_zoom))
  tab = open_page()
  if zoom > 1 { tab.press("f") }
  pass_time(tab, 2s)
  var world = World.opening()
  for (width, height) in windows[..] + [(1920, 950)] {
    tab.resize(width, height)
    for key in keys_through_every_wish {
      tab.press(key)
      world.change_wish(if key == "l" { :left } else { :right })
      shown = marks_shown(tab)
      if shown.arrow is not none or shown.ring is not none {
        expect_true_hint(tab, world, shown, zoom)
        continue
      }

      // The other view's turn shows that leaving the forest, or turning the screen, is enough.
      expect world.nest.wish() is some(wish) and is_red_beside_dark(wish)
      if height > width {
        expect hint_shown(tab) == "Out of a finger's reach. Turn the screen or change the wish."
      } else {
        expect zoom > 1 and hint_shown(tab) == "Out of a finger's reach. Leave the forest."
      }
    }
  }
}

test "in the Forest view, red beside dark says to leave it, and elsewhere to zoom out or widen" {
  set_time_limit(10m)
  tab = open_page()
  tab.resize(1200, 750)
  for key in ["l", "l", "r", "f"] { tab.press(key) }
  expect hint_shown(tab) == "Out of a finger's reach. Leave the forest."
  tab.click("Forest")
  expect hint_shown(tab) == "Hold a finger still on the ring."

  tab.resize(1024, 768)
  tab.press("i")
  expect hint_shown(tab) == "Out of a finger's reach. Zoom out."
  tab.resize(720, 740)
  expect hint_shown(tab) == "Out of a finger's reach. Widen the window or change the wish."
}

test "the gusts have to stop for any wish but green on both sides" {
  set_time_limit(10m)
  tab = open_page()
  tab.press("g")
  expect hint_shown(tab) == "Drag from the dot to the arrow's tip and hold, or hold S."
  tab.press("r")
  expect hint_shown(tab) == "Turn the gusts off first, since they make both sides green."
  expect marks_shown(tab) == Shown { arrow: none, ring: none }

  tab.click("Gusts")
  expect hint_shown(tab) == "Drag from the dot to the arrow's tip and hold, or hold ←."
}

test "in a small phone's Forest view, a drag and two taps in turn hatch red beside green" {
  set_time_limit(10m)
  tab = open_page()
  tab.resize(667, 375)
  for key in ["f", "l", "l"] { tab.press(key) }
  pass_time(tab, 2s)
  expect hint_shown(tab)
    == "Drag along the arrow, hold 2 seconds, tap the ring twice and repeat, or hold → and W."

  shown = marks_shown(tab)
  for _ in 0..10 {
    drag_along(tab, :finger, shown.arrow else panic("there's no arrow"))
    pass_time(tab, 2s)
    tab.finger_up()
    for _ in 0..2 {
      put_down(tab, :finger, shown.ring else panic("there's no ring"))
      tab.finger_up()
      pass_time(tab, 500ms)
    }

    if heading_shown(tab) == "Night 1 Egg 2 of 3" { break }
    expect marks_shown(tab).ring is some(ring)
      and shown.ring is some(first)
      and (ring - first).length() < 1
  }

  expect heading_shown(tab) == "Night 1 Egg 2 of 3"
}
