// Double clicks and double taps on the buttons.
import test_tabs { BrowserTab, css }
import ./viewer {
  Pointer, expect_no_light_yet, heading_shown, hurry_to_dawn, light_shown, open_page, pass_time,
  wish_shown,
}

with test_tabs

// `across` is how far along the button the presses land, from 0 to 1.
fn press_twice(tab: BrowserTab, button: Str, pointer: Pointer, across: F64 = 0.5) {
  tab.hover(button)
  box = tab.bounding_box(button)
  for _ in 0..2 {
    press_at(tab, box.x + across * box.width, box.y + box.height / 2.0, pointer)
    pass_time(tab, 200ms)
  }
}

fn is_explaining(tab: BrowserTab) -> Bool { tab.count(css("dialog")) > 0 }

// Presses whatever is at this place in the window.
fn press_at(tab: BrowserTab, x: F64, y: F64, pointer: Pointer) {
  layer = css(if is_explaining(tab) { "dialog" } else { "html" })
  corner = tab.bounding_box(layer)
  match pointer {
    :mouse => {
      tab.point_at(layer, x - corner.x, y - corner.y)
      tab.pointer_down()
      tab.pointer_up()
    }
    :finger => {
      tab.finger_down(layer, x - corner.x, y - corner.y)
      tab.finger_up()
    }
  }
}

test "a double click or tap on Another night begins it dark, with its usual wish" {
  set_time_limit(20m)
  tab = open_page()
  hurry_to_dawn(tab)
  press_twice(tab, "Another night", each(Pointer.mouse, :finger))
  pass_time(tab, 10s)
  expect_no_light_yet(tab)
  expect heading_shown(tab) == "Night 2 Egg 1 of 3"
  expect wish_shown(tab) == "dark on the left and green on the right"
}

test "a double click or tap on Close leaves the sky dark, and a tap a second later lights it" {
  set_time_limit(10m)
  pointer = each(Pointer.mouse, :finger)
  tab = open_page()
  tab.click("How it works")
  pass_time(tab, 1s)
  press_twice(tab, "Close", pointer)
  pass_time(tab, 10s)
  expect_no_light_yet(tab)

  tab.click("How it works")
  pass_time(tab, 1s)
  tab.hover("Close")
  close = tab.bounding_box("Close")
  for _ in 0..2 {
    press_at(tab, close.x + 20.0, close.y + 20.0, pointer)
    pass_time(tab, 1s)
  }

  pass_time(tab, 4s)
  expect light_shown(tab).red > 0
}

fn settings(tab: BrowserTab) -> List<Text> { tab.texts(css(".wish b, [aria-pressed]")) }

test "a double press only opens or closes the explanation, whatever then lies under it" {
  set_time_limit(20m)
  pointer = each(Pointer.mouse, :finger)
  tab = open_page()
  before = settings(tab)
  for (width, height) in [(375, 553), (667, 375)] {
    tab.resize(width, height)
    for across in [0.1, 0.35, 0.6, 0.9] {
      press_twice(tab, "How it works", pointer)
      pass_time(tab, 600ms)
      expect is_explaining(tab)

      press_twice(tab, "Close", pointer, across: across)
      pass_time(tab, 600ms)
      expect not is_explaining(tab) and settings(tab) == before
    }
  }

  // A press beside the explanation closes it too.
  tab.click("How it works")
  for _ in 0..2 { press_at(tab, 5.0, 180.0, pointer) }
  expect not is_explaining(tab)
  pass_time(tab, 5s)
  expect_no_light_yet(tab)
}

test "a button that stays counts both presses, and one that slips off it doesn't reach the field" {
  set_time_limit(10m)
  pointer = each(Pointer.mouse, :finger)
  tab = open_page()
  press_twice(tab, "Change left wish", pointer)
  press_twice(tab, "Forest", pointer)
  expect settings(tab) == ["red on the left and green on the right", "Gusts off", "Forest off"]

  for button in ["Change right wish", "Forest"] {
    box = tab.bounding_box(button)
    for y in [-4.0, 10.0] { press_at(tab, box.x + 25.0, box.y + box.height + y, pointer) }
  }

  pass_time(tab, 5s)
  expect_no_light_yet(tab)
}
