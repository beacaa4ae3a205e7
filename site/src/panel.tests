import test_tabs { BrowserTab, css }
import ./viewer {
  energy_shown, expect_no_light_yet, heading_shown, hurry_to_dawn, invitation, light_shown,
  open_page, pass_time, wish_shown,
}
import ./world { World }

with test_tabs

test "the invitation shows until the first flash, which comes within five seconds of Gusts" {
  set_time_limit(10m)
  tab = open_page()
  tab.click("Gusts")
  expect tab.is_visible(invitation)
  for _ in 0..50 {
    pass_time(tab, 100ms)
    expect tab.is_visible(invitation) == (light_shown(tab) == Tally {})
  }

  expect light_shown(tab) != Tally {}
}

test "one press of S wakes all nine, and the invitation isn't back when they sleep again" {
  set_time_limit(10m)
  tab = open_page()
  tab.press("s")
  pass_time(tab, 5s)
  expect tab.texts(css(".herd")) == ["9 of 9 dinosaurs awake"] and not tab.is_visible(invitation)

  pass_time(tab, 1m)
  expect tab.texts(css(".herd")) == ["0 of 9 dinosaurs awake"] and not tab.is_visible(invitation)
  expect tab.attribute("Gusts", "aria-pressed") == "false"
}

test "looking around leaves the sky dark, and so do the arrows while the explanation lists them" {
  set_time_limit(10m)
  tab = open_page()
  for key in ["f", "i", "o", "?", "left", "right"] { tab.press(key) }
  expect tab.is_visible("Squeeze its left side") and tab.is_visible("Squeeze its right side")

  tab.click("Close")
  pass_time(tab, 10s)
  expect_no_light_yet(tab)
}

test "Gusts says that it's off when it has just been clicked off, and has the focus" {
  set_time_limit(10m)
  tab = open_page()
  for _ in 0..2 { tab.click("Gusts") }
  expect tab.texts(css("button:focus")) == ["Gusts off"]
}

test "every switch says in a word whether it's on, wherever the focus is" {
  set_time_limit(10m)
  tab = open_page()
  for name in ["Gusts", "Forest", "Gusts", "Forest"] {
    tab.click(name)
    on = tab.texts(css(`[aria-pressed="true"]`))
    off = tab.texts(css(`[aria-pressed="false"]`))
    expect on.all(text => text.ends_with(" on")) and off.all(text => text.ends_with(" off"))
    expect on.size + off.size == 2
  }
}

test "the explanation opens at its beginning, even if it doesn't fit the window" {
  set_time_limit(10m)
  tab = open_page()
  for (width, height) in [(700, 330), (375, 550), (1280, 720)] {
    tab.resize(width, height)
    tab.click("How it works")
    expect tab.bounding_box(css("dialog h2")).y > tab.bounding_box(css("dialog")).y
    tab.press("escape")
  }
}

test "another night begins dark and calm at the same zoom, though keys are still repeating" {
  set_time_limit(20m)
  tab = open_page()
  hurry_to_dawn(tab)
  for key in ["f", "g"] { tab.press(key) }
  held = ["s", "left", "w", "o"]
  for key in held { tab.key_down(key) }
  pass_time(tab, 2s)
  tab.click("Another night")
  for _ in 0..30 {
    for key in held { tab.key_repeat(key) }
    pass_time(tab, 1s)
  }

  expect heading_shown(tab) == "Night 2 Egg 1 of 3" and not tab.is_visible("Another night")
  expect wish_shown(tab) == "dark on the left and green on the right"
  expect tab.texts(css(".herd")) == ["0 of 9 dinosaurs awake"] and tab.is_visible(invitation)
  expect light_shown(tab) == Tally {} and energy_shown(tab) == World.opening().belt.energy()
  expect tab.texts(css(`[aria-pressed="true"]`)) == ["Forest on"]

  for key in held { tab.key_up(key) }
  tab.key_down("right")
  pass_time(tab, 20s)
  expect heading_shown(tab) == "Night 2 Egg 2 of 3"

  // A key that has been pressed afresh repeats again.
  tab.key_up("right")
  tab.key_down("w")
  for _ in 0..25 {
    tab.key_repeat("w")
    pass_time(tab, 1s)
  }

  expect heading_shown(tab) == "Night 2 Egg 3 of 3"

  tab.reload()
  pass_time(tab, 100ms)
  expect heading_shown(tab) == "Night 1 Egg 1 of 3"
}

test "N begins another night only if it's pressed after dawn, with the explanation closed" {
  set_time_limit(20m)
  tab = open_page()
  tab.key_down("n")
  hurry_to_dawn(tab)
  tab.key_repeat("n")
  tab.key_up("n")
  for key in ["?", "n", "escape"] { tab.press(key) }
  expect heading_shown(tab) == "Night 1"

  // Lifting the space bar clicks the button that it was pressed on.
  tab.focus("Squeeze")
  tab.key_down("space")
  tab.press("n")
  tab.key_up("space")
  pass_time(tab, 5s)
  expect heading_shown(tab) == "Night 2 Egg 1 of 3" and light_shown(tab) == Tally {}
}
