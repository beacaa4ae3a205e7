// What the page makes of keys that go down, repeat and come up. keys.tests has what a held key does
// to the world.
import test_tabs { BrowserTab, becomes_true, css }
import ./belt { Tally }
import ./viewer {
  energy_shown, expect_no_light_yet, halves_shown, heading_shown, hurry_to_dawn, invitation,
  is_squeezed, light_shown, open_page, pass_time, settles, wish_shown,
}
import ./world { World }

with test_tabs

fn switches_shown(tab: BrowserTab) -> List<Text> { tab.texts(css("[aria-pressed]")) }

test "W and the left arrow hatch green beside red, whichever goes down first" {
  set_time_limit(10m)
  (first, second) = each(("w", "left"), ("left", "w"))
  tab = open_page()
  for _ in 0..2 { tab.press("r") }
  tab.key_down(first)
  pass_time(tab, 100ms)
  tab.key_down(second)

  // A keyboard repeats only the last key that went down.
  for _ in 0..30 {
    tab.key_repeat(second)
    pass_time(tab, 1s)
  }

  expect heading_shown(tab) == "Night 1 Egg 2 of 3"
}

test "an S that's put down hatches two eggs, with L and R pressed in between, and then is lifted" {
  set_time_limit(10m)
  tab = open_page()
  tab.key_down("s")
  pass_time(tab, 12s)
  expect heading_shown(tab) == "Night 1 Egg 1 of 3"
  expect becomes_true(6s, () => heading_shown(tab) == "Night 1 Egg 2 of 3")

  for key in ["l", "r"] { tab.press(key) }
  expect wish_shown(tab) == "green on both sides"
  expect becomes_true(20s, () => heading_shown(tab) == "Night 1 Egg 3 of 3")

  tab.key_up("s")
  pass_time(tab, 30s)
  expect halves_shown(tab) == ["dark", "dark"]
}

test "an arrow squeezes for as long as it's held, though other keys are pressed" {
  set_time_limit(10m)
  tab = open_page()
  (held, other) = each(("left", "right"), ("right", "left"))
  tab.key_down(held)
  for key in [other, "w"] { tab.press(key) }
  expect not settles(tab)

  tab.key_up(held)
  expect settles(tab)
}

type Interruption = explaining | leaving | command_key

test "a held arrow lets go when the explanation opens, or when its lift may not be heard" {
  set_time_limit(10m)
  tab = open_page()
  tab.key_down("left")
  expect is_squeezed(tab)

  match each(Interruption.explaining, :leaving, :command_key) {
    :explaining => tab.click("How it works")
    :leaving => {
      tab.hide()
      tab.show()
    }
    :command_key => tab.press("meta")
  }

  expect settles(tab)
}

test "a held key acts through every other key, and stops when it's lifted, even under Shift" {
  set_time_limit(20m)
  held = each("s", "w", "left", "right")
  tab = open_page()
  tab.key_down(held)
  for key in [
    "s", "w", "left", "right", "g", "g", "f", "i", "o", "l", "r", "n", "x", "tab", "alt",
  ] {
    if key != held { tab.press(key) }
  }

  if held is "s" | "w" { tab.press("meta") }
  tab.key_down("shift")
  expect not settles(tab)

  tab.key_up(held)
  expect settles(tab)
}

test "the explanation and leaving the window lift every held key, and repeats don't put one back" {
  set_time_limit(10m)
  held = ["s", "w", "left", "right"]
  tab = open_page()
  for key in held { tab.key_down(key) }
  expect is_squeezed(tab)

  if each(false, true) {
    for button in ["How it works", "Close"] { tab.click(button) }
  } else {
    tab.hide()
    tab.show()
  }

  for key in held { tab.key_repeat(key) }
  expect settles(tab)
}

test "the gusts stay off if their key is held a little too long" {
  set_time_limit(10m)
  tab = open_page()
  tab.press("g")
  tab.key_down("g")
  tab.key_repeat("g")
  tab.key_up("g")
  expect tab.attribute("Gusts", "aria-pressed") == "false"
}

test "whichever key is held down, the switches change once at the most" {
  set_time_limit(10m)
  tab = open_page()
  key = commands[each(0..commands.size)].keys
  switched_on = css(`[aria-pressed="true"]`)
  var seen: List<List<Text>> = [tab.texts(switched_on)]
  tab.key_down(key)
  for _ in 0..5 {
    seen.push(tab.texts(switched_on))
    tab.key_repeat(key)
  }

  changes = List.filled_by(5, k => seen[k] != seen[k + 1])
  expect changes.count(is_changed => is_changed) <= 1
}

test "a held L counts once, L and R wait for the explanation, and a reload forgets the change" {
  set_time_limit(10m)
  tab = open_page()
  tab.key_down("l")
  for _ in 0..20 {
    pass_time(tab, 100ms)
    tab.key_repeat("l")
    expect wish_shown(tab) == "dark on the left and green on the right"
  }

  tab.key_up("l")
  tab.click("How it works")
  for key in ["l", "r"] { tab.press(key) }
  expect tab.is_visible("Change the left half of the wish")
  tab.click("Close")
  expect wish_shown(tab) == "dark on the left and green on the right"

  tab.reload()
  pass_time(tab, 100ms)
  expect wish_shown(tab) == "green on both sides"
}

test "Enter or the space bar counts once, if it's held down on a button" {
  set_time_limit(10m)
  tab = open_page()
  tab.focus("Change right wish")
  for (key, look) in [("enter", "dark"), ("space", "red")] {
    tab.key_down(key)
    for _ in 0..4 { tab.key_repeat(key) }
    tab.key_up(key)
    expect wish_shown(tab) == "green on the left and {look} on the right"
  }
}

test "the second step of zoom turns Forest on, whether I is pressed again or repeats" {
  set_time_limit(10m)
  tab = open_page()
  whole_field = tab.bounding_box(css(".marks .dot"))
  tab.press("i")
  expect switches_shown(tab) == ["Gusts off", "Forest off"]
  tab.press("i")
  expect switches_shown(tab) == ["Gusts off", "Forest on"]

  // The hint's dot is at a place in the world, so it shows where the camera is.
  pass_time(tab, 2s)
  expect tab.bounding_box(css(".marks .dot")).x < whole_field.x - 20.0
  tab.press("f")
  expect switches_shown(tab) == ["Gusts off", "Forest off"]
  pass_time(tab, 2s)
  expect (tab.bounding_box(css(".marks .dot")).x - whole_field.x).abs() < 0.1

  tab.key_down("i")
  expect switches_shown(tab) == ["Gusts off", "Forest off"]
  tab.key_repeat("i")
  expect switches_shown(tab) == ["Gusts off", "Forest on"]
}

test "S, W, G and F do nothing while the explanation is open" {
  set_time_limit(10m)
  tab = open_page()
  for key in ["?", "s", "w", "g", "f"] { tab.press(key) }
  pass_time(tab, 6s)
  tab.press("escape")
  expect switches_shown(tab) == ["Gusts off", "Forest off"]
  expect_no_light_yet(tab)
}

test "S and L still wait for an explanation that's out of sight for want of a GPU" {
  set_time_limit(10m)
  tab = open_page()
  tab.press("?")
  tab.lose_gpu(missing_for: 5s)
  pass_time(tab, 3s)
  expect tab.is_visible("This page needs WebGPU.")

  // F shows that the page is hearing keys.
  for key in ["s", "l", "f"] { tab.press(key) }

  pass_time(tab, 10s)
  tab.click("Close")
  expect wish_shown(tab) == "green on both sides"
  expect switches_shown(tab) == ["Gusts off", "Forest on"]
  expect_no_light_yet(tab)
}

test "another night begins dark and calm at the same zoom, though keys are still down" {
  set_time_limit(20m)
  tab = open_page()
  hurry_to_dawn(tab)
  for key in ["f", "g"] { tab.press(key) }
  held = ["s", "left", "w", "o"]
  for key in held { tab.key_down(key) }
  pass_time(tab, 2s)
  tab.click("Another night")
  for _ in 0..30 {
    for key in held { tab.key_repeat(key) }
    pass_time(tab, 1s)
  }

  expect heading_shown(tab) == "Night 2 Egg 1 of 3" and not tab.is_visible("Another night")
  expect wish_shown(tab) == "dark on the left and green on the right"
  expect tab.texts(css(".herd")) == ["0 of 9 dinosaurs awake"] and tab.is_visible(invitation)
  expect light_shown(tab) == Tally {} and energy_shown(tab) == World.opening().belt.energy()
  expect tab.texts(css(`[aria-pressed="true"]`)) == ["Forest on"]

  for key in held { tab.key_up(key) }
  tab.key_down("right")
  pass_time(tab, 20s)
  expect heading_shown(tab) == "Night 2 Egg 2 of 3"

  // W counted as lifted too, and acts again now that it's put down afresh.
  tab.key_up("right")
  tab.key_down("w")
  for _ in 0..25 {
    tab.key_repeat("w")
    pass_time(tab, 1s)
  }

  expect heading_shown(tab) == "Night 2 Egg 3 of 3"

  tab.reload()
  pass_time(tab, 100ms)
  expect heading_shown(tab) == "Night 1 Egg 1 of 3"
}

test "N begins another night only if it's pressed after dawn, with the explanation closed" {
  set_time_limit(20m)
  tab = open_page()
  tab.key_down("n")
  hurry_to_dawn(tab)
  tab.key_repeat("n")
  tab.key_up("n")
  for key in ["?", "n", "escape"] { tab.press(key) }
  expect heading_shown(tab) == "Night 1"

  // Lifting the space bar clicks the button that it was pressed on.
  tab.focus("Squeeze")
  tab.key_down("space")
  tab.press("n")
  tab.key_up("space")
  pass_time(tab, 5s)
  expect heading_shown(tab) == "Night 2 Egg 1 of 3" and light_shown(tab) == Tally {}
}

test "I and ? stop repeating when another night begins, until each is pressed afresh" {
  set_time_limit(20m)
  tab = open_page()
  hurry_to_dawn(tab)
  for key in ["i", "?"] { tab.key_down(key) }
  tab.click("Close")
  pass_time(tab, 1s)
  tab.click("Another night")
  for key in ["i", "?"] { tab.key_repeat(key) }
  expect switches_shown(tab) == ["Gusts off", "Forest off"] and tab.count(css("dialog")) == 0

  for key in ["i", "?"] { tab.key_up(key) }
  tab.press("o")
  tab.key_down("i")
  tab.key_repeat("i")
  expect switches_shown(tab) == ["Gusts off", "Forest on"]
}
