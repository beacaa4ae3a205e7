import test_tabs { BrowserTab, css }
import ./viewer { expect_no_light_yet, hurry_to_dawn, open_page, pass_time, wish_shown }

with test_tabs

fn switches_shown(tab: BrowserTab) -> List<Text> { tab.texts(css("[aria-pressed]")) }

test "the gusts stay off if their key is held a little too long" {
  set_time_limit(10m)
  tab = open_page()
  tab.press("g")
  tab.key_down("g")
  tab.key_repeat("g")
  tab.key_up("g")
  expect tab.attribute("Gusts", "aria-pressed") == "false"
}

test "whichever key is held down, the switches change once at the most" {
  set_time_limit(10m)
  tab = open_page()
  key = commands[each(0..commands.size)].keys
  switched_on = css(`[aria-pressed="true"]`)
  var seen: List<List<Text>> = [tab.texts(switched_on)]
  tab.key_down(key)
  for _ in 0..5 {
    seen.push(tab.texts(switched_on))
    tab.key_repeat(key)
  }

  changes = List.filled_by(5, k => seen[k] != seen[k + 1])
  expect changes.count(is_changed => is_changed) <= 1
}

test "the second step of zoom turns Forest on, whether I is pressed again or repeats" {
  set_time_limit(10m)
  tab = open_page()
  whole_field = tab.bounding_box(css(".marks .dot"))
  tab.press("i")
  expect switches_shown(tab) == ["Gusts off", "Forest off"]
  tab.press("i")
  expect switches_shown(tab) == ["Gusts off", "Forest on"]

  // The hint's dot is at a place in the world, so it shows where the camera is.
  pass_time(tab, 2s)
  expect tab.bounding_box(css(".marks .dot")).x < whole_field.x - 20.0
  tab.press("f")
  expect switches_shown(tab) == ["Gusts off", "Forest off"]
  pass_time(tab, 2s)
  expect (tab.bounding_box(css(".marks .dot")).x - whole_field.x).abs() < 0.1

  tab.key_down("i")
  expect switches_shown(tab) == ["Gusts off", "Forest off"]
  tab.key_repeat("i")
  expect switches_shown(tab) == ["Gusts off", "Forest on"]
}

test "S, W, G and F do nothing while the explanation is open" {
  set_time_limit(10m)
  tab = open_page()
  for key in ["?", "s", "w", "g", "f"] { tab.press(key) }
  pass_time(tab, 6s)
  tab.press("escape")
  expect switches_shown(tab) == ["Gusts off", "Forest off"]
  expect_no_light_yet(tab)
}

test "S and L still wait for an explanation that's out of sight for want of a GPU" {
  set_time_limit(10m)
  tab = open_page()
  tab.press("?")
  tab.lose_gpu(missing_for: 5s)
  pass_time(tab, 3s)
  expect tab.is_visible("This page needs WebGPU.")

  // F shows that the page is hearing keys.
  for key in ["s", "l", "f"] { tab.press(key) }

  pass_time(tab, 10s)
  tab.click("Close")
  expect wish_shown(tab) == "green on both sides"
  expect switches_shown(tab) == ["Gusts off", "Forest on"]
  expect_no_light_yet(tab)
}

test "I and ? stop repeating when another night begins, until each is pressed afresh" {
  set_time_limit(20m)
  tab = open_page()
  hurry_to_dawn(tab)
  for key in ["i", "?"] { tab.key_down(key) }
  tab.click("Close")
  pass_time(tab, 1s)
  tab.click("Another night")
  for key in ["i", "?"] { tab.key_repeat(key) }
  expect switches_shown(tab) == ["Gusts off", "Forest off"] and tab.count(css("dialog")) == 0

  for key in ["i", "?"] { tab.key_up(key) }
  tab.press("o")
  tab.key_down("i")
  tab.key_repeat("i")
  expect switches_shown(tab) == ["Gusts off", "Forest on"]
}
