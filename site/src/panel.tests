import test_tabs { BrowserTab, css }
import ./viewer { expect_no_light_yet, invitation, light_shown, open_page, pass_time }

with test_tabs

test "the invitation shows until the first flash, which comes within five seconds of Gusts" {
  set_time_limit(10m)
  tab = open_page()
  tab.click("Gusts")
  expect tab.is_visible(invitation)
  for _ in 0..50 {
    pass_time(tab, 100ms)
    expect tab.is_visible(invitation) == (light_shown(tab) == Tally {})
  }

  expect light_shown(tab) != Tally {}
}

test "one press of S wakes all nine, and the invitation isn't back when they sleep again" {
  set_time_limit(10m)
  tab = open_page()
  tab.press("s")
  pass_time(tab, 5s)
  expect tab.texts(css(".herd")) == ["9 of 9 dinosaurs awake"] and not tab.is_visible(invitation)

  pass_time(tab, 1m)
  expect tab.texts(css(".herd")) == ["0 of 9 dinosaurs awake"] and not tab.is_visible(invitation)
  expect tab.attribute("Gusts", "aria-pressed") == "false"
}

test "looking around leaves the sky dark, and so do the arrows while the explanation lists them" {
  set_time_limit(10m)
  tab = open_page()
  for key in ["f", "i", "o", "?", "left", "right"] { tab.press(key) }
  expect tab.is_visible("Squeeze its left side") and tab.is_visible("Squeeze its right side")

  tab.click("Close")
  pass_time(tab, 10s)
  expect_no_light_yet(tab)
}

test "Gusts says that it's off when it has just been clicked off, and has the focus" {
  set_time_limit(10m)
  tab = open_page()
  for _ in 0..2 { tab.click("Gusts") }
  expect tab.texts(css("button:focus")) == ["Gusts off"]
}

test "every switch says in a word whether it's on, wherever the focus is" {
  set_time_limit(10m)
  tab = open_page()
  for name in ["Gusts", "Forest", "Gusts", "Forest"] {
    tab.click(name)
    on = tab.texts(css(`[aria-pressed="true"]`))
    off = tab.texts(css(`[aria-pressed="false"]`))
    expect on.all(text => text.ends_with(" on")) and off.all(text => text.ends_with(" off"))
    expect on.size + off.size == 2
  }
}

test "the explanation opens at its beginning, even if it doesn't fit the window" {
  set_time_limit(10m)
  tab = open_page()
  for (width, height) in [(700, 330), (375, 550), (1280, 720)] {
    tab.resize(width, height)
    tab.click("How it works")
    expect tab.bounding_box(css("dialog h2")).y > tab.bounding_box(css("dialog")).y
    tab.press("escape")
  }
}
