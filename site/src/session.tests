import test_tabs { BrowserTab, css }
import ./player { firm_drag }
import ./viewer {
  drag_firmly, expect_no_light_yet, hurry_to_dawn, is_squeezed, light_in, light_shown, move_to,
  on_screen, open_page, pass_time, settles,
}

with test_tabs

test "a drag ends when the mouse's button is lifted, even over a control" {
  set_time_limit(10m)
  tab = open_page()
  drag_firmly(tab, :mouse)
  expect is_squeezed(tab)

  if each(false, true) { tab.point_at("Squeeze", 10.0, 10.0) }
  tab.pointer_up()
  move_to(tab, :mouse, on_screen(firm_drag.to))
  expect settles(tab)
}

test "a drag ends when the finger is lifted or interrupted, and the next finger can drag" {
  set_time_limit(10m)
  tab = open_page()
  drag_firmly(tab, :finger)
  expect is_squeezed(tab)

  if each(false, true) { tab.cancel_touch() } else { tab.finger_up() }
  expect settles(tab)

  // The first drag has thinned out its own side.
  drag_firmly(tab, :finger, side: :left)
  expect is_squeezed(tab)
}

test "a second finger lets go of the field, and the first doesn't take it up again" {
  set_time_limit(10m)
  tab = open_page()
  drag_firmly(tab, :finger)
  expect is_squeezed(tab)

  tab.finger_down(css("canvas"), 300.0, 150.0, finger: 2)
  expect settles(tab)

  tab.finger_up(finger: 2)
  tab.finger_move(css("canvas"), 400.0, 250.0)
  expect settles(tab)
}

test "a tap lights the sky, but a pinch or an interrupted touch doesn't" {
  set_time_limit(10m)
  tab = open_page()
  tab.finger_down(css("canvas"), 500.0, 150.0)
  pass_time(tab, 100ms)
  tab.finger_down(css("canvas"), 530.0, 150.0, finger: 2)
  tab.finger_move(css("canvas"), 545.0, 150.0, finger: 2)
  pass_time(tab, 1s)
  tab.finger_up(finger: 2)
  tab.finger_up()
  expect light_in(tab, 6s) == 0

  tab.finger_down(css("canvas"), 550.0, 150.0)
  tab.cancel_touch()
  expect light_in(tab, 6s) == 0

  tab.finger_down(css("canvas"), 550.0, 150.0)
  tab.finger_up()
  expect light_in(tab, 6s) > 100
}

test "a click with the left button shakes the field, and one with the right doesn't" {
  set_time_limit(10m)
  tab = open_page()
  tab.right_click(css("canvas"))
  pass_time(tab, 10s)
  expect_no_light_yet(tab)

  tab.click(css("canvas"))
  pass_time(tab, 5s)
  expect light_shown(tab).red > 0
}

test "a drag ends when the button is lifted behind the explanation" {
  set_time_limit(10m)
  tab = open_page()
  drag_firmly(tab, :mouse)
  expect is_squeezed(tab)

  tab.press("?")
  expect tab.is_visible("Where the lights come from")
  tab.pointer_up()
  expect settles(tab)
}

test "a drag ends when the viewer leaves the window, where a lift may never be heard" {
  set_time_limit(10m)
  tab = open_page()
  drag_firmly(tab, :mouse)
  expect is_squeezed(tab)

  tab.hide()
  tab.show()
  expect settles(tab)
}

test "a finger from the night before neither drags, nor pinches, nor lets go for another" {
  set_time_limit(20m)
  tab = open_page()
  hurry_to_dawn(tab)
  drag_firmly(tab, :finger)
  tab.press("n")
  tab.finger_move(css("canvas"), 400.0, 250.0)
  expect light_in(tab, 5s) == 0

  tab.finger_down(css("canvas"), 50.0, 180.0, finger: 2)
  tab.finger_move(css("canvas"), 170.0, 210.0, finger: 2)
  tab.finger_up()
  expect is_squeezed(tab) and not settles(tab)
}
