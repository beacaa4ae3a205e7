test "the forest stays in view, whatever the window and however far the wheel is turned" {
  window = each(vec2(1440, 900), vec2(390, 800), vec2(2560, 700))
  var lens = Lens()
  lens.zoom_by(F32(each(0.0, 0.5, 2.0, 1000.0)))
  for _ in 0..200 { lens.step(1.0 / 60) }

  top_left = lens.point_under(Vec2.zero(), window)
  bottom_right = lens.point_under(window, window)
  expect top_left.x < -0.7 and top_left.y < -1.2
  expect bottom_right.x > 0.7 and bottom_right.y > 0.25
}
