test "the forest stays in view, whatever the window and however far the wheel is turned" {
  window = each(vec2(1440, 900), vec2(390, 800), vec2(2560, 700))
  var lens = Lens()
  lens.zoom_by(F32(each(0.0, 0.5, 2.0, 1000.0)))
  for _ in 0..200 { lens.step(1.0 / 60) }

  top_left = lens.point_under(Vec2.zero(), window)
  bottom_right = lens.point_under(window, window)
  expect top_left.x < -0.7 and top_left.y < -1.2
  expect bottom_right.x > 0.7 and bottom_right.y > 0.25
}

test "however the wheel is turned, the view is never wider than it was at first" (turns: List<u8>) {
  var lens = Lens()
  window = vec2(1440, 900)
  for turn in turns {
    lens.zoom_by(F32(turn) / 64)
    for _ in 0..10 { lens.step(1.0 / 60) }
    expect lens.camera(window).size.x <= Lens().camera(window).size.x
  }
}
