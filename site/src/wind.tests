import ./player { gusty_world, light_in_the_air, run_for }

test "the solar wind keeps lighting the sky when nobody touches it" {
  set_time_limit(2m)
  var world = gusty_world(3)
  for _ in 0..4 {
    before = world.belt.light.green
    run_for(edit world, 30)
    expect world.belt.light.green > before + 1000
  }
}

test "a gust stops when the wind is turned off, and another begins when it's turned on" {
  var world = gusty_world(1)
  run_for(edit world, 2)
  expect world.wind.pressure() > 0
  world.toggle_wind()
  expect world.wind.pressure() == 0

  run_for(edit world, 40)
  green = world.belt.light.green
  run_for(edit world, 30)
  expect world.belt.light.green == green and light_in_the_air(world).total() < 5

  world.toggle_wind()
  run_for(edit world, 8)
  expect world.belt.light.green > green + 500
}
