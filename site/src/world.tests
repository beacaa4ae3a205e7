import shading { vec2 }
import ./belt { Tally, capacity }

fn calm_world(seed: Int) -> World {
  var world = World(seed)
  world.toggle_wind()
  world
}

fn run_for(edit world: World, seconds: Int) {
  for _ in 0..seconds * steps_per_second { world.step() }
}

test "a field that's left alone keeps all of its specks, and the sky stays dark" {
  var world = calm_world(1)
  run_for(edit world, 20)
  expect world.belt.specks.size == capacity and world.belt.light == Tally {}
}

fn drag_inward(edit world: World, from: Vec2) {
  world.press(from)
  world.drag_to(from * 0.5)
  run_for(edit world, 3)
  world.release()
}

test "a drag spills some of the specks, and their light is mostly green" {
  var world = calm_world(each(1, 2))
  drag_inward(edit world, vec2(3, -1))
  expect capacity / 2 < world.belt.specks.count(speck => speck.is_trapped()) < capacity - 100

  run_for(edit world, 5)
  expect world.belt.light.green > world.belt.light.red * 3 / 2
}

test "a tap sends a wave, whose light is mostly red" {
  var world = calm_world(each(1, 2))
  world.press(vec2(-2, -2))
  world.release()
  run_for(edit world, 10)
  expect world.belt.light.red > max(world.belt.light.green * 3 / 2, 100)
}

test "the sun makes up for the specks that were spilled" {
  var world = calm_world(1)
  drag_inward(edit world, vec2(3, -1))
  run_for(edit world, 60)
  expect world.belt.specks.size > capacity - 10
}

test "the solar wind keeps lighting the sky when nobody touches it" {
  set_time_limit(2m)
  var world = World(3)
  for _ in 0..4 {
    before = world.belt.light.green
    run_for(edit world, 30)
    expect world.belt.light.green > before + 1000
  }
}

test "a minute of squeezing doesn't leave the belt short of fast specks for good" {
  set_time_limit(2m)
  var world = calm_world(1)
  for _ in 0..30 {
    world.squeeze()
    run_for(edit world, 2)
  }

  run_for(edit world, 40)
  expect world.belt.specks.count(speck => not speck.is_slow()) > capacity / 2 - 20
}
