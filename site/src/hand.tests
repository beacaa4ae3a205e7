import shading { direction, vec2 }
import ./belt { capacity }
import ./pace { steps_per_second }
import ./player { drag_inward, energy_spent, percent_green, run_for }
import ./world { World }

test "a drag spills some of the specks, and their light is mostly green" {
  var world = World(each(1, 2))
  drag_inward(edit world, vec2(3, -1))
  expect capacity / 2 < world.belt.specks.count(speck => speck.is_trapped()) < capacity - 100

  run_for(edit world, 5)
  expect world.belt.light.green > world.belt.light.red * 3 / 2
}

test "a drag of just one second is mostly green too" {
  var world = World(each(1, 2, 3))
  world.press(vec2(2.6, -1))
  for step in 1..=steps_per_second {
    world.drag_to(vec2(2.6 - F32(step) / steps_per_second, -1))
    world.step()
  }

  world.release()
  run_for(edit world, 15)
  expect world.belt.light.green > max(world.belt.light.red * 3 / 2, 100)
}

test "a tap sends a wave, whose light is mostly red" {
  var world = World(each(1, 2))
  world.press(vec2(-2, -2))
  world.release()
  run_for(edit world, 10)
  expect world.belt.light.red > max(world.belt.light.green * 3 / 2, 100)
}

// How far a pointer is from where it was pressed, in trembles. One is ten pixels on a small phone.
type Offset = Int where -8 <= it <= 8
type Stroke = List<Offset> where it.size <= 5
const tremble: F32 = 0.14

fn is_shaken_within(edit world: World, at: Vec2, steps: Int) -> Bool {
  for _ in 0..steps {
    world.step()
    if world.field.shaking(at) > 0 { return true }
  }

  false
}

test "a press shakes the field if it stays put, and never if it's dragged" (
  stroke: Stroke,
  angle: u8,
  lingers: u8,
) {
  set_time_limit(5m)
  var world = World(1), is_shaken = false
  from = vec2(2.6, -1)
  is_dragged = stroke.any(offset => offset.abs() > 1)
  world.press(from)
  for offset in [0] + stroke {
    world.drag_to(from + direction(F32(angle)) * (F32(offset) * tremble))

    // A drag may pass through its start, but doesn't rest there.
    steps = if is_dragged and offset.abs() <= 1 { 2 } else { lingers / 4 }
    if is_shaken_within(edit world, from, steps) { is_shaken = true }
  }

  world.release()
  if is_shaken_within(edit world, from, 30) { is_shaken = true }
  expect is_shaken == not is_dragged
}

// Places on both sides, on the inner lines and the outer, in the air and on the ground.
const places = [
  vec2(-2.6, -1.5), vec2(3.3, -1.5), vec2(1.8, 0), vec2(0, -2), vec2(-1, 1.4), vec2(0, 0),
]

test "a hold gives only red, wherever it is, even if the finger trembles" {
  set_time_limit(5m)
  var world = World(1)
  at = places[each(0..places.size)]
  world.press(at)
  world.drag_to(at + each(vec2(0, 0), vec2(0.07, 0)))
  run_for(edit world, 30)
  expect world.belt.light.red == energy_spent(world) > 1500
}

test "a hold is still red when it has used up most of the slow specks around it" {
  set_time_limit(5m)
  var world = World(1)
  world.press(vec2(3.3, -1.5))
  run_for(edit world, 150)
  red = world.belt.light.red
  run_for(edit world, 30)
  expect world.belt.light.red == energy_spent(world) > red + 100
}

test "a long drag stays mostly green, wherever it starts" {
  set_time_limit(5m)
  var world = World(1)
  from = places[each(0..places.size)]
  world.press(from)
  world.drag_to(from + each(vec2(1, 0), vec2(0, -1)))
  for _ in 0..3 {
    green = world.belt.light.green
    run_for(edit world, 10)
    expect world.belt.light.green > green + 1000 and percent_green(world) >= 55
  }
}

test "once a drag or a hold is released, no more specks are tipped" {
  var world = World(1)
  world.press(vec2(3, -1))
  world.drag_to(each(vec2(3, -1), vec2(1.5, -0.5)))
  run_for(edit world, 2)
  world.release()
  world.drag_to(vec2(2, 1))

  // The last wave takes three seconds to die away.
  run_for(edit world, 3)
  trapped = world.belt.specks.filter(speck => speck.is_trapped())
  run_for(edit world, 10)
  expect trapped.all(
    was => world.belt.specks.any(now => now.seed == was.seed and now.route == was.route)
  )
}

test "a hold that comes just after a drag on the far side doesn't pull" {
  var world = World(1)
  drag_inward(edit world, vec2(3, -1))
  for _ in 0..6 { world.step() }

  world.press(vec2(-3, -1))
  for _ in 0..steps_per_second {
    world.step()
    expect world.field.strain(vec2(-3, -1)) < 0.01
  }
}
