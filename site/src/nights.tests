// Whole nights in the world, played by presses of keys and by a finger. keys.tests holds keys down.
import shading { Vec2, vec2 }
import ./belt { Tally }
import ./field { Drag }
import ./keys { Key }
import ./nest { Night }
import ./pace { steps_per_second }
import ./player { firm_drag, hatchings_in, keys_for, press_once, run_for }
import ./side { Side }
import ./sky { Look, Sky }
import ./world { World }

test "one squeeze warms the first egg without hatching it, and it's cold again in 30 seconds" {
  var world = World.opening()
  world.squeeze()
  expect hatchings_in(edit world, 6) == [] and world.nest.warmth > 60
  expect hatchings_in(edit world, 24) == [] and world.nest.warmth == 0
}

test "three minutes of quick presses of S hatch the first egg in 12 to 18 seconds, and no other" {
  set_time_limit(5m)
  var world = World.opening()
  hatchings = hatchings_in(edit world, 180, keep_pressing: [:s], steps_apart: 2)
  expect hatchings.size == 1 and 12 <= hatchings[0] < 18
}

test "ten minutes of gusts warm the first egg, but don't hatch the second" {
  set_time_limit(10m)
  var world = World.opening()
  world.toggle_wind()
  expect hatchings_in(edit world, 8) == [] and world.nest.warmth > 0
  expect hatchings_in(edit world, 592).size <= 1
}

fn wish_in(world: World) -> Sky { world.nest.wish() else panic("every egg has hatched") }

// Presses each wish's keys again and again for half a minute. Returns the second in which each egg
// hatched.
fn press_through_the_night(edit world: World, steps_apart: Int = 60) -> List<Int> {
  var hatchings = List<Int>()
  for turn in 0..3 {
    wish = wish_in(world)
    keys = keys_for(wish.left, wish.right)
    hatched = hatchings_in(edit world, 30, keep_pressing: keys, steps_apart: steps_apart)
    expect hatched.size == 1
    hatchings.push(30 * turn + hatched[0])
  }

  hatchings
}

test "pressing S, W and then ← each second hatches the eggs at about 14, 48 and 79 seconds" {
  set_time_limit(2m)
  var world = World.opening()
  for k, second in press_through_the_night(edit world) {
    expect (second - [14, 48, 79][k]).abs() <= 2
  }
}

test "every wish is met in half a minute by keys that are pressed again and again, fast or slow" {
  set_time_limit(5m)
  var world = World(1, night: Night(each(1, 2, 3)))
  expect press_through_the_night(edit world, steps_apart: each(60, 2)).size == 3
}

test "the night is timed from its first flash to its last hatching, and rounded down" {
  set_time_limit(2m)
  var world = World.opening(), steps = 0
  run_for(edit world, each(0, 7))
  world.squeeze()
  while world.belt.light == Tally {} { world.step() }
  while world.nest.wish() is some(wish) {
    expect world.night_length() is none and not world.is_day()
    for key in keys_for(wish.left, wish.right) { press_once(edit world, key) }
    world.step()
    steps += 1
  }

  expect world.night_length() == steps / 60
}

fn glow_over_the_forest(world: World) -> F32 { world.glow.overhead(0, 32).total() }

test "by day all twelve stay awake, and only the field makes light" {
  set_time_limit(2m)
  var world = World.opening()
  _ = press_through_the_night(edit world)
  length = world.night_length() else panic("there's no dawn")
  expect 72 <= length <= 89

  run_for(edit world, 60)
  expect world.sunrise() == 1
  light = world.belt.light
  for _ in 0..60 * steps_per_second {
    world.step()
    expect world.herd.count(dinosaur => dinosaur.is_awake()) == 12
      and glow_over_the_forest(world) < 0.01
  }

  expect world.belt.light == light
  _ = hatchings_in(edit world, 5, keep_pressing: [:s])
  expect world.belt.light.green > light.green + 1000 and glow_over_the_forest(world) > 20
  expect world.night_length() == length
}

test "another night begins only at dawn, and keeps nothing of the storm that was raging" {
  set_time_limit(5m)
  var world = World.opening()
  for night in 1..=4 {
    world.begin_another_night()
    expect world.night == night
    _ = press_through_the_night(edit world)

    world.toggle_wind()
    world.press(vec2(3, -1))
    for key in [Key.s, :w, :arrow(:left)] { world.hold_key(key) }
    run_for(edit world, 2)
    world.begin_another_night()

    var waiting = copy world
    run_for(edit waiting, 30)
    expect waiting.belt.light == Tally {}
      and glow_over_the_forest(waiting) == 0
      and not waiting.wind.is_on
    expect waiting.belt.specks.size == 1200 and waiting.field.is_at_rest()
    expect waiting.herd.size == 9 and not waiting.herd.any(dinosaur => dinosaur.is_awake())
    expect waiting.nest.eggs.size == 3 and waiting.nest.warmth == 0
  }
}

// Drags on the right: a short one that fits an upright phone, and a firm one in a wide window. A
// long one from near the pole would take the other side with it, and leave neither half dark.
const drags = [Drag { from: vec2(2.1, -1.2), to: vec2(1.3, -1.2) }, firm_drag]

fn mirrored(at: Vec2, side: Side) -> Vec2 {
  vec2(if side == :left { -at.x } else { at.x }, at.y)
}

// Drags for two seconds to make green, or taps twice to make red. Returns the seconds that it took.
fn paint(edit world: World, side: Side, look: Look, drag: Drag) -> Int {
  match look {
    :dark => 0
    :green => {
      world.press(mirrored(drag.from, side))
      world.drag_to(mirrored(drag.to, side))
      run_for(edit world, 2)
      world.release()
      2
    }
    :red => {
      for _ in 0..2 {
        world.press(mirrored(drag.from, side))
        world.release()
        for _ in 0..steps_per_second / 2 { world.step() }
      }

      1
    }
  }
}

test "one finger meets every wish in half a minute, by drags for green and taps for red" {
  set_time_limit(5m)
  drag = drags[each(0..drags.size)]
  var world = World(1, night: Night(each(1, 2, 3)))
  while world.nest.wish() is some(wish) {
    var seconds = 0
    while world.nest.wish() == wish {
      seconds += paint(edit world, :left, wish.left, drag)
      seconds += paint(edit world, :right, wish.right, drag)
      expect seconds <= 30
    }
  }
}

test "a short drag that's simply held leaves the other half dark" {
  var world = World.opening(night: 2)
  world.press(drags[0].from)
  world.drag_to(drags[0].to)
  expect hatchings_in(edit world, 20).size == 1
}

test "changing the wish in a storm makes the egg cold, and the light goes on just the same" {
  var world = World.opening()
  _ = hatchings_in(edit world, 5, keep_pressing: [:s, :w])
  var changed = copy world
  for side in [Side.left, :right, :right] { changed.change_wish(side) }
  expect world.nest.warmth > 0 and changed.nest.warmth == 0

  expect hatchings_in(edit world, 5, keep_pressing: [:s]) == []
    and hatchings_in(edit changed, 5, keep_pressing: [:s]) == []
  expect changed.belt == world.belt and changed.watch == world.watch
}
