// What held keys do to the world. keyboard.tests has what the page makes of a keyboard.
import shading { vec2 }
import ./belt { Tally }
import ./field { push_on }
import ./nest { Night }
import ./pace { steps_per_second }
import ./player {
  Acts, energy_spent, hatchings_in, keys_for, percent_green, perform, press_once, run_for,
}
import ./world { World }

// The light after twenty seconds, if the key goes down as the world opens.
fn light_from(key: Key, steps_held: Int) -> Tally {
  var world = World.opening()
  world.hold_key(key)
  for step in 0..1200 {
    if step == steps_held { world.lift_key(key) }
    world.step()
  }

  world.belt.light
}

test "a key that's lifted after a tenth of a second gives just this light" {
  expect light_from(:s, 6) == Tally { red: 2231, green: 6382, violet: 634 }
  expect light_from(:w, 6) == Tally { red: 581 }
  expect light_from(:arrow(:left), 6) == Tally { red: 446, green: 1282, violet: 145 }
}

test "a key that's held for five seconds gives just this light" {
  expect light_from(:s, 300) == Tally { red: 3340, green: 8896, violet: 860 }
  expect light_from(:w, 300) == Tally { red: 2267 }
  expect light_from(:arrow(:left), 300) == Tally { red: 1019, green: 2839, violet: 303 }
}

test "S, W and the left arrow, each held until its egg hatches, bring the dawn in 47 seconds" {
  var world = World.opening(), steps = 0
  for (key, hatches_at) in [(Key.s, 813), (Key.w, 1794), (Key.arrow(:left), 2874)] {
    eggs = world.nest.eggs.size
    world.hold_key(key)
    while world.nest.eggs.size == eggs and steps <= hatches_at {
      world.step()
      steps += 1
    }

    world.lift_key(key)
    expect steps == hatches_at
  }

  expect world.night_length() == 47
}

test "holding S for three minutes hatches the first egg in 12 to 18 seconds, and no other" {
  set_time_limit(5m)
  var world = World.opening()
  world.hold_key(:s)
  hatchings = hatchings_in(edit world, 180)
  expect hatchings.size == 1 and 12 <= hatchings[0] < 18
}

test "every wish is met in half a minute by keys that are put down once, and left there" {
  set_time_limit(5m)
  var world = World(1, night: Night(each(1, 2, 3)))
  while world.nest.wish() is some(wish) {
    keys = keys_for(wish.left, wish.right)
    for key in keys { world.hold_key(key) }
    for _ in 0..30 * steps_per_second {
      if world.nest.wish() == wish { world.step() }
    }

    expect world.nest.wish() != wish
    for key in keys { world.lift_key(key) }
  }
}

fn glow_on(world: World, side: Side) -> F32 {
  world.glow.overhead(if side == :left { 0 } else { 16 }, 16).total()
}

fn strained_sides(world: World) -> List<Side> {
  Side.all.filter(side => world.field.strain(push_on(side).grip) > 1)
}

test "a push lights its own side of the sky, mostly in green, and wakes some dinosaurs" {
  set_time_limit(2m)
  (side, other) = each((Side.left, Side.right), (Side.right, Side.left))
  var world = World.opening()
  run_for(edit world, each(0..5))
  press_once(edit world, :arrow(side))
  run_for(edit world, 4)
  expect glow_on(world, side) >= 5 * glow_on(world, other)
  expect world.herd.any(dinosaur => dinosaur.is_awake())

  run_for(edit world, 11)
  expect energy_spent(world) >= 1000 and percent_green(world) > 50
}

test "a push lasts two seconds, or until its key is lifted, even if the key is put down again" {
  var world = World(1)
  steps_held = each(0, 60, 300)
  world.hold_key(:arrow(:left))
  for step in 0..max(steps_held, 115) {
    if step < steps_held { world.hold_key(:arrow(:left)) } else { world.lift_key(:arrow(:left)) }
    world.step()
  }

  expect strained_sides(world) == [:left]
  world.lift_key(:arrow(:left))
  for _ in 0..20 { world.step() }
  expect strained_sides(world).is_empty()
}

test "each side is held and let go by itself" {
  var world = World(1)
  for side in Side.all { world.hold_key(:arrow(side)) }
  run_for(edit world, 4)
  expect strained_sides(world) == [:left, :right]

  world.lift_key(:arrow(:left))
  run_for(edit world, 1)
  expect strained_sides(world) == [:right]
}

test "a push on the left leaves a drag, a squeeze and waves on the right as they were" {
  var plain = World(1)
  plain.press(vec2(3, -1))
  plain.drag_to(vec2(1.5, -0.5))
  plain.squeeze()
  plain.shake()
  var pushed = copy plain
  press_once(edit pushed, :arrow(:left))
  for _ in 0..4 * steps_per_second {
    plain.step()
    pushed.step()
    expect (pushed.field.strain(vec2(3, -1)) - plain.field.strain(vec2(3, -1))).abs() < 0.001
    expect pushed.field.shaking(vec2(3, -1)) == plain.field.shaking(vec2(3, -1))
  }

  expect strained_sides(pushed) == [:right]
}

test "nothing but its own release ends the push on a side that's held" (acts: Acts) {
  set_time_limit(5m)
  var world = World(1)
  world.hold_key(:arrow(:left))
  for act in acts {
    if act != :lift_key(:arrow(:left)) { perform(edit world, act) }
    for _ in 0..steps_per_second / 2 { world.step() }
    expect strained_sides(world).has(:left)
  }
}

test "nothing but its own lift ends a held S or W" (acts: Acts) {
  set_time_limit(5m)
  key = each(Key.s, :w)
  var world = World(1)
  world.hold_key(key)
  for act in acts {
    if act != :lift_key(key) { perform(edit world, act) }
    for _ in 0..steps_per_second / 2 { world.step() }
  }

  // By then any other squeeze or wave has worn off.
  world.cancel_press()
  world.lift_key(if key == :s { :w } else { :s })
  run_for(edit world, 4)
  expect (world.field.strain(vec2(0, 9)) > 0.7) == (key == :s)
  expect (world.field.shaking(vec2(2.2, -2.2)) > 0.1) == (key == :w)
}

test "a single press of S or W does just what its button does" {
  var keyed = World(1), clicked = World(1)
  key = each(Key.s, :w)
  keyed.hold_key(key)
  if key == :s { clicked.squeeze() } else { clicked.shake() }
  lifted_at = each(0, 6, 29)
  for step in 0..4 * steps_per_second {
    if step == lifted_at { keyed.lift_key(key) }
    keyed.step()
    clicked.step()
  }

  expect keyed.belt == clicked.belt and keyed.belt.light != Tally {}
}
