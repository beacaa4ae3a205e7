import ./belt { Tally }
import ./world { World }

// The light after twenty seconds, if the key goes down as the world opens.
fn light_from(key: Key, steps_held: Int) -> Tally {
  var world = World.opening()
  world.hold_key(key)
  for step in 0..1200 {
    if step == steps_held { world.lift_key(key) }
    world.step()
  }

  world.belt.light
}

test "a key that's lifted after a tenth of a second gives just this light" {
  expect light_from(:s, 6) == Tally { red: 2231, green: 6382, violet: 634 }
  expect light_from(:w, 6) == Tally { red: 581 }
  expect light_from(:arrow(:left), 6) == Tally { red: 446, green: 1282, violet: 145 }
}

test "a key that's held for five seconds gives just this light" {
  expect light_from(:s, 300) == Tally { red: 3340, green: 8896, violet: 860 }
  expect light_from(:w, 300) == Tally { red: 2267 }
  expect light_from(:arrow(:left), 300) == Tally { red: 1019, green: 2839, violet: 303 }
}

test "S, W and the left arrow, each held until its egg hatches, bring the dawn in 47 seconds" {
  var world = World.opening(), steps = 0
  for (key, hatches_at) in [(Key.s, 813), (Key.w, 1794), (Key.arrow(:left), 2874)] {
    eggs = world.nest.eggs.size
    world.hold_key(key)
    while world.nest.eggs.size == eggs and steps <= hatches_at {
      world.step()
      steps += 1
    }

    world.lift_key(key)
    expect steps == hatches_at
  }

  expect world.night_length() == 47
}
