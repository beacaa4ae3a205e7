import ./pace { steps_per_second }
import ./player { energy_spent, percent_green, run_for }
import ./world { World }

test "shaking again and again gives only red, and squeezing mostly green" {
  set_time_limit(2m)
  seed = each(1, 2)
  var shaken = World(seed), squeezed = World(seed)
  for _ in 0..30 {
    shaken.shake()
    squeezed.squeeze()
    run_for(edit shaken, 1)
    run_for(edit squeezed, 1)
  }

  expect shaken.belt.light.red == energy_spent(shaken) > 3000
  expect percent_green(squeezed) >= 60
}

fn light_from_shaking(steps_apart: Int) -> Int {
  var world = World(1)
  for step in 0..10 * steps_per_second {
    if step % steps_apart == 0 { world.shake() }
    world.step()
  }

  energy_spent(world)
}

test "shaking many times a second doesn't dim the sky" {
  set_time_limit(2m)

  // The tenth is for chance.
  expect light_from_shaking(each(2, 6, 12)) > light_from_shaking(steps_per_second) * 9 / 10
}

test "every speck that a squeeze tips into the air dives, and then the sky is dark again" {
  var world = World(1)
  world.squeeze()
  run_for(edit world, 25)
  expect world.belt.specks.count(speck => not speck.is_trapped()) == 0

  spent = energy_spent(world)
  run_for(edit world, 30)
  expect energy_spent(world) == spent > 5000
}
