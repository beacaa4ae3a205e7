// The world as a whole. Most tests that play it are beside the part that they're about, such as
// hand.tests or keys.tests, and whole nights are in nights.tests.
import ./player { Acts, perform, run_for }

test "the world opens with the gusts off, no light, and all nine asleep" {
  world = World.opening()
  expect world.belt.light == Tally {} and not world.wind.is_on
  expect world.herd.count(dinosaur => not dinosaur.is_awake()) == 9
}

test "after an hour untouched, the opening world has all of its specks and its energy" {
  set_time_limit(15m)
  var world = World.opening()
  energy = world.belt.energy()
  run_for(edit world, 3600)
  expect world.belt.light == Tally {}
  expect world.belt.specks.size == 1200 and world.belt.energy() == energy
}

test "whatever the viewer has done, the field is at rest eight seconds after it stops" (
  acts: Acts,
) {
  set_time_limit(5m)
  var world = World(1)
  for act in acts {
    perform(edit world, act)
    for _ in 0..steps_per_second / 2 { world.step() }
  }

  world.release()
  for key in [Key.s, :w, :arrow(:left), :arrow(:right)] { world.lift_key(key) }
  if world.wind.is_on { world.toggle_wind() }
  run_for(edit world, 8)
  expect world.field.is_at_rest()
}
