import ./belt { Tally, capacity }

fn run_for(edit world: World, seconds: Int) {
  for _ in 0..seconds * steps_per_second { world.step() }
}

test "a field that's left alone keeps all of its specks, and the sky stays dark" {
  var world = World(1)
  run_for(edit world, 20)
  expect world.belt.specks.size == capacity and world.belt.light == Tally {}
}
