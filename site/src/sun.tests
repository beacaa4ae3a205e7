import shading { vec2 }
import ./player { drag_inward, energy_spent, run_for }
import ./speck { Line }
import ./world { World }

// The specks of one kind on a run of lines, on one side of the planet or on both.
data Patch { first: Line, last: Line, is_slow: Bool, is_on_both_sides: Bool }
type Patches = List<Patch> where it.size <= 3

fn Patch.has(self, speck: Speck) -> Bool {
  line = speck.route.line
  speck.is_slow() == @is_slow
    and min(@first, @last) <= line <= max(@first, @last)
    and (@is_on_both_sides or line % 2 == @first % 2)
}

// How many specks of this kind each line has.
fn census(belt: Belt, is_slow: Bool) -> List<Int> {
  var counts = List.filled(line_count, 0)
  for speck in belt.specks {
    if speck.is_slow() == is_slow { counts[speck.route.line] += 1 }
  }

  counts
}

test "whichever specks are spilled, each line gets back as many of each kind" (
  seed: u16,
  patches: Patches,
) {
  set_time_limit(5m)
  var rng = random.new(seed), belt = Belt()
  full = full_belt(edit rng)
  for speck in full.specks {
    if not patches.any(patch => patch.has(speck)) { belt.add(speck) }
  }

  for _ in 0..300 * pace.steps_per_second { refill(edit belt, edit rng) }
  for is_slow in [true, false] { expect census(belt, is_slow) == census(full, is_slow) }
}

test "the sun makes up for the specks that were spilled" {
  var world = World(1)
  drag_inward(edit world, vec2(3, -1))
  run_for(edit world, 60)
  expect world.belt.specks.size > capacity - 10
}

test "the same drag lights the sky as well as ever, each time that the field has had a rest" {
  set_time_limit(5m)
  var world = World(1), lights = List<Int>()
  for _ in 0..4 {
    before = energy_spent(world)
    drag_inward(edit world, vec2(3, -1))
    run_for(edit world, 50)
    lights.push(energy_spent(world) - before)
  }

  for light in lights { expect light > max(lights[0] * 3 / 4, 2000) }
}

test "a minute of squeezing doesn't leave the belt short of fast specks for good" {
  set_time_limit(2m)
  var world = World(1)
  for _ in 0..30 {
    world.squeeze()
    run_for(edit world, 2)
  }

  run_for(edit world, 40)
  expect world.belt.specks.count(speck => not speck.is_slow()) > capacity / 2 - 20
}
