import random
import ./belt { Belt }
import ./speck { Line }
import ./sun

test "a speck from the sun dives in the belt just as it does in the proof" (seed: u16, line: Line) {
  var rng = random.new(seed), belt = Belt(), flashes = List<Flash>()
  belt.add(sun.new_speck(line, each(true, false), edit rng))
  for _ in 0..rng.below(600) { _ = belt.step() }
  belt.tip(0, belt.specks[0].route.turn - deep)

  proved_dive = dive(belt.specks[0])
  for _ in 0..20 * pace.steps_per_second { flashes.append(belt.step()) }
  expect flashes == proved_dive.flashes and belt.specks.is_empty()
}
