// The sun, which keeps the field supplied with specks.
import random { Rng }
import ./air { km }
import ./belt { Belt, Tally, capacity }
import ./lines
import ./pace
import ./speck { Line, Pole, Route, Speck, line_count, most_energy, slow_energy }

const refill_steps = 10 * pace.steps_per_second

// How many slow specks each line of a pair holds when the belt is full, and how many fast ones. The
// outer lines are longer, so they hold more, until the belt thins out at its edge.
const shares = [3, 6, 8, 11, 13, 15, 18, 20, 22, 25, 27, 29, 32, 34, 19, 18]

expect 4 * shares.sum() == capacity

// The emptier the belt is, the faster it fills: by about a tenth of its room each second.
pub fn refill(edit belt: Belt, edit rng: Rng) {
  claim belt.light == old belt.light and belt.specks.size >= old belt.specks.size
  claim if old belt.specks.size == capacity { identical(belt, old belt) }
  claim every k, speck in belt.specks {
    if k < old belt.specks.size { speck == (old belt.specks)[k] } else { speck.is_trapped() }
  }

  arrivals = (capacity - belt.specks.size + rng.below(refill_steps)) / refill_steps
  for _ in 0..arrivals { belt.add(missing_speck(belt, edit rng)) }
}

// A speck for a line that's short of its kind. If specks arrived just anywhere, they would pile up
// where the viewer doesn't spill them, and leave the rest of a full belt bare.
fn missing_speck(belt: Belt, edit rng: Rng) -> Speck {
  // Each line's room for fast specks is followed by its room for slow ones.
  var room = List.filled_by(2 * line_count, k => F64(shares[k / 4]))
  for speck in belt.specks { room[2 * speck.route.line + Int(speck.is_slow())] -= 1.0 }
  chosen = rng.weighted(room) else panic("the belt is full")
  new_speck(chosen / 2, chosen % 2 == 1, edit rng)
}

// A speck that the field has just caught. It always turns back above the air.
pub fn new_speck(line: Line, is_slow: Bool, edit rng: Rng) -> Speck {
  claim result.is_trapped() and result.is_slow() == is_slow and result.route.line == line
  claim if is_slow { 2 <= result.energy <= 5 } else { 14 <= result.energy <= 32 }

  summit = lines.summit(line)
  turn = min(air.top + 4 * km + rng.below(1 + rng.below(1 + (summit - air.top) / 2)), summit)
  energy = if is_slow { rng.between(2, slow_energy) } else { rng.between(14, most_energy) }
  pole: Pole = if rng.chance(0.5) { :north } else { :south }
  Speck(rng.below(1_000_000), Route { line, summit, turn }, pole, energy)
}

// Each speck has already flown for a while, so that they don't all start over the equator.
pub fn full_belt(edit rng: Rng) -> Belt {
  claim result.specks.all(speck => speck.is_trapped() and speck.energy > 0)
  claim result.specks.size == 1200 and result.light == Tally {}

  var full = Belt()
  for _ in 0..capacity {
    var speck = missing_speck(full, edit rng)
    for _ in 0..rng.below(600) { _ = speck.fly(pace.stride(speck)) }
    full.add(speck)
  }

  full
}
