// The sun, which keeps the field supplied with specks.
import random { Rng }
import ./air { km }
import ./belt { Belt, Tally, capacity }
import ./lines
import ./pace
import ./speck { Pole, Route, Speck, line_count, most_energy, slow_energy }

const refill_steps = 10 * pace.steps_per_second

// The emptier the belt is, the faster it fills: by about a tenth of its room each second.
pub fn refill(edit belt: Belt, edit rng: Rng) {
  claim belt.light == old belt.light and belt.specks.size >= old belt.specks.size
  claim every k, speck in belt.specks {
    if k < old belt.specks.size { speck == (old belt.specks)[k] } else { speck.is_trapped() }
  }

  arrivals = (capacity - belt.specks.size + rng.below(refill_steps)) / refill_steps
  for _ in 0..arrivals {
    // Each is of the scarcer kind, or slow specks would take the places of the fast ones that gusts
    // spill.
    is_slow = 2 * belt.specks.count(speck => speck.is_slow()) < belt.specks.size
    belt.add(new_speck(is_slow, edit rng))
  }
}

// A speck that the field has just caught. It always turns back above the air.
pub fn new_speck(is_slow: Bool, edit rng: Rng) -> Speck {
  claim result.is_trapped() and result.is_slow() == is_slow
  claim if is_slow { 2 <= result.energy <= 5 } else { 14 <= result.energy <= 32 }

  // The outer lines are longer, so they get more of the specks.
  line = max(rng.below(line_count), rng.below(line_count) - 4)
  summit = lines.summit(line)
  turn = min(air.top + 4 * km + rng.below(1 + rng.below(1 + (summit - air.top) / 2)), summit)
  energy = if is_slow { rng.between(2, slow_energy) } else { rng.between(14, most_energy) }
  pole: Pole = if rng.chance(0.5) { :north } else { :south }
  Speck(rng.below(1_000_000), Route { line, summit, turn }, pole, energy)
}

// Each speck has already flown for a while, so that they don't all start over the equator.
pub fn full_belt(edit rng: Rng) -> Belt {
  claim result.specks.size == 1200 and result.specks.all(speck => speck.is_trapped())
  claim result.light == Tally {}

  var full = Belt()
  for k in 0..capacity {
    var speck = new_speck(k % 2 == 0, edit rng)
    for _ in 0..rng.below(600) { _ = speck.fly(pace.stride(speck)) }
    full.add(speck)
  }

  full
}
