// Decides which specks a disturbed field tips toward the air.
import random { Rng }
import ./air { Height, km }
import ./belt { Belt }
import ./field { Field }
import ./journeys
import ./lines
import ./speck { Speck }

// Only this share of the specks is looked at in each step, since finding each one is the slow part.
const share_tried = 0.1

// A squeeze mostly tips fast specks and a wave tips slow ones, so the viewer can choose between
// green and red. If waves tipped even a few fast ones, a long hold would use up the slow ones
// around it, and turn green.
fn tips_per_second(speck: Speck, field: Field) -> F32 {
  claim if field.is_at_rest() { not (result > 0) }

  at = lines.place(speck.route.line, lines.progress(speck)).point()
  (strain, shaking) = (min(field.strain(at), 1.5), field.shaking(at))
  if speck.is_slow() { 0.08 * strain + 1.6 * shaking } else { 0.6 * strain }
}

fn happens(chance: F64, edit rng: Rng) -> Bool {
  claim if result { chance > 0.0 }

  rng.chance(chance)
}

// A speck that would reach the air goes all the way. If it only grazed it, even a fast one would
// glow red, or never collide at all.
fn drop_for(speck: Speck, edit rng: Rng) -> Height {
  drop = rng.between(150 * km, 1100 * km)
  if speck.route.turn - drop >= air.top { drop } else { speck.route.turn }
}

// The speck is where it was, on the same line and with the same energy, and turns back no higher.
spec fn is_only_lowered(was: Speck, now: Speck) -> Bool {
  now.route.line == was.route.line
    and now.pole == was.pole
    and now.height == was.height
    and now.energy == was.energy
    and now.route.turn <= was.route.turn
}

pub fn tip_some(edit belt: Belt, field: Field, seconds: F32, edit rng: Rng) {
  proved require 0 <= seconds <= 1
  claim belt.received == old belt.received and belt.light == old belt.light
  claim belt.specks.size == old belt.specks.size
  claim every k, speck in belt.specks { is_only_lowered((old belt.specks)[k], speck) }

  // An undisturbed field tips nothing.
  claim if field.is_at_rest() { identical(belt, old belt) }

  // A speck that leaves its trap dives, and nothing disturbs it on the way down.
  claim every k, speck in old belt.specks {
    if speck.is_trapped() {
      belt.specks[k].is_trapped() or belt.specks[k].route.turn <= journeys.deep
    } else {
      belt.specks[k] == speck
    }
  }

  count = belt.specks.size
  for _ in 0..(F64(count) * share_tried).ceil().to_int_clamped() {
    index = rng.below(count)
    speck = belt.specks[index]
    if not speck.is_trapped() { continue }
    chance = F64(tips_per_second(speck, field) * seconds / share_tried)
    prove if field.is_at_rest() { not (chance > 0.0) }
    if happens(chance, edit rng) { belt.tip(index, drop_for(speck, edit rng)) }
  }
}
