// Everything that moves, one step at a time. picture.stet draws it.
import random { Rng }
import shading { Vec2 }
import ./belt { Belt }
import ./field { Field }
import ./glow { Glow }
import ./hand { Hand }
import ./herd { Dinosaur, sleeping_herd }
import ./pace { steps_per_second }
import ./spill
import ./sun

const step_seconds: F32 = 1.0 / F32(steps_per_second)

pub type World {
  pub readonly belt: Belt,
  pub readonly field: Field = Field(),
  pub readonly glow: Glow = Glow(),
  pub readonly herd: List<Dinosaur> = sleeping_herd(),
  hand: Hand = Hand(),
  steps: Int = 0,
  rng: Rng,
}

pub fn World.new(seed: Int) -> World {
  var rng = random.new(seed)
  belt = sun.full_belt(edit rng)
  World { belt, rng }
}

// Seconds for the shaders. They start again each hour, before an F32 gets too coarse for them.
pub fn World.time(self) -> F32 { F32(@steps % (3600 * steps_per_second)) / steps_per_second }

pub fn World.press(edit self, at: Vec2) { @hand.press(at, edit @field) }

pub fn World.drag_to(edit self, at: Vec2) { @hand.move_to(at) }

pub fn World.release(edit self) { @hand = Hand() }

pub fn World.step(edit self) {
  @steps += 1
  @hand.step(edit @field, step_seconds)
  @field.step(@hand.drag, 0, step_seconds)
  spill.tip_some(edit @belt, @field, step_seconds, edit @rng)
  @glow.step(@belt.step(), step_seconds)
  sun.refill(edit @belt, edit @rng)
  for edit dinosaur in @herd { dinosaur.step(@glow, step_seconds, edit @rng) }
}
