// Everything that moves, one step at a time. picture.stet draws it.
import random { Rng }
import ./belt { Belt }
import ./pace { steps_per_second }
import ./sun

pub type World { pub readonly belt: Belt, steps: Int = 0, rng: Rng }

pub fn World.new(seed: Int) -> World {
  var rng = random.new(seed)
  belt = sun.full_belt(edit rng)
  World { belt, rng }
}

// Seconds for the shaders. They start again each hour, before an F32 gets too coarse for them.
pub fn World.time(self) -> F32 { F32(@steps % (3600 * steps_per_second)) / steps_per_second }

pub fn World.step(edit self) {
  @steps += 1
  _ = @belt.step()
}
