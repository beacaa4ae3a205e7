// Plays the world with one finger, as the hints say to.
import shading { Vec2 }
import ./field { Drag }
import ./pace { steps_per_second }
import ./side { Side }
import ./sky { Sky }
import ./world { World }

// Changes the egg's wish until it's this one.
pub fn wish_for(edit world: World, wish: Sky) {
  for side in [Side.left, :left, :left, :right, :left, :left, :left, :right, :left, :left, :left] {
    if world.nest.wish() != wish { world.change_wish(side) }
  }

  expect world.nest.wish() == wish
}

// Holds the drag, or else holds still on the ring. With both, it holds the drag for two seconds,
// taps the ring twice, and repeats. `pause` is the steps that it takes to make each move.
pub fn hatches_in_30_seconds(take world: World, drag: Drag?, ring: Vec2?, pause: Int = 20) -> Bool {
  eggs = world.nest.eggs.size
  for step in 0..30 * steps_per_second {
    beat = if drag is not none and ring is not none { step % (4 * pause + 120) } else { step }
    if drag is some(made) {
      if beat == 0 { world.press(made.from) }
      if beat <= pause {
        world.drag_to(made.from.mix(made.to, F32(beat) / F32(pause)))
      }

      if ring is some(at) and beat >= pause + 120 {
        if beat == pause + 120 { world.release() }
        if beat == 2 * pause + 120 or beat == 3 * pause + 120 {
          world.press(at)
          world.release()
        }
      }
    } else if ring is some(at) and beat == 0 {
      world.press(at)
    }

    world.step()
    if world.nest.eggs.size < eggs { return true }
  }

  false
}
