// What the tests that play the world share, when they need no page.
import shading { Vec2, vec2 }
import ./glow { Light }
import ./keys { Key }
import ./pace { steps_per_second }
import ./world { World }

pub fn gusty_world(seed: Int) -> World {
  var world = World(seed)
  world.toggle_wind()
  world
}

pub fn run_for(edit world: World, seconds: Int) {
  for _ in 0..seconds * steps_per_second { world.step() }
}

pub fn drag_inward(edit world: World, from: Vec2) {
  world.press(from)
  world.drag_to(from * 0.5)
  run_for(edit world, 3)
  world.release()
}

pub fn energy_spent(world: World) -> Int { world.belt.received - world.belt.energy() }

pub fn percent_green(world: World) -> Int { 100 * world.belt.light.green / energy_spent(world) }

// All of the afterglow, over both poles, whether it's shining yet or not.
pub fn light_in_the_air(world: World) -> Light {
  var sum = Light {}
  for cell in world.glow.cells { sum += cell.excited + cell.shining }
  sum
}

// One thing that a viewer does. A place is in thirtieths of the planet's radius.
pub type Act =
  | press(x: i8, y: i8)
  | drag_to(x: i8, y: i8)
  | release
  | squeeze
  | shake
  | toggle_wind
  | hold_key(Key)
  | lift_key(Key)

pub type Acts = List<Act> where it.size <= 6

pub fn perform(edit world: World, act: Act) {
  match act {
    :press(x, y) => world.press(vec2(F32(x), F32(y)) / 30)
    :drag_to(x, y) => world.drag_to(vec2(F32(x), F32(y)) / 30)
    :release => world.release()
    :squeeze => world.squeeze()
    :shake => world.shake()
    :toggle_wind => world.toggle_wind()
    :hold_key(key) => world.hold_key(key)
    :lift_key(key) => world.lift_key(key)
  }
}
