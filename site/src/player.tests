// What the tests that play the world share, when they need no page.
import shading { Vec2, vec2 }
import ./field { Drag }
import ./glow { Light }
import ./keys { Key }
import ./pace { steps_per_second }
import ./sky { Look }
import ./world { World }

pub fn gusty_world(seed: Int) -> World {
  var world = World(seed)
  world.toggle_wind()
  world
}

pub fn run_for(edit world: World, seconds: Int) {
  for _ in 0..seconds * steps_per_second { world.step() }
}

// Puts the key down, and lifts it at once.
pub fn press_once(edit world: World, key: Key) {
  world.hold_key(key)
  world.lift_key(key)
}

// Runs the world, and returns the second in which each egg hatched. The keys in `keep_pressing` are
// pressed and lifted every `steps_apart`.
pub fn hatchings_in(
  edit world: World,
  seconds: Int,
  keep_pressing: [Key] = [],
  steps_apart: Int = 60,
) -> List<Int> {
  var hatchings = List<Int>()
  for step in 0..seconds * steps_per_second {
    if step % steps_apart == 0 {
      for key in keep_pressing { press_once(edit world, key) }
    }

    eggs = world.nest.eggs.size
    world.step()
    if world.nest.eggs.size < eggs { hatchings.push(step / steps_per_second) }
  }

  hatchings
}

// The keys that make each sky that's wished for.
pub table keys_for(left: Look, right: Look) -> List<Key> {
  :green | :green => [:s]
  :red   | :red   => [:w]
  :green | :dark  => [:arrow(:left)]
  :dark  | _      => [:arrow(:right)]
  :green | :red   => [:arrow(:left), :w]
  :red   | _      => [:arrow(:right), :w]
}

// A drag on the right, toward the planet, that fits a wide window.
pub const firm_drag = Drag { from: vec2(3.2, -1), to: vec2(1.8, -0.6) }

pub fn drag_inward(edit world: World, from: Vec2) {
  world.press(from)
  world.drag_to(from * 0.5)
  run_for(edit world, 3)
  world.release()
}

pub fn energy_spent(world: World) -> Int { world.belt.received - world.belt.energy() }

pub fn percent_green(world: World) -> Int { 100 * world.belt.light.green / energy_spent(world) }

// All of the afterglow, over both poles, whether it's shining yet or not.
pub fn light_in_the_air(world: World) -> Light {
  var sum = Light {}
  for cell in world.glow.cells { sum += cell.excited + cell.shining }
  sum
}

// One thing that a viewer does. A place is in thirtieths of the planet's radius.
pub type Act =
  | press(x: i8, y: i8)
  | drag_to(x: i8, y: i8)
  | release
  | squeeze
  | shake
  | toggle_wind
  | hold_key(Key)
  | lift_key(Key)

pub type Acts = List<Act> where it.size <= 6

pub fn perform(edit world: World, act: Act) {
  match act {
    :press(x, y) => world.press(vec2(F32(x), F32(y)) / 30)
    :drag_to(x, y) => world.drag_to(vec2(F32(x), F32(y)) / 30)
    :release => world.release()
    :squeeze => world.squeeze()
    :shake => world.shake()
    :toggle_wind => world.toggle_wind()
    :hold_key(key) => world.hold_key(key)
    :lift_key(key) => world.lift_key(key)
  }
}
