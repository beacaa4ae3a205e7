import shading { direction, vec2 }
import ./belt { Tally, capacity }
import ./field { push_on }
import ./glow { Light }
import ./herd { Species }

fn gusty_world(seed: Int) -> World {
  var world = World(seed)
  world.toggle_wind()
  world
}

fn run_for(edit world: World, seconds: Int) {
  for _ in 0..seconds * steps_per_second { world.step() }
}

test "the world opens with the gusts off, no light, and all nine asleep" {
  world = World.opening()
  expect world.belt.light == Tally {} and not world.wind.is_on
  expect world.herd.count(dinosaur => not dinosaur.is_awake()) == 9
}

test "a field that's left alone keeps all of its specks, and the sky stays dark" {
  var world = World(1)
  run_for(edit world, 20)
  expect world.belt.specks.size == capacity and world.belt.light == Tally {}
}

test "after an hour untouched, the opening world has all of its specks and its energy" {
  set_time_limit(15m)
  var world = World.opening()
  energy = world.belt.energy()
  run_for(edit world, 3600)
  expect world.belt.light == Tally {}
  expect world.belt.specks.size == 1200 and world.belt.energy() == energy
}

fn drag_inward(edit world: World, from: Vec2) {
  world.press(from)
  world.drag_to(from * 0.5)
  run_for(edit world, 3)
  world.release()
}

test "a drag spills some of the specks, and their light is mostly green" {
  var world = World(each(1, 2))
  drag_inward(edit world, vec2(3, -1))
  expect capacity / 2 < world.belt.specks.count(speck => speck.is_trapped()) < capacity - 100

  run_for(edit world, 5)
  expect world.belt.light.green > world.belt.light.red * 3 / 2
}

test "a drag of just one second is mostly green too" {
  var world = World(each(1, 2, 3))
  world.press(vec2(2.6, -1))
  for step in 1..=steps_per_second {
    world.drag_to(vec2(2.6 - F32(step) / steps_per_second, -1))
    world.step()
  }

  world.release()
  run_for(edit world, 15)
  expect world.belt.light.green > max(world.belt.light.red * 3 / 2, 100)
}

test "a tap sends a wave, whose light is mostly red" {
  var world = World(each(1, 2))
  world.press(vec2(-2, -2))
  world.release()
  run_for(edit world, 10)
  expect world.belt.light.red > max(world.belt.light.green * 3 / 2, 100)
}

// How far a pointer is from where it was pressed, in trembles. One is ten pixels on a small phone.
type Offset = Int where -8 <= it <= 8
type Stroke = List<Offset> where it.size <= 5
const tremble: F32 = 0.14

fn is_shaken_within(edit world: World, at: Vec2, steps: Int) -> Bool {
  for _ in 0..steps {
    world.step()
    if world.field.shaking(at) > 0 { return true }
  }

  false
}

test "a press shakes the field if it stays put, and never if it's dragged" (
  stroke: Stroke,
  angle: u8,
  lingers: u8,
) {
  set_time_limit(5m)
  var world = World(1), is_shaken = false
  from = vec2(2.6, -1)
  is_dragged = stroke.any(offset => offset.abs() > 1)
  world.press(from)
  for offset in [0] + stroke {
    world.drag_to(from + direction(F32(angle)) * (F32(offset) * tremble))

    // A drag may pass through its start, but doesn't rest there.
    steps = if is_dragged and offset.abs() <= 1 { 2 } else { lingers / 4 }
    if is_shaken_within(edit world, from, steps) { is_shaken = true }
  }

  world.release()
  if is_shaken_within(edit world, from, 30) { is_shaken = true }
  expect is_shaken == not is_dragged
}

// Places on both sides, on the inner lines and the outer, in the air and on the ground.
const places = [
  vec2(-2.6, -1.5), vec2(3.3, -1.5), vec2(1.8, 0), vec2(0, -2), vec2(-1, 1.4), vec2(0, 0),
]

fn percent_green(world: World) -> Int { 100 * world.belt.light.green / energy_spent(world) }

test "a hold gives only red, wherever it is, even if the finger trembles" {
  set_time_limit(5m)
  var world = World(1)
  at = places[each(0..places.size)]
  world.press(at)
  world.drag_to(at + each(vec2(0, 0), vec2(0.07, 0)))
  run_for(edit world, 30)
  expect world.belt.light.red == energy_spent(world) > 1500
}

test "a hold is still red when it has used up most of the slow specks around it" {
  set_time_limit(5m)
  var world = World(1)
  world.press(vec2(3.3, -1.5))
  run_for(edit world, 150)
  red = world.belt.light.red
  run_for(edit world, 30)
  expect world.belt.light.red == energy_spent(world) > red + 100
}

test "shaking again and again gives only red, and squeezing mostly green" {
  set_time_limit(2m)
  seed = each(1, 2)
  var shaken = World(seed), squeezed = World(seed)
  for _ in 0..30 {
    shaken.shake()
    squeezed.squeeze()
    run_for(edit shaken, 1)
    run_for(edit squeezed, 1)
  }

  expect shaken.belt.light.red == energy_spent(shaken) > 3000
  expect percent_green(squeezed) >= 60
}

fn light_from_shaking(steps_apart: Int) -> Int {
  var world = World(1)
  for step in 0..10 * steps_per_second {
    if step % steps_apart == 0 { world.shake() }
    world.step()
  }

  energy_spent(world)
}

test "shaking faster, as by holding the key down, doesn't dim the sky" {
  set_time_limit(2m)

  // The tenth is for chance.
  expect light_from_shaking(each(2, 6, 12)) > light_from_shaking(steps_per_second) * 9 / 10
}

test "a long drag stays mostly green, wherever it starts" {
  set_time_limit(5m)
  var world = World(1)
  from = places[each(0..places.size)]
  world.press(from)
  world.drag_to(from + each(vec2(1, 0), vec2(0, -1)))
  for _ in 0..3 {
    green = world.belt.light.green
    run_for(edit world, 10)
    expect world.belt.light.green > green + 1000 and percent_green(world) >= 55
  }
}

test "once a drag or a hold is released, no more specks are tipped" {
  var world = World(1)
  world.press(vec2(3, -1))
  world.drag_to(each(vec2(3, -1), vec2(1.5, -0.5)))
  run_for(edit world, 2)
  world.release()
  world.drag_to(vec2(2, 1))

  // The last wave takes three seconds to die away.
  run_for(edit world, 3)
  trapped = world.belt.specks.filter(speck => speck.is_trapped())
  run_for(edit world, 10)
  expect trapped.all(
    was => world.belt.specks.any(now => now.seed == was.seed and now.route == was.route)
  )
}

test "a hold that comes just after a drag on the far side doesn't pull" {
  var world = World(1)
  drag_inward(edit world, vec2(3, -1))
  for _ in 0..6 { world.step() }

  world.press(vec2(-3, -1))
  for _ in 0..steps_per_second {
    world.step()
    expect world.field.strain(vec2(-3, -1)) < 0.01
  }
}

test "every speck that a squeeze tips into the air dives, and then the sky is dark again" {
  var world = World(1)
  world.squeeze()
  run_for(edit world, 25)
  expect world.belt.specks.count(speck => not speck.is_trapped()) == 0

  spent = energy_spent(world)
  run_for(edit world, 30)
  expect energy_spent(world) == spent > 5000
}

test "the sun makes up for the specks that were spilled" {
  var world = World(1)
  drag_inward(edit world, vec2(3, -1))
  run_for(edit world, 60)
  expect world.belt.specks.size > capacity - 10
}

test "the same drag lights the sky as well as ever, each time that the field has had a rest" {
  set_time_limit(5m)
  var world = World(1), lights = List<Int>()
  for _ in 0..4 {
    before = energy_spent(world)
    drag_inward(edit world, vec2(3, -1))
    run_for(edit world, 50)
    lights.push(energy_spent(world) - before)
  }

  for light in lights { expect light > max(lights[0] * 3 / 4, 2000) }
}

test "the solar wind keeps lighting the sky when nobody touches it" {
  set_time_limit(2m)
  var world = gusty_world(3)
  for _ in 0..4 {
    before = world.belt.light.green
    run_for(edit world, 30)
    expect world.belt.light.green > before + 1000
  }
}

test "a gust stops when the wind is turned off, and another begins when it's turned on" {
  var world = gusty_world(1)
  run_for(edit world, 2)
  expect world.wind.pressure() > 0
  world.toggle_wind()
  expect world.wind.pressure() == 0

  run_for(edit world, 40)
  green = world.belt.light.green
  run_for(edit world, 30)
  expect world.belt.light.green == green and afterglow(world).total() < 5

  world.toggle_wind()
  run_for(edit world, 8)
  expect world.belt.light.green > green + 500
}

// Runs the world, and returns the species of which any woke, in the order that they did.
fn woken_in(edit world: World, seconds: Int) -> List<Species> {
  var woken = List<Species>()
  for _ in 0..seconds * steps_per_second {
    world.step()
    for dinosaur in world.herd {
      if dinosaur.is_awake() and not woken.has(dinosaur.species) { woken.push(dinosaur.species) }
    }
  }

  woken
}

test "none wakes in the dark, the runners stir at a glimmer, and the hunter only under a blaze" {
  var world = World(each(1, 2, 3))
  expect woken_in(edit world, 5).is_empty()

  world.press(vec2(-2.6, -1.5))
  world.release()
  expect woken_in(edit world, 25) == [:runner]

  world.squeeze()
  woken = woken_in(edit world, 8)
  expect woken.size == Species.all.size and woken.last() == Species.hunter

  run_for(edit world, 40)
  expect not world.herd.any(dinosaur => dinosaur.is_awake())
}

test "whenever it comes, the first squeeze wakes all nine, and the first gust gives light" {
  set_time_limit(2m)
  var waiting = World.opening()
  for _ in 0..40 {
    var squeezed = copy waiting, gusty = copy waiting
    squeezed.squeeze()
    gusty.toggle_wind()
    run_for(edit squeezed, 5)
    run_for(edit gusty, 5)
    expect squeezed.herd.count(dinosaur => dinosaur.is_awake()) == 9 and energy_spent(gusty) > 0

    waiting.step()
  }
}

test "a minute of squeezing doesn't leave the belt short of fast specks for good" {
  set_time_limit(2m)
  var world = World(1)
  for _ in 0..30 {
    world.squeeze()
    run_for(edit world, 2)
  }

  run_for(edit world, 40)
  expect world.belt.specks.count(speck => not speck.is_slow()) > capacity / 2 - 20
}

fn push_once(edit world: World, side: Side) {
  world.hold_key(:arrow(side))
  world.lift_key(:arrow(side))
}

fn glow_on(world: World, side: Side) -> F32 {
  world.glow.overhead(if side == :left { 0 } else { 16 }, 16).total()
}

fn strained_sides(world: World) -> List<Side> {
  Side.all.filter(side => world.field.strain(push_on(side).grip) > 1)
}

test "a push lights its own side of the sky, mostly in green, and wakes some dinosaurs" {
  set_time_limit(2m)
  (side, other) = each((Side.left, Side.right), (Side.right, Side.left))
  var world = World.opening()
  run_for(edit world, each(0..5))
  push_once(edit world, side)
  run_for(edit world, 4)
  expect glow_on(world, side) >= 5 * glow_on(world, other)
  expect world.herd.any(dinosaur => dinosaur.is_awake())

  run_for(edit world, 11)
  expect energy_spent(world) >= 1000 and percent_green(world) > 50
}

test "a push lasts two seconds, or until its key is lifted, however the key repeats" {
  var world = World(1)
  steps_held = each(0, 60, 300)
  world.hold_key(:arrow(:left))
  for step in 0..max(steps_held, 115) {
    if step < steps_held { world.hold_key(:arrow(:left)) } else { world.lift_key(:arrow(:left)) }
    world.step()
  }

  expect strained_sides(world) == [:left]
  world.lift_key(:arrow(:left))
  for _ in 0..20 { world.step() }
  expect strained_sides(world).is_empty()
}

test "each side is held and let go by itself" {
  var world = World(1)
  for side in Side.all { world.hold_key(:arrow(side)) }
  run_for(edit world, 4)
  expect strained_sides(world) == [:left, :right]

  world.lift_key(:arrow(:left))
  run_for(edit world, 1)
  expect strained_sides(world) == [:right]
}

test "a push on the left leaves a drag, a squeeze and waves on the right as they were" {
  var plain = World(1)
  plain.press(vec2(3, -1))
  plain.drag_to(vec2(1.5, -0.5))
  plain.squeeze()
  plain.shake()
  var pushed = copy plain
  push_once(edit pushed, :left)
  for _ in 0..4 * steps_per_second {
    plain.step()
    pushed.step()
    expect (pushed.field.strain(vec2(3, -1)) - plain.field.strain(vec2(3, -1))).abs() < 0.001
    expect pushed.field.shaking(vec2(3, -1)) == plain.field.shaking(vec2(3, -1))
  }

  expect strained_sides(pushed) == [:right]
}

// One thing that a viewer does. A place is in thirtieths of the planet's radius.
type Act =
  | press(x: i8, y: i8)
  | drag_to(x: i8, y: i8)
  | release
  | squeeze
  | shake
  | toggle_wind
  | hold_key(Key)
  | lift_key(Key)

type Acts = List<Act> where it.size <= 6

fn perform(edit world: World, act: Act) {
  match act {
    :press(x, y) => world.press(vec2(F32(x), F32(y)) / 30)
    :drag_to(x, y) => world.drag_to(vec2(F32(x), F32(y)) / 30)
    :release => world.release()
    :squeeze => world.squeeze()
    :shake => world.shake()
    :toggle_wind => world.toggle_wind()
    :hold_key(key) => world.hold_key(key)
    :lift_key(key) => world.lift_key(key)
  }
}

test "nothing but its own release ends the push on a side that's held" (acts: Acts) {
  set_time_limit(5m)
  var world = World(1)
  world.hold_key(:arrow(:left))
  for act in acts {
    if act != :lift_key(:arrow(:left)) { perform(edit world, act) }
    for _ in 0..steps_per_second / 2 { world.step() }
    expect strained_sides(world).has(:left)
  }
}

test "nothing but its own lift ends a held S or W" (acts: Acts) {
  set_time_limit(5m)
  key = each(Key.s, :w)
  var world = World(1)
  world.hold_key(key)
  for act in acts {
    if act != :lift_key(key) { perform(edit world, act) }
    for _ in 0..steps_per_second / 2 { world.step() }
  }

  // By then any other squeeze or wave has worn off.
  world.cancel_press()
  world.lift_key(if key == :s { :w } else { :s })
  run_for(edit world, 4)
  expect (world.field.strain(vec2(0, 9)) > 0.7) == (key == :s)
  expect (world.field.shaking(vec2(2.2, -2.2)) > 0.1) == (key == :w)
}

test "a single press of S or W does just what its button does" {
  var keyed = World(1), clicked = World(1)
  key = each(Key.s, :w)
  keyed.hold_key(key)
  if key == :s { clicked.squeeze() } else { clicked.shake() }
  lifted_at = each(0, 6, 29)
  for step in 0..4 * steps_per_second {
    if step == lifted_at { keyed.lift_key(key) }
    keyed.step()
    clicked.step()
  }

  expect keyed.belt == clicked.belt and keyed.belt.light != Tally {}
}

// All the light in the air, whether it's shining yet or not.
fn afterglow(world: World) -> Light {
  var sum = Light {}
  for cell in world.glow.cells { sum += cell.excited + cell.shining }
  sum
}

fn energy_spent(world: World) -> Int { world.belt.received - world.belt.energy() }

test "whatever the viewer does, the sky gains no more light than the specks lose" (acts: Acts) {
  set_time_limit(5m)
  var world = gusty_world(1)
  for act in acts {
    perform(edit world, act)
    for _ in 0..steps_per_second / 2 {
      (light, spent) = (afterglow(world).total(), energy_spent(world))
      world.step()

      // The tenth of a unit is for rounding.
      expect afterglow(world).total() - light <= F32(energy_spent(world) - spent) + 0.1
    }
  }
}

test "whatever the viewer has done, the field is at rest eight seconds after it stops" (
  acts: Acts,
) {
  set_time_limit(5m)
  var world = World(1)
  for act in acts {
    perform(edit world, act)
    for _ in 0..steps_per_second / 2 { world.step() }
  }

  world.release()
  for key in [Key.s, :w, :arrow(:left), :arrow(:right)] { world.lift_key(key) }
  if world.wind.is_on { world.toggle_wind() }
  run_for(edit world, 8)
  expect world.field.is_at_rest()
}

// A plain model of one color in the whole sky, which knows nothing but the ledger's figure.
data SkyModel { lasts: F64, counted: Int = 0, excited: F64 = 0.0, shining: F64 = 0.0 }

fn SkyModel.step(edit self, counted: Int) {
  released = @excited * 4.0 / 60.0
  @shining += released - @shining / @lasts / 60.0
  @excited += F64(counted - @counted) - released
  @counted = counted
}

fn SkyModel.matches(self, light: F32) -> Bool { (F64(light) - @excited - @shining).abs() < 0.1 }

test "through a storm and after it, the sky holds just the ledger's light, less what has faded" {
  set_time_limit(2m)
  var world = World(2)
  var red = SkyModel { lasts: 5.0 }, green = SkyModel { lasts: 3.5 }
  var violet = SkyModel { lasts: 2.5 }
  world.squeeze()
  world.shake()
  for _ in 0..30 * steps_per_second {
    world.step()
    red.step(world.belt.light.red)
    green.step(world.belt.light.green)
    violet.step(world.belt.light.violet)
    light = afterglow(world)
    expect red.matches(light.red) and green.matches(light.green) and violet.matches(light.violet)
  }

  expect min(red.counted, green.counted) > 1000 and violet.counted > 100
}
