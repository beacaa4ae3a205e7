import ./pace { steps_per_second }
import ./player { Acts, energy_spent, gusty_world, light_in_the_air, perform }
import ./speck { Energy, Line, Route, Speck }
import ./world { World }

// The glow just after one speck has dived into the air.
pub fn glow_of(line: Line, pole: Pole, energy: Energy) -> Glow {
  var speck = Speck(5000, Route { line, summit: 400 * km, turn: 0 }, pole, energy), glow = Glow()
  for _ in 0..60 {
    flashes: List<Flash> = if speck.fly(20 * km) is some(flash) { [flash] } else { [] }
    glow.step(flashes, 1.0 / 60)
  }

  glow
}

test "a flash lights the one cell that it's in" {
  pole = each(Pole.north, Pole.south)
  glow = glow_of(0, pole, 1)
  expect glow.cells[cell_index(pole, 31, 31)].shining.red > 0.5
  expect glow.cells.count(cell => cell != Cell {}) == 1
}

test "each color lies in its own bands of height, above the foot of the speck's line" {
  line = each(0..line_count)
  column = if line % 2 == 0 { 31 - line / 2 } else { line / 2 }
  for index, cell in glow_of(line, :north, 32).cells {
    if cell == Cell {} { continue }
    kilometers = index / 32 * 10
    expect index % 32 == column
    expect (cell.shining.red > 0) == (220 <= kilometers < 320)
    expect (cell.shining.green > 0) == (100 <= kilometers < 220)
    expect (cell.shining.violet > 0) == (kilometers < 100)
  }
}

test "each color of light is drawn in its own hue" {
  (red, green, violet) =
    (one_unit(:red).color(), one_unit(:green).color(), one_unit(:violet).color())
  expect red.r > 2 * max(red.g, red.b)
  expect green.g > 2 * max(green.r, green.b)
  expect violet.b > violet.r > 2 * violet.g
}

test "the air never shines with more light than it was given, and goes dark again" {
  var glow = glow_of(5, :north, 30)
  for _ in 0..40 * 60 {
    expect total_of(glow) <= 30
    glow.step([], 1.0 / 60)
  }

  expect total_of(glow) < 0.01 and glow.sparks.is_empty()
}

test "the forest is lit by just the glow that's over it" {
  glow = glow_of(5, :north, 30)
  expect (glow.overhead(0, 16).total() * 16 - total_of(glow)).abs() < 0.001
  expect glow.overhead(16, 16) == Light {} and glow_of(5, :south, 30).overhead(0, 32) == Light {}
}

test "a flash glints once, for about a third of a second" {
  var speck = Speck(0, Route { line: 0, summit: air.top, turn: 0 }, :north, 1), glow = Glow()
  flash = speck.fly(km) else panic("the speck missed the air")
  glow.step([flash], 0.1)
  expect glow.sparks == [Spark { flash }]

  for _ in 0..3 { glow.step([], 0.1) }
  expect glow.sparks.size == 1

  glow.step([], 0.1)
  expect glow.sparks.is_empty()
}

fn total_of(glow: Glow) -> F32 {
  var sum = Light {}
  for cell in glow.cells { sum += cell.shining }
  sum.total()
}

test "whatever the viewer does, the sky gains no more light than the specks lose" (acts: Acts) {
  set_time_limit(5m)
  var world = gusty_world(1)
  for act in acts {
    perform(edit world, act)
    for _ in 0..steps_per_second / 2 {
      (light, spent) = (light_in_the_air(world).total(), energy_spent(world))
      world.step()

      // The tenth of a unit is for rounding.
      expect light_in_the_air(world).total() - light <= F32(energy_spent(world) - spent) + 0.1
    }
  }
}

// A plain model of one color in the whole sky, which knows nothing but the ledger's figure.
data SkyModel { lasts: F64, counted: Int = 0, excited: F64 = 0.0, shining: F64 = 0.0 }

fn SkyModel.step(edit self, counted: Int) {
  released = @excited * 4.0 / 60.0
  @shining += released - @shining / @lasts / 60.0
  @excited += F64(counted - @counted) - released
  @counted = counted
}

fn SkyModel.matches(self, light: F32) -> Bool { (F64(light) - @excited - @shining).abs() < 0.1 }

test "through a storm and after it, the sky holds just the ledger's light, less what has faded" {
  set_time_limit(2m)
  var world = World(2)
  var red = SkyModel { lasts: 5.0 }, green = SkyModel { lasts: 3.5 }
  var violet = SkyModel { lasts: 2.5 }
  world.squeeze()
  world.shake()
  for _ in 0..30 * steps_per_second {
    world.step()
    red.step(world.belt.light.red)
    green.step(world.belt.light.green)
    violet.step(world.belt.light.violet)
    light = light_in_the_air(world)
    expect red.matches(light.red) and green.matches(light.green) and violet.matches(light.violet)
  }

  expect min(red.counted, green.counted) > 1000 and violet.counted > 100
}
