import shading { vec2 }
import ./glow { glow_of }
import ./pace { steps_per_second }
import ./player { energy_spent, run_for }
import ./world { World }

fn watch(edit dinosaur: Dinosaur, glow: Glow, seconds: Int) {
  var rng = random.new(1)
  for _ in 0..seconds * 60 {
    dinosaur.step(glow, false, 1.0 / 60, edit rng)
    expect abs(dinosaur.along - dinosaur.home) <= range
  }
}

fn light_sleeper() -> Dinosaur { Dinosaur(:runner, :coast, 0.15, 0.4, 1) }

test "a glow overhead wakes a dinosaur, and it goes home to lie down in the dark" {
  var dinosaur = light_sleeper()
  watch(edit dinosaur, glow_of(16, :north, 30), 20)
  expect dinosaur.along != dinosaur.home
  expect dinosaur.is_awake() and dinosaur.standing > 0.9

  watch(edit dinosaur, Glow(), 10)
  expect not dinosaur.is_awake() and dinosaur.standing < 0.01 and dinosaur.gazing < 0.01
  expect abs(dinosaur.along - dinosaur.home) <= 0.01
}

test "it sleeps through a glow that's faint, across the forest, or over the other pole" {
  var dinosaur = light_sleeper()
  watch(
    edit dinosaur,
    each(glow_of(16, :north, 2), glow_of(17, :north, 30), glow_of(16, :south, 30)),
    3,
  )
  expect not dinosaur.is_awake()
}

test "it spends most of its time on the brighter side of its home" {
  var dinosaur = light_sleeper(), rng = random.new(1), steps_on_the_right = 0
  glow = glow_of(12, :north, 30)
  for _ in 0..20_000 {
    dinosaur.step(glow, false, 1.0 / 60, edit rng)
    if dinosaur.along > dinosaur.home { steps_on_the_right += 1 }
  }

  expect steps_on_the_right > 12_000
}

// Runs the world, and returns the species of which any woke, in the order that they did.
fn woken_in(edit world: World, seconds: Int) -> List<Species> {
  var woken = List<Species>()
  for _ in 0..seconds * steps_per_second {
    world.step()
    for dinosaur in world.herd {
      if dinosaur.is_awake() and not woken.has(dinosaur.species) { woken.push(dinosaur.species) }
    }
  }

  woken
}

test "none wakes in the dark, the runners stir at a glimmer, and the hunter only under a blaze" {
  var world = World(each(1, 2, 3))
  expect woken_in(edit world, 5).is_empty()

  world.press(vec2(-2.6, -1.5))
  world.release()
  expect woken_in(edit world, 25) == [:runner]

  world.squeeze()
  woken = woken_in(edit world, 8)
  expect woken.size == Species.all.size and woken.last() == Species.hunter

  run_for(edit world, 40)
  expect not world.herd.any(dinosaur => dinosaur.is_awake())
}

test "whenever it comes, the first squeeze wakes all nine, and the first gust gives light" {
  set_time_limit(2m)
  var waiting = World.opening()
  for _ in 0..40 {
    var squeezed = copy waiting, gusty = copy waiting
    squeezed.squeeze()
    gusty.toggle_wind()
    run_for(edit squeezed, 5)
    run_for(edit gusty, 5)
    expect squeezed.herd.count(dinosaur => dinosaur.is_awake()) == 9 and energy_spent(gusty) > 0

    waiting.step()
  }
}
