import ./glow { glow_of }

fn watch(edit dinosaur: Dinosaur, glow: Glow, seconds: Int) {
  var rng = random.new(1)
  for _ in 0..seconds * 60 {
    dinosaur.step(glow, false, 1.0 / 60, edit rng)
    expect abs(dinosaur.along - dinosaur.home) <= range
  }
}

fn light_sleeper() -> Dinosaur { Dinosaur(:runner, :coast, 0.15, 0.4, 1) }

test "a glow overhead wakes a dinosaur, and it goes home to lie down in the dark" {
  var dinosaur = light_sleeper()
  watch(edit dinosaur, glow_of(16, :north, 30), 20)
  expect dinosaur.along != dinosaur.home
  expect dinosaur.is_awake() and dinosaur.standing > 0.9

  watch(edit dinosaur, Glow(), 10)
  expect not dinosaur.is_awake() and dinosaur.standing < 0.01 and dinosaur.gazing < 0.01
  expect abs(dinosaur.along - dinosaur.home) <= 0.01
}

test "it sleeps through a glow that's faint, across the forest, or over the other pole" {
  var dinosaur = light_sleeper()
  watch(
    edit dinosaur,
    each(glow_of(16, :north, 2), glow_of(17, :north, 30), glow_of(16, :south, 30)),
    3,
  )
  expect not dinosaur.is_awake()
}

test "it spends most of its time on the brighter side of its home" {
  var dinosaur = light_sleeper(), rng = random.new(1), steps_on_the_right = 0
  glow = glow_of(12, :north, 30)
  for _ in 0..20_000 {
    dinosaur.step(glow, false, 1.0 / 60, edit rng)
    if dinosaur.along > dinosaur.home { steps_on_the_right += 1 }
  }

  expect steps_on_the_right > 12_000
}
