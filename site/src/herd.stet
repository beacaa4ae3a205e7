// What the dinosaurs do. They sleep in the dark, and wake to watch the sky and follow its light.
// By day, they never sleep.
import random { Rng }
import shading { Vec2, abs, clamp, sign }
import ./glow { Glow }
import ./hills { Row }
import ./speck { line_count }

pub type Species = long_neck | crested | horned | hunter | runner

// How long one stays up once the sky has dimmed and it has walked home.
const wakeful_seconds = 4.0
const close_enough = 0.01

// It strays no farther than this from its home.
pub const range = 0.12

// `home`, `along` and `goal` are places on its row's crest. It wakes when the sky above it is
// brighter than `wakes_at`. The fields from `facing` on are its pose, and ease toward what it's
// doing.
pub data Dinosaur {
  species: Species,
  row: Row,
  size: F32,
  home: F32,
  wakes_at: F32,
  along: F32,
  goal: F32,
  awake_for: F32 = 0,
  facing: F32,
  standing: F32 = 0,
  gazing: F32 = 0,
  walking: F32 = 0,
  stride: F32 = 0,
}

pub fn Dinosaur.new(species: Species, row: Row, size: F32, home: F32, wakes_at: F32) -> Dinosaur {
  Dinosaur { species, row, size, home, wakes_at, along: home, goal: home, facing: -sign(home) }
}

// The small ones wake at a glimmer, and the hunter only under a blazing sky.
pub fn sleeping_herd() -> List<Dinosaur> {
  [
    Dinosaur(:long_neck, :skyline, 0.42, -0.36, 12),
    Dinosaur(:long_neck, :skyline, 0.33, 0.38, 20),
    Dinosaur(:crested, :ridge, 0.22, 0.03, 16),
    Dinosaur(:crested, :shore, 0.25, -0.36, 24),
    Dinosaur(:hunter, :shore, 0.27, 0.34, 75),
    Dinosaur(:horned, :meadow, 0.3, -0.33, 35),
    Dinosaur(:horned, :meadow, 0.22, 0.36, 9),
    Dinosaur(:runner, :coast, 0.16, -0.4, 4),
    Dinosaur(:runner, :coast, 0.15, 0.4, 6),
  ]
}

pub fn Dinosaur.is_awake(self) -> Bool { @awake_for > 0 }

// It stands a little in front of the crest, clear of the thicket.
pub fn Dinosaur.foot(self) -> Vec2 { @row.point(@along) - @row.up(@along) * @row.footing }

pub fn Dinosaur.step(edit self, glow: Glow, is_day: Bool, seconds: F32, edit rng: Rng) {
  claim if is_day { @is_awake() }

  (left, right) = (brightness_over(@along - 0.2, glow), brightness_over(@along + 0.2, glow))
  is_dazzled = is_day or max(left, right) > @wakes_at
  is_home = abs(@home - @along) <= close_enough
  if is_dazzled {
    @awake_for = wakeful_seconds
  } else if is_home {
    @awake_for = max(@awake_for - seconds, 0)
  }

  if not is_dazzled {
    @goal = @home
  } else if rng.chance(F64(seconds) / 5.0) {
    toward_light = sign(right - left) * 0.5
    @goal = @home + range * clamp(toward_light + F32(rng.float()) * 2 - 1, -1, 1)
  }

  is_walking = abs(@goal - @along) > close_enough and @standing > 0.9
  ease(edit @standing, @is_awake(), 1.6 * seconds)
  ease(edit @gazing, is_dazzled and not is_walking, 1.5 * seconds)
  ease(edit @walking, is_walking, 5 * seconds)
  @walk(is_walking, seconds)
}

// It turns to face its goal before it sets off, and rests facing the others.
fn Dinosaur.walk(edit self, is_walking: Bool, seconds: F32) {
  way = if is_walking { sign(@goal - @along) } else { -sign(@home) }
  @facing = clamp(@facing + way * 7 * seconds, -1, 1)
  if is_walking and @facing == way {
    distance = seconds * (if @species == :runner { 0.12 } else { 0.055 })
    @along += way * distance
    @stride += 11 * distance / @size
  }
}

fn ease(edit amount: F32, is_on: Bool, share: F32) {
  amount += ((if is_on { 1 } else { 0 }) - amount) * share
}

fn brightness_over(along: F32, glow: Glow) -> F32 {
  first_column = ((along + 1) * line_count / 2 - 2.5).to_int_clamped(0, line_count - 6)
  glow.overhead(first_column, 6).total()
}
