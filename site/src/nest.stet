// Three eggs, which take turns to wish for a sky, and hatch once it has warmed them.
import ./herd { Dinosaur, Species }
import ./pace { step_seconds, steps_per_second }
import ./side { Side }
import ./sky { Look, Sky }

pub const seconds_to_hatch = 12
const steps_to_hatch = seconds_to_hatch * steps_per_second
pub const hatching_seconds = 3.0

// The nights are counted from 1.
pub type Night = Int where it >= 1

pub data Egg { species: Species, along: F32, wish: Sky }

// The wish of each egg in turn, on each of three nights that come round again.
table wish_of(round: Int, turn: Int) -> Sky {
  0 | 0 => Sky { left: :green, right: :green }
  0 | 1 => Sky { left: :red, right: :red }
  0 | _ => Sky { left: :green, right: :dark }
  1 | 0 => Sky { left: :dark, right: :green }
  1 | 1 => Sky { left: :red, right: :red }
  1 | _ => Sky { left: :green, right: :red }
  _ | 0 => Sky { left: :red, right: :green }
  _ | 1 => Sky { left: :green, right: :dark }
  _ | _ => Sky { left: :green, right: :green }
}

// An egg that hatched `age` seconds ago, and is still being made much of.
pub data Hatching { egg: Egg, age: F32 = 0 }

// It's the first egg's turn, and `warmth` is that egg's, in steps.
pub type Nest {
  pub readonly eggs: List<Egg>,
  pub readonly warmth: Int = 0,
  pub readonly hatching: Hatching? = none,
}
  claim 0 <= @warmth < 720
  // No egg can be warmed by darkness alone.
  claim @eggs.all(egg => egg.wish.left != :dark or egg.wish.right != :dark)

pub fn Nest.new(night: Night) -> Nest {
  round = (night - 1) % 3
  Nest {
    eggs: [
      Egg { species: :horned, along: -0.06, wish: wish_of(round, 0) },
      Egg { species: :crested, along: 0.07, wish: wish_of(round, 1) },
      Egg { species: :long_neck, along: 0.005, wish: wish_of(round, 2) },
    ],
  }
}

// It's none once every egg has hatched.
pub fn Nest.wish(self) -> Sky? { @eggs.first()?.wish }

// What one half of a wish changes to. The two are never both dark, or an egg would hatch unlit.
table look_after(look: Look, other_half: Look) -> Look {
  :dark  | _     => :red
  :red   | _     => :green
  :green | :dark => :red
  :green | _     => :dark
}

// A half has gone one place round dark, red, green, or two if that would leave both halves dark.
spec fn has_moved_on(was: Look, now: Look, other_half: Look) -> Bool {
  round = [Look.dark, :red, :green]
  places = if was == :green and other_half == :dark { 2 } else { 1 }
  any k in 0..3 { was == round[k] and now == round[(k + places) % 3] }
}

// This half of the first egg's wish has moved on, that egg is cold, and the later ones are as they
// were. An empty nest hasn't changed.
pub spec fn Nest.is_changed_from(self, was: Nest, side: Side) -> Bool {
  if was.eggs.size == 0 { return identical(self, was) }
  if @eggs.size != was.eggs.size { return false }
  (before, now) = (was.eggs[0].wish, @eggs[0].wish)
  is_moved = match side {
    :left => has_moved_on(before.left, now.left, before.right) and now.right == before.right
    :right => has_moved_on(before.right, now.right, before.left) and now.left == before.left
  }

  is_moved and @warmth == 0 and identical(@eggs[1..], was.eggs[1..])
}

pub fn Nest.change_wish(edit self, side: Side) {
  claim @is_changed_from(old self, side)

  wish = @wish() else return
  @eggs[0].wish = match side {
    :left => Sky { ..wish, left: look_after(wish.left, wish.right) }
    :right => Sky { ..wish, right: look_after(wish.right, wish.left) }
  }

  @warmth = 0
}

// In a step, an egg warms under its wish and otherwise cools. At twelve seconds, which are 720
// steps, it hatches, and the next begins cold.
pub spec fn Nest.follows(self, was: Nest, sky: Sky) -> Bool {
  is_granted = was.eggs.size > 0 and sky == was.eggs[0].wish
  warmed = if is_granted { was.warmth + 1 } else { max(was.warmth - 1, 0) }
  if is_granted and warmed == 720 {
    identical(@eggs, was.eggs[1..]) and @warmth == 0
  } else {
    identical(@eggs, was.eggs) and @warmth == warmed
  }
}

// One step under this sky. Returns a hatchling, if the egg is warm enough.
pub fn Nest.bask(edit self, sky: Sky) -> Dinosaur? {
  claim @follows(old self, sky)
  claim (result is not none) == (@eggs.size < old @eggs.size)
  claim if result is some(hatchling) { hatchling.species == (old @eggs)[0].species }

  if edit @hatching is some(hatching) { hatching.age += step_seconds }
  if @hatching is some(hatching) and hatching.age >= hatching_seconds { @hatching = none }

  @warmth = if @wish() == sky { @warmth + 1 } else { max(@warmth - 1, 0) }
  if @warmth < steps_to_hatch { return none }

  @warmth = 0
  egg = @eggs.remove(0)
  @hatching = Hatching { egg }
  hatchling = Dinosaur(egg.species, :coast, 0.1, egg.along * 2.8, 2)
  Dinosaur { ..hatchling, along: egg.along, awake_for: 5 }
}

// How near the egg is to hatching, from 0 to 1.
pub fn Nest.ripeness(self) -> F32 { F32(@warmth) / steps_to_hatch }
