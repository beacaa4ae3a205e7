// Everything that moves, one step at a time. picture.stet draws it.
import random { Rng }
import shading { Vec2, vec2 }
import ./belt { Belt, Tally }
import ./dawn
import ./field { Field }
import ./glow { Glow }
import ./hand { Hand }
import ./herd { Dinosaur, sleeping_herd }
import ./journeys
import ./keys { Key, Keys }
import ./nest { Nest, Night }
import ./pace { step_seconds, steps_per_second }
import ./side { Side }
import ./sky { Watch }
import ./spill
import ./sun
import ./wind { Wind }

const squeeze_pressure: F32 = 0.8

// `lit_steps` are those from the night's first flash until dawn, and `day_steps` those since dawn.
pub type World {
  pub readonly night: Night,
  pub readonly belt: Belt,
  pub readonly field: Field = Field(),
  pub readonly glow: Glow = Glow(),
  pub readonly herd: List<Dinosaur> = sleeping_herd(),
  pub readonly watch: Watch = Watch(),
  pub readonly nest: Nest,
  pub readonly wind: Wind = Wind(),
  hand: Hand = Hand(),
  keys: Keys = Keys(),
  steps: Int = 0,
  lit_steps: Int = 0,
  day_steps: Int = 0,
  rng: Rng,
}
  // The sky has been given just the light that the specks have paid for, in each color.
  claim @glow.given.count(flash => flash.color == :red) == @belt.light.red
  claim @glow.given.count(flash => flash.color == :green) == @belt.light.green
  claim @glow.given.count(flash => flash.color == :violet) == @belt.light.violet
  // Each speck either turns back above the air, or is on a dive that journeys.stet's proofs cover.
  claim @belt.specks.all(speck => speck.is_trapped() or speck.route.turn <= journeys.deep)
  // Each egg that hatches joins the herd.
  claim @herd.size + @nest.eggs.size == 12
  // There's no daylight until every egg has hatched, and from then on the whole herd is awake.
  claim if @nest.eggs.size > 0 { @day_steps == 0 }
  claim if @nest.eggs.size == 0 { @herd.all(dinosaur => dinosaur.is_awake()) }
  // The night isn't timed until its first flash.
  claim if @belt.light == Tally {} { @lit_steps == 0 }

pub fn World.new(seed: Int, night: Night = 1) -> World {
  var rng = random.new(seed)
  belt = sun.full_belt(edit rng)
  World { night, belt, nest: Nest(night), rng }
}

// Nothing is acting on the field, and it isn't moving.
spec fn World.is_calm(self) -> Bool {
  @field.is_at_rest()
    and not @wind.is_on
    and not @is_held()
    and every key: Key { not @is_down(key) and not @keys.is_acting(key) }
}

// There has been no flash, none is on its way, and the three eggs are cold.
spec fn World.is_untouched(self) -> Bool {
  @is_calm()
    and @belt.light == Tally {}
    and @belt.specks.size == 1200
    and @belt.specks.all(speck => speck.is_trapped() and speck.energy > 0)
    and @watch.seen.all(flashes => flashes.is_empty())
    and @nest.eggs.size == 3
    and @nest.warmth == 0
}

// The world as a visitor first sees it, and as each later night begins.
pub fn World.opening(night: Night = 1) -> World {
  claim result.is_untouched() and result.night == night

  World(1, night: night)
}

// Once dawn has come, begins the next night.
pub fn World.begin_another_night(edit self) {
  claim if old @nest.eggs.size == 0 {
    @is_untouched() and @night == old @night + 1
  } else {
    identical(self, old self)
  }

  if @is_day() { self = World.opening(night: @night + 1) }
}

// Seconds for the shaders. They start again each hour, before an F32 gets too coarse for them.
pub fn World.time(self) -> F32 { F32(@steps % (3600 * steps_per_second)) / steps_per_second }

pub fn World.is_day(self) -> Bool {
  claim result == (@herd.size == 12)

  @nest.eggs.is_empty()
}

// How far the sun has come up, from 0 to 1.
pub fn World.sunrise(self) -> F32 {
  claim if @nest.eggs.size > 0 { result == 0 }

  min(F32(@day_steps) / (dawn.seconds * steps_per_second), 1)
}

// The whole seconds from the night's first flash to its last hatching, once that has come.
pub fn World.night_length(self) -> Int? {
  claim if @nest.eggs.size == 0 { result == @lit_steps / 60 } else { result is none }

  if @is_day() { @lit_steps / steps_per_second } else { none }
}

spec fn World.is_held(self) -> Bool { @hand.drag is not none }

pub fn World.press(edit self, at: Vec2) {
  claim @is_held()

  @hand.press(at)
}

pub fn World.drag_to(edit self, at: Vec2) {
  claim @is_held() == old @is_held()
  claim if old @is_untouched() { @is_untouched() }

  @hand.move_to(at)
}

pub fn World.release(edit self) {
  claim not @is_held()
  claim if old @is_untouched() { @is_untouched() }

  @hand.lift(edit @field)
}

// Ends a press without taking it for a tap.
pub fn World.cancel_press(edit self) {
  claim not @is_held()
  claim if old @is_untouched() { @is_untouched() }

  @hand = Hand()
}

// Squeezes the whole field for a moment, as a single press of S does.
pub fn World.squeeze(edit self) { @keys.begin_press(:s) }

spec fn World.is_down(self, key: Key) -> Bool { @keys.is_down(key) }

// The key acts for a moment, or until it's lifted if that's later.
pub fn World.hold_key(edit self, key: Key) {
  claim every other: Key {
    @is_down(other) == (other == key or (old self).is_down(other))
  }

  @keys.hold(key)
  if key == :w { @shake() }
}

pub fn World.lift_key(edit self, key: Key) {
  claim every other: Key {
    @is_down(other) == (other != key and (old self).is_down(other))
  }

  claim if old @is_untouched() { @is_untouched() }

  @keys.lift(key)
}

// Sends a wave through each side of the field.
pub fn World.shake(edit self) {
  @field.send_wave(vec2(-2.2, -1.7))
  @field.send_wave(vec2(2.2, -1.7))
}

pub fn World.toggle_wind(edit self) { @wind.toggle() }

// Moves one half of the egg's wish on to its next look.
pub fn World.change_wish(edit self, side: Side) {
  claim @nest.is_changed_from(old @nest, side)

  // The field, the sky, the night's clock and all the rest are left alone.
  claim identical(self, World { ..old self, nest: @nest })
  claim if old @is_untouched() { @is_untouched() }

  // A press never hatches an egg, and never costs it its warmth without giving it another wish.
  claim @nest.eggs.size == old @nest.eggs.size
  claim if @nest.warmth != old @nest.warmth { @nest.wish() != old @nest.wish() }

  @nest.change_wish(side)
}

pub fn World.step(edit self) {
  claim @is_held() == old @is_held()
  claim every key: Key { @is_down(key) == (old self).is_down(key) }

  // A calm world stays calm, and tips nothing: its specks only fly, and any new ones are trapped.
  spec flown = (old @belt.specks).map(belt.flown).filter(speck => speck.energy > 0)
  claim if old @is_calm() { @is_calm() and @belt.specks.size >= flown.size }
  claim if old @is_calm() {
    every k, speck in @belt.specks {
      if k < flown.size { speck == flown[k] } else { speck.is_trapped() }
    }
  }

  claim if old @is_untouched() { @is_untouched() and @belt.energy() == old @belt.energy() }

  // The sky is judged by the very flashes that the specks have paid for, and it warms the egg.
  claim @watch.follows(old @watch) and @glow.given == old @glow.given + @watch.newest()
  claim @nest.follows(old @nest, @watch.sky())

  // No egg is warmed, or hatches, unless the north has had 100 flashes in the last five seconds.
  claim if @nest.warmth > old @nest.warmth or @nest.eggs.size < old @nest.eggs.size {
    sky.northern(@watch.seen) >= 100
  }

  // A step is timed if it comes after the first flash, and not after the last hatching.
  spec is_timed = old @belt.light != Tally {} and old @nest.eggs.size > 0
  claim @lit_steps == old @lit_steps + (if is_timed { 1 } else { 0 })

  @steps += 1
  if @is_day() { @day_steps += 1 } else if @belt.light != Tally {} { @lit_steps += 1 }
  @disturb_field()
  spill.tip_some(edit @belt, @field, step_seconds, edit @rng)
  flashes = @belt.step()
  sun.refill(edit @belt, edit @rng)

  @glow.step(flashes, step_seconds)
  @watch.step(flashes)
  if @nest.bask(@watch.sky()) is some(hatchling) { @herd.push(hatchling) }
  is_day = @nest.eggs.is_empty()
  for edit dinosaur in @herd { dinosaur.step(@glow, is_day, step_seconds, edit @rng) }
}

fn World.disturb_field(edit self) {
  @hand.step(edit @field, step_seconds)
  @wind.step(step_seconds, edit @rng)

  // The field spaces these waves out.
  if @keys.is_acting(:w) { @shake() }
  pressure = if @keys.is_acting(:s) { squeeze_pressure } else { @wind.pressure() }
  pushed = Side.all.filter(side => @keys.is_acting(:arrow(side)))
  @field.step(@hand.drag, pushed, pressure, step_seconds)
  @keys.step()
}
