// How the magnetic field is pushed out of shape: by a drag, by a squeeze from all sides, and by
// waves. The shaders bend the lines by the same numbers that decide which specks are tipped.
import shading { Vec2, exp, sin, smoothstep, vec2 }
import ./globe { Polar }
import ./side { Side }

// There's room for the waves of eight taps a second.
const wave_count = 24
const wave_seconds = 3.0
const wave_speed = 1.5
const pull_count = 4
const longest_pull = 2.2

// Something that follows its goal, and wobbles before it settles.
pub data Spring { value: F32 = 0, speed: F32 = 0 }

fn Spring.is_at_rest(self) -> Bool { @value == 0 and @speed == 0 }

fn Spring.follow(edit self, goal: F32, seconds: F32) {
  @speed += ((goal - @value) * 70 - @speed * 7) * seconds
  @value += @speed * seconds

  // The wobble would otherwise shrink forever, and the field would never be at rest again.
  if (goal - @value).abs() + @speed.abs() < 0.00001 { self = Spring { value: goal } }
}

// A ring that spreads out from `center`.
pub data Wave { center: Vec2 = Vec2.zero(), age: F32 = wave_seconds }

fn Wave.is_over(self) -> Bool { @age >= wave_seconds }

// How far ahead of the ring this place is.
fn Wave.lead(self, at: Vec2) -> F32 { (at - @center).length() - @age * wave_speed }

fn Wave.strength(self, at: Vec2) -> F32 {
  exp(-9 * @lead(at).powi(2)) * smoothstep(wave_seconds, 0.3, @age) * smoothstep(0, 0.1, @age)
}

// The field is held at `from`, and drawn toward `to`.
pub data Drag { from: Vec2, to: Vec2 }

// How far the field has been drawn out from the place where it was gripped.
pub data Pull { grip: Vec2 = Vec2.zero(), x: Spring = Spring {}, y: Spring = Spring {} }

fn Pull.is_at_rest(self) -> Bool { @x.is_at_rest() and @y.is_at_rest() }

fn Pull.follow(edit self, reach: Vec2, seconds: F32) {
  claim if old @is_at_rest() and reach == Vec2.zero() and 0 <= seconds <= 1 { @is_at_rest() }

  wanted = reach * (longest_pull / max(reach.length(), longest_pull))
  @x.follow(wanted.x, seconds)
  @y.follow(wanted.y, seconds)
}

// It's zero, or else not a number, as at a place that isn't one. Neither can tip a speck.
spec fn is_nothing(shift: Vec2) -> Bool { not (shift.x.abs() > 0 or shift.y.abs() > 0) }

// A longer pull takes more of the field with it, which keeps the lines from crossing.
fn Pull.shift(self, at: Vec2) -> Vec2 {
  claim if @is_at_rest() { is_nothing(result) }

  reach = Vec2 { x: @x.value, y: @y.value }
  reach * exp(-(at - @grip).length_squared() / (0.9 + 1.1 * reach.length_squared()))
}

// A push on one side of the field is a firm drag toward the planet: from `grip`, as far as `reach`.
pub data Push { grip: Vec2, reach: Vec2 }

pub table push_on(side: Side) -> Push {
  :left  => Push { grip: vec2(-3.2, -1), reach: vec2(1.4, 0.4) }
  :right => Push { grip: vec2(3.2, -1), reach: vec2(-1.4, 0.4) }
}

// It has several pulls for drags, so that one can spring back while the next is made, and one for a
// push on each side.
pub type Field {
  pulls: [Pull; pull_count] = [Pull {}; pull_count],
  sides: [Pull; 2] = [Pull { grip: push_on(:left).grip }, Pull { grip: push_on(:right).grip }],
  squeeze: Spring = Spring {},
  waves: [Wave; wave_count] = [Wave {}; wave_count],
}

pub fn Field.new() -> Field { Field {} }

pub fn Field.is_at_rest(self) -> Bool {
  @pulls.all(pull => pull.is_at_rest())
    and @sides.all(pull => pull.is_at_rest())
    and @squeeze.is_at_rest()
    and @waves.all(wave => wave.is_over())
}

// `pressure` is how hard it's squeezed from all sides, from 0 to 1.
pub fn Field.step(edit self, drag: Drag?, pushed: [Side], pressure: F32, seconds: F32) {
  spec is_left_alone = drag is none and pushed.is_empty() and pressure == 0
  claim if old @is_at_rest() and is_left_alone and 0 <= seconds <= 1 { @is_at_rest() }

  var held: Int? = none, reach = Vec2.zero()
  if drag is some(made) and made.to != made.from {
    held = @take_hold(made.from)
    reach = made.to - made.from
  }

  for k, edit pull in @pulls {
    pull.follow(if held == k { reach } else { Vec2.zero() }, seconds)
  }

  for side in Side.all {
    goal = if pushed.has(side) { push_on(side).reach } else { Vec2.zero() }
    @sides[Int(side)].follow(goal, seconds)
  }

  @squeeze.follow(pressure, seconds)
  for edit wave in @waves { wave.age = min(wave.age + seconds, wave_seconds) }
}

// Returns the index of the pull at this place. A new one takes the place of the oldest.
fn Field.take_hold(edit self, grip: Vec2) -> Int {
  if @pulls.find_where(pull => pull.grip == grip) is some(index) { return index }
  for k in reverse 1..pull_count { @pulls[k] = @pulls[k - 1] }
  @pulls[0] = Pull { grip }
  0
}

// Nothing is sent on the heels of another wave from the same place, so that a key that's held down
// leaves room for more. Nor is it if the field is already full of waves.
pub fn Field.send_wave(edit self, center: Vec2) {
  // No wave is ever cut short.
  claim every wave in old @waves { wave.is_over() or @waves.any(kept => identical(kept, wave)) }

  if @waves.any(wave => wave.center == center and wave.age < 0.35) { return }
  free = @waves.find_where(wave => wave.is_over()) else return
  @waves[free] = Wave { center, age: 0 }
}

fn Field.pull_at(self, at: Vec2) -> Vec2 {
  claim if @is_at_rest() { is_nothing(result) }

  var sum = Vec2.zero()
  for pull in @pulls { sum += pull.shift(at) }
  sum
}

fn Field.push_at(self, at: Vec2) -> Vec2 { @sides[0].shift(at) + @sides[1].shift(at) }

// How hard the field is squeezed or stretched at a place on a resting line. A drag against a push
// adds to it, though the two may leave the lines where they were.
pub fn Field.strain(self, at: Vec2) -> F32 {
  claim if @is_at_rest() { not (result > 0) }

  @pull_at(at).length() + @push_at(at).length() + max(@squeeze.value, 0)
}

// How hard the waves shake it there.
pub fn Field.shaking(self, at: Vec2) -> F32 {
  claim if @is_at_rest() { result == 0 }

  var sum: F32 = 0
  for wave in @waves {
    if not wave.is_over() { sum += wave.strength(at) }
  }

  sum
}

// Where a place on a resting line has been moved to. The air holds the lines' feet still, and no
// arch can be pushed into it, so a speck is drawn in the air only when it really is there.
pub fn Field.bend(self, rest: Polar) -> Vec2 {
  (at, clearance) = (rest.point(), rest.clearance())
  if clearance <= 0 { return at }

  var shift = @pull_at(at) + @push_at(at)
  for wave in @waves {
    if wave.is_over() { continue }
    away = at - wave.center
    shift += away * (0.075 * sin(wave.lead(at) * 16) * wave.strength(at) / (away.length() + 0.1))
  }

  shift *= smoothstep(0, 0.8, clearance)
  up = globe.upward(rest.bearing)
  outward = shift.dot(up) - 0.6 * @squeeze.value * clearance
  moved = if outward > 0 { clearance + outward } else { clearance * exp(outward / clearance) }
  bearing = rest.bearing + up.cross(shift) / rest.radius
  Polar { bearing, radius: 1 + globe.air_depth(bearing) + moved }.point()
}
