// One charged speck, which bounces from pole to pole along a field line. It's kept in whole
// numbers, and other modules can change it only by `fly` and `tip`, so its rules always hold.
import ./air { Color, Height, km }

pub const line_count = 32
pub const most_energy = 32
pub const longest_stride = 40 * km

// A speck with no more energy than this is slow.
pub const slow_energy = 5

pub type Line = Int where 0 <= it < line_count
pub type Energy = Int where 0 <= it <= most_energy
pub type Stride = Int where 1 <= it <= longest_stride
pub type Pole = north | south

// A speck's way from pole to pole. It's highest at the `summit`, over the equator, and turns back
// at the height `turn`, where the field has become too tight for it.
pub data Route { line: Line, summit: Height, turn: Height }
  where air.top <= summit and turn <= summit

// One unit of light, from one collision. Only this module can make one.
pub type Flash {
  pub readonly line: Line,
  pub readonly pole: Pole,
  pub readonly height: Height,
  pub readonly color: Color,
}
  // Light comes only from the air, and its height alone decides its color.
  claim @height < 320 * km
  claim (@color == :red) == (@height >= 220 * km)
  claim (@color == :green) == (100 * km <= @height < 220 * km)

// `carried` is the energy that it came with, `energy` is what's left, and `shone` counts its
// flashes. `pole` is the nearer one. If it falls as far as `next_hit`, it collides there. The
// `seed` makes it differ a little from the others.
pub type Speck {
  pub readonly seed: Size,
  pub readonly route: Route,
  pub readonly pole: Pole,
  pub readonly height: Height,
  pub readonly is_falling: Bool = true,
  pub readonly carried: Energy,
  pub readonly energy: Energy,
  pub readonly shone: Energy = 0,
  pub readonly next_hit: Int,
}
  // Each unit is either still carried or has become light, so the light never exceeds the energy.
  claim @energy + @shone == @carried
  // A speck that turns back above the air has never glowed.
  claim if @route.turn >= air.top { @shone == 0 }
  claim @route.turn <= @height <= @route.summit
  // It can't slip past a collision, so it has to pay for each stretch of air that it falls through.
  claim @next_hit <= @height and @next_hit < air.top
  claim @next_hit >= air.top - air.longest_gap * (@shone + 1)
  claim if @shone == 0 { @next_hit == first_hit(@seed) }

// A speck starts over the equator, on its way down to `pole`.
pub fn Speck.new(seed: Size, route: Route, pole: Pole, energy: Energy) -> Speck {
  claim result.energy == energy and result.carried == energy and result.route == route
  claim result.height == route.summit and result.pole == pole and result.is_falling

  Speck {
    seed,
    route,
    pole,
    height: route.summit,
    carried: energy,
    energy,
    next_hit: first_hit(seed),
  }
}

// Specks first meet the air at different heights, or their light would lie in stripes.
fn first_hit(seed: Size) -> Int { air.top - 1 - seed % air.longest_gap }

pub fn Speck.is_slow(self) -> Bool { @carried <= slow_energy }

pub fn Speck.is_trapped(self) -> Bool {
  claim result == (@route.turn >= 320 * km)

  @route.turn >= air.top
}

// Lowers the height at which the speck turns back. That's all that a squeeze or a wave can do.
pub fn Speck.tip(edit self, drop: Height) {
  claim @route.turn == max(old @route.turn - drop, 0)
  claim @route.line == old @route.line and @route.summit == old @route.summit
  claim identical(self, Speck { ..old self, route: @route })

  @route = Route { ..@route, turn: max(@route.turn - drop, 0) }
}

// Moves the speck along its line. It stops short if it turns back or collides.
pub fn Speck.fly(edit self, stride: Stride) -> Flash? {
  spec lowest = max(old @height - stride, old @route.turn)

  claim (result is not none) == (old @energy > 0 and old @is_falling and lowest <= old @next_hit)
  claim @energy == old @energy - (if result is none { 0 } else { 1 })
  claim @carried == old @carried and @route == old @route and @seed == old @seed
  claim if @is_trapped() { result is none }
  claim if result is some(flash) {
    flash.height == @height and flash.pole == @pole and flash.line == @route.line
  }

  claim if result is some(flash) and @carried <= 5 { flash.color == :red }

  if @energy == 0 { return none }
  if not @is_falling {
    @rise(stride)
    return none
  }

  target = max(@height - stride, @route.turn)
  if target <= @next_hit { return @collide() }
  @height = target
  if target == @route.turn { @is_falling = false }
  none
}

// Past the summit, the rest of the stride takes the speck down toward the other pole.
fn Speck.rise(edit self, stride: Stride) {
  beyond = @height + stride - @route.summit
  if beyond < 0 {
    @height += stride
    return
  }

  @height = max(@route.summit - beyond, max(@route.turn, air.top))
  @pole = if @pole == :north { :south } else { :north }
  @is_falling = true
  @next_hit = first_hit(@seed)
}

fn Speck.collide(edit self) -> Flash {
  proved require @energy > 0 and @next_hit >= @route.turn

  @height = @next_hit
  @next_hit -= air.gap_below(@height)
  @energy -= 1
  @shone += 1
  Flash { line: @route.line, pole: @pole, height: @height, color: air.color_at(@height) }
}
