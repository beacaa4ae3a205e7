// Draws the eggs, the glow of the one that's warming, and the burst in which it hatches.
import gpu
import graphics { RenderPass }
import shading {
  Quad, Rgb, Rgba, Vec2, abs, direction, exp, noise, random, rgb, sin, smoothstep, vec2,
}
import ./hills { Row }
import ./nest { Egg, Nest, hatching_seconds }
import ./stage { Stage }

const egg_radius = 0.03
const halo_radius = 0.3
const burst_radius = 1.0
const shard_count = 14
const ember = rgb(1, 0.45, 0.08)

// An egg as its shader sees it. It glows, swells and rocks as its `ripeness` goes from 0 to 1.
pub data Shell { center: Vec2, ripeness: F32 }

fn center_of(egg: Egg) -> Vec2 {
  Row.coast.point(egg.along) + vec2(0, Row.coast.footing - egg_radius)
}

pub fn shells_in(nest: Nest) -> List<Shell> {
  List.filled_by(nest.eggs.size, turn => Shell {
    center: center_of(nest.eggs[turn]),
    ripeness: if turn == 0 { nest.ripeness() } else { 0 },
  })
}

// A hatching, whose `age` goes from 0 to 1.
data Burst { center: Vec2, age: F32 }

pub fn draw(edit pass: RenderPass, nest: Nest, stage: Stage) {
  // The egg whose turn it is goes in front.
  shells = gpu.Buffer.of(shells_in(nest).reversed())
  pass.draw_quads(
    shells,
    :add,
    shell => Quad.square(shell.center, halo_radius * min(shell.ripeness * 100, 1)),
    (pixel, shell) => shell.halo_at(pixel.position_2d(), stage).opaque(),
  )
  pass.draw_quads(
    shells,
    :alpha,
    shell => Quad.square(shell.center, egg_radius * 3),
    (pixel, shell) => shell.color_at(pixel.position_2d(), stage),
  )

  var bursts = List<Burst>()
  if nest.hatching is some(hatching) {
    bursts.push(Burst { center: center_of(hatching.egg), age: hatching.age / hatching_seconds })
  }

  pass.draw_quads(
    gpu.Buffer.of(bursts),
    :add,
    burst => Quad.square(burst.center, burst_radius),
    (pixel, burst) => burst.light_at(pixel.position_2d(), stage).opaque(),
  )
}

fn Shell.halo_at(self, at: Vec2, stage: Stage) -> Rgb {
  distance = (at - @center).length()
  pulse = 1 + 0.2 * sin(stage.time * 5)
  ember * (1.8 * @ripeness * pulse * exp(-distance * 16) * smoothstep(halo_radius, 0.1, distance))
}

fn Shell.color_at(self, at: Vec2, stage: Stage) -> Rgba {
  // It swells and rocks about its foot.
  radius = egg_radius * (1 + 0.6 * @ripeness)
  from_foot = (at - @center - vec2(0, egg_radius)) / radius
  rocking = 0.45 * sin(stage.time * 8) * max(@ripeness, 0).sqrt()
  own = from_foot.rotate(direction(rocking)) + vec2(0, 1)
  upright = vec2(own.x / max(0.76 + 0.12 * own.y, 0.1), own.y)
  cover = stage.coverage((upright.length() - 1) * radius)

  speckles = 1 - 0.5 * smoothstep(0.65, 0.75, noise(upright * 4 + @center.x * 90))
  shell = stage.light_on(at) * (1 - own.y) * 0.6 + rgb(1, 0.6, 0.2) * (0.3 + 2.6 * @ripeness)
  hollow = 0.7 * smoothstep(1, 0.5, ((from_foot + vec2(0, 0.15)) / vec2(1.9, 0.6)).length())
  rgb(0.01, 0.008, 0.02).mix(shell * speckles, cover).with_alpha(max(cover, hollow))
}

// A golden flare, a ring that spreads over the forest, and a fountain of bits of shell.
fn Burst.light_at(self, at: Vec2, stage: Stage) -> Rgb {
  away = at - @center
  distance = away.length()
  spokes = noise(away.normalize_or_zero() * 5 + 20).powi(2)
  flare = (5 * exp(-distance * 14) + 3 * spokes * exp(-distance * 6)) * exp(-@age * 4)
  ring = 1.6 * exp(-((distance - 0.9 * (1 - exp(-@age * 4))) * 45).powi(2)) * (1 - @age).powi(3)

  var shards: F32 = 0
  for k in 0..shard_count {
    throw = direction(-0.8 - 1.55 * (F32(k) + 0.5) / shard_count) * (1.1 + 0.8 * random(k))
    place = throw * @age + vec2(0, 1.5 * @age * @age)
    own = (away - place).rotate(direction(F32(k) + @age * 14))
    shards += stage.coverage(abs(own.x) + 1.6 * abs(own.y) - 0.022)
  }

  light = rgb(1, 0.62, 0.18) * (flare + ring) + rgb(2.5, 2, 1.1) * shards
  light * (smoothstep(1, 0.7, @age) * smoothstep(burst_radius, 0.85, distance))
}
