// Three eggs, which hatch one by one as light is shed over the forest.
import shading { Quad, Rgba, Vec2, noise, rgb, sin, smoothstep, vec2 }
import ./herd { Dinosaur, Species }
import ./hills { Row }
import ./speck { Flash }
import ./stage { Stage }

const egg_radius = 0.03

// An egg hatches once the northern sky has given `needs` units of light in all.
pub data Egg { species: Species, along: F32, needs: i32 }

pub const clutch: List<Egg> = [
  Egg { species: :horned, along: -0.06, needs: 7000 },
  Egg { species: :crested, along: 0.07, needs: 20_000 },
  Egg { species: :long_neck, along: 0.005, needs: 45_000 },
]

pub type Nest { pub readonly eggs: List<Egg> = clutch, pub readonly light: Int = 0 }

pub fn Nest.new() -> Nest { Nest {} }

// Returns a hatchling, if these flashes were enough for the next egg.
pub fn Nest.bask(edit self, flashes: [Flash]) -> Dinosaur? {
  claim (result is not none) == (old @eggs.size > 0 and @light >= (old @eggs)[0].needs)
  claim if result is some(hatchling) {
    hatchling.species == (old @eggs)[0].species and @eggs.size == old @eggs.size - 1
  } else {
    identical(@eggs, old @eggs)
  }

  @light += flashes.count(flash => flash.pole == :north)
  if try @light_wanted() > 0 { return none }

  egg = @eggs.remove(0)
  hatchling = Dinosaur(egg.species, :coast, 0.1, egg.along * 2.8, 2)
  Dinosaur { ..hatchling, along: egg.along, awake_for: 5 }
}

// How much more light the next egg needs, if there is one.
pub fn Nest.light_wanted(self) -> Int? { Int((try @eggs.first()).needs) - @light }

// An egg as its shader sees it. It glows and rocks as its `ripeness` nears 1.
pub data Shell { center: Vec2, ripeness: F32 }

pub fn Nest.shells(self) -> List<Shell> {
  @eggs.map(egg => Shell {
    center: Row.coast.point(egg.along) + vec2(0, Row.coast.footing - egg_radius),
    ripeness: F32(@light) / F32(egg.needs),
  })
}

pub fn Shell.quad(self) -> Quad { Quad.square(@center, egg_radius * 2) }

pub fn Shell.color_at(self, at: Vec2, stage: Stage) -> Rgba {
  own = (at - @center) / egg_radius
  rocking = 0.14 * sin(stage.time * 9) * smoothstep(0.7, 1, @ripeness) * (1 - own.y)
  upright = vec2((own.x + rocking) / (0.76 + 0.12 * own.y), own.y)
  cover = stage.coverage((upright.length() - 1) * egg_radius)

  speckles = 1 - 0.5 * smoothstep(0.65, 0.75, noise(upright * 4 + @center.x * 90))
  shell = stage.light_on(at) * (1 - own.y) * 0.6 + rgb(1, 0.6, 0.2) * (0.3 + @ripeness.powi(2))
  hollow = 0.7 * smoothstep(1, 0.5, ((own - vec2(0, 0.85)) / vec2(1.9, 0.6)).length())
  rgb(0.01, 0.008, 0.02).mix(shell * speckles, cover).with_alpha(max(cover, hollow))
}
