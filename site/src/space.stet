// What's behind everything else: the stars, the air, and the sun.
import shading { Rgb, Vec2, exp, floor, noise, random, rgb, sin, smoothstep, vec2 }
import ./dawn
import ./globe { Polar }
import ./stage { Stage }

pub fn color_at(at: Vec2, stage: Stage) -> Rgb {
  place = Polar.of(at)
  height = max(place.radius - 1, 0) / globe.air_depth(place.bearing)
  starlight = (stars(at, 5, stage) + stars(at, 17, stage) * 0.2) * smoothstep(0, 0.6, height)
  mist = stage.aurora_light(at) * (0.22 * exp(-height * 6))
  nebula(at)
    + starlight * (1 - stage.sunrise * smoothstep(1.2, 0.8, height))
    + sun(at, stage)
    + solar_wind(at, stage)
    + mist
    + dawn.sky_at(at, stage.sunrise, stage.time)
    + air_color(height, at.y / max(place.radius, 1))
}

// By night, only a tall window shows the sun itself. A wide one has just its glare.
fn sun(at: Vec2, stage: Stage) -> Rgb {
  distance = (at - dawn.sun_center(stage.sunrise)).length() - dawn.sun_radius(stage.sunrise)
  rgb(0.8, 0.25, 0.1) * exp(-max(distance, 0) * 4)
    + rgb(3, 2, 0.7) * (stage.coverage(distance) * (1 + stage.sunrise))
}

// A gust streams up from the sun, and parts around the field.
fn solar_wind(at: Vec2, stage: Stage) -> Rgb {
  outside = ((at - vec2(0, -0.9)) / vec2(3.5, 2.5)).length_squared()
  stream = at.x * (1 - 0.8 / max(outside, 0.5))
  streaks = noise(vec2(stream * 22, at.y * 0.7 + stage.time * 1.6)).powi(5)
  rgb(0.5, 0.2, 0.1) * (
    min(stage.gust * 1.5, 0.2) * streaks * smoothstep(0.95, 1.4, outside) * smoothstep(-5, 2, at.y)
  )
}

fn nebula(at: Vec2) -> Rgb {
  clouds = noise(at * 0.6 + 7) * 0.6 + noise(at * 1.7) * 0.4
  rgb(0.0015, 0.002, 0.007) + rgb(0.006, 0.004, 0.018) * clouds.powi(3)
}

// One star in each cell of a grid, though most are too faint to see.
fn stars(at: Vec2, cells_per_unit: F32, stage: Stage) -> Rgb {
  cell = (at * cells_per_unit).map(floor)
  seed = (cell.x * 4 + cell.y * 2804 + cells_per_unit).to_int_clamped(-4_000_000, 4_000_000)
  center = (cell + vec2(random(seed), random(seed + 1)) * 0.7 + 0.15) / cells_per_unit
  distance = (at - center).length() / max(stage.pixel * 0.8, 0.003)
  twinkle = 0.8 + 0.2 * sin(stage.time * 2 + center.x * 90)
  tint = rgb(0.6, 0.75, 1).mix(rgb(1, 0.8, 0.6), random(seed + 2))
  tint * (
    random(seed + 3).powi(12) * twinkle * exp(-distance * distance) * min(0.006 / stage.pixel, 1)
  )
}

// The height runs from 0 on the ground to 1 at the top of the air, where there's a faint rim to
// show what a speck has to cross. `southness` runs from -1 to 1.
fn air_color(height: F32, southness: F32) -> Rgb {
  night = rgb(0.01, 0.03, 0.085)
  dusk = night.mix(rgb(0.4, 0.1, 0.16), smoothstep(0.05, 0.7, southness))
  color = dusk.mix(rgb(0.2, 0.45, 0.9), smoothstep(0.5, 0.85, southness))
  rim = rgb(0.001, 0.003, 0.009) * smoothstep(0.8, 1, height)
  (color * exp(-height * 4.5) + rim) * smoothstep(1.02, 0.98, height)
}
