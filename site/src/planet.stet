// Draws the planet: mountains, snowy hills and a lake in the polar night, and a sunlit southern
// sea.
import graphics { Texture }
import shading {
  Camera2d, Rgb, Rgba, Vec2, abs, exp, fract, noise, rgb, sin, smoothstep, sqrt, vec2, white,
}
import ./dawn
import ./globe { Polar }
import ./hills { Row }
import ./stage { Stage }

// The mountains stand no farther than this from the center.
pub const outer_radius = 1.3

// The part of the sky that the lake reflects, which may be outside the window.
pub const reflected = Camera2d { top_left: vec2(-2, -2.7), size: vec2(4, 2) }

// `sky` is a picture of the `reflected` part.
pub fn color_at(at: Vec2, sky: Texture, stage: Stage) -> Rgba {
  edge = if at.y < 0.1 { -Row.skyline.depth(at) } else { at.length() - 1 }
  mountain = mountains(at, stage)
  cover = stage.coverage(edge)
  if cover == 0 { return mountain }

  coastline = 0.5 - 0.17 * at.x * at.x + 0.09 * (rough(at * vec2(5, 16)) - 0.5)
  ground = sea(at, stage).mix(snowfields(at, sky, stage), stage.coverage(at.y - coastline))
  alpha = cover + mountain.a * (1 - cover)
  mountain.rgb().mix(ground, cover / alpha).with_alpha(alpha)
}

fn rough(at: Vec2) -> F32 {
  0.55 * noise(at) + 0.3 * noise(at * 2.1 + 5) + 0.15 * noise(at * 4.7 + 9)
}

// Each peak has one face in the light and one in shadow, and its foot is lost in mist.
fn mountains(at: Vec2, stage: Stage) -> Rgba {
  place = Polar.of(at)
  height = place.radius - 1
  range = place.bearing * 3.1 + 0.3 * sin(place.bearing * 6) + 0.2
  from_peak = fract(range) - 0.5
  crags = rough(vec2(place.bearing * 22, height * 24)) - 0.5
  size = (0.1 + 0.17 * noise(vec2(range, 3))) * smoothstep(1.5, 0.7, abs(place.bearing))
  top = size * (1 - 1.15 * abs(from_peak) + 0.12 * crags) - 0.02
  facing = smoothstep(0.03, -0.03, from_peak + crags * 0.45)
  rock = stage.light_on(at) * (0.06 + (0.06 + 0.75 * facing) * smoothstep(0, 0.14, height))
  haze = rgb(0.16, 0.03, 0.17) * dawn.reach(at, stage.sunrise)
  (rock + haze).with_alpha(stage.coverage(height - top))
}

fn snowfields(at: Vec2, sky: Texture, stage: Stage) -> Rgb {
  var color = snow(at, Row.skyline.depth(at), stage) * 0.7
  color = behind_hill(color, :ridge, at, stage) * 0.85
  color = behind_hill(color, :shore, at, stage)

  bank = 0.045 + 0.55 * at.x.powi(4) + 0.12 * at.x * at.x * noise(at * vec2(4, 26))
  color = color.mix(lake(at, sky, stage), stage.coverage(bank - Row.shore.depth(at)))
  behind_hill(behind_hill(color, :meadow, at, stage), :coast, at, stage)
}

fn behind_hill(color: Rgb, row: Row, at: Vec2, stage: Stage) -> Rgb {
  depth = row.depth(at)
  color.mix(snow(at, depth, stage), stage.coverage(-depth))
}

// Snow is brightest along a crest, and the wind has combed it into ripples.
fn snow(at: Vec2, depth: F32, stage: Stage) -> Rgb {
  ripples = noise(vec2(at.x * 9, depth * 70))
  stage.light_on(at) * (0.26 + 0.62 * exp(-max(depth, 0) * 11) + 0.08 * ripples)
      * (1 - 0.5 * at.x.powi(4))
    + dawn.on_snow(at, depth, stage.sunrise, stage.time)
}

fn lake(at: Vec2, sky: Texture, stage: Stage) -> Rgb {
  depth = Row.shore.depth(at)
  ripples = noise(vec2(at.x * 7 + stage.time * 0.15, depth * 90 - stage.time * 0.8)) - 0.5
  mirrored = Polar {
    bearing: at.x * 0.85 + ripples * 0.035,
    radius: 1.2 + depth * 2.6 + ripples * 0.1,
  }

  reflection = sky.sample((mirrored.point() - reflected.top_left) / reflected.size).rgb()
  rgb(0.002, 0.007, 0.024) * (1 + ripples)
    + reflection * 0.5
    + dawn.on_water(at, stage.sunrise, stage.time)
}

// The planet leans away from the sun, which lights only its southern end until dawn.
fn sea(at: Vec2, stage: Stage) -> Rgb {
  nearness = sqrt(max(1 - at.length_squared(), 0))
  southness = at.y * 0.95 - nearness * 0.25
  on_map = vec2(at.x / (nearness + 0.9) * 3.5, southness * 7)
  floes = smoothstep(0, 0.02, rough(on_map * vec2(5, 5)) - 0.22 - southness * 1.1)
  clouds = smoothstep(0.5, 0.8, rough(on_map * vec2(0.8, 1.6) + vec2(stage.time * 0.03, 20)))
  surface =
    rgb(0.015, 0.12, 0.36).mix(white, max(floes * 0.7, clouds * smoothstep(0.4, 0.7, southness)))
  sunlight = rgb(0.9, 0.3, 0.25).mix(rgb(1.3, 1.3, 1.2), smoothstep(0.55, 0.9, southness))
  light = rgb(0.09, 0.07, 0.16) + sunlight * smoothstep(0.3, 0.8, southness)
  daylight = rgb(0.9, 0.62, 0.55).mix(rgb(0.2, 0.2, 0.45), smoothstep(0.2, 0.9, southness))
  surface.mix(rgb(0.4, 0.55, 0.9), exp(-nearness * 7))
    * light.mix(daylight, smoothstep(0.5, 1, stage.sunrise))
}
