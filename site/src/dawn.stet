// The sunrise. The sun slips behind the planet from the south, comes up over the mountains, and
// sends its light down through the forest. It's only drawn, and never adds to the aurora's glow.
import shading { Rgb, Vec2, black, exp, mix, noise, rgb, smoothstep, vec2 }
import ./globe { Polar }

pub const seconds = 10

// Each function takes the `sunrise`, which is 0 all night, and reaches 1 when the sun is up.
pub fn sun_center(sunrise: F32) -> Vec2 {
  vec2(0, 2.05 - 3.05 * smoothstep(0, 0.3, sunrise) - 0.27 * smoothstep(0.25, 1, sunrise))
}

pub fn sun_radius(sunrise: F32) -> F32 { mix(0.2, 0.13, smoothstep(0.1, 0.25, sunrise)) }

// How far the day has come to a place in the forest. It reaches the peaks first.
pub fn reach(at: Vec2, sunrise: F32) -> F32 {
  front = mix(-2, 1.2, sunrise)
  smoothstep(front + 0.45, front - 0.55, at.y + 0.3 * at.x * at.x)
}

// The first light is rose, and then it turns to gold.
pub fn light_on(at: Vec2, sunrise: F32) -> Rgb {
  day = reach(at, sunrise)
  rgb(0.8, 0.12, 0.12).mix(rgb(0.95, 0.48, 0.14), day * day) * day
}

// Snow is gold along a crest and where a beam falls across it, and blue in the shade between.
pub fn on_snow(at: Vec2, depth: F32, sunrise: F32, time: F32) -> Rgb {
  if sunrise == 0 { return black }

  beams = beam(at - vec2(0, -1.3), time) * smoothstep(1, 0.2, at.x.abs())
  sunlit = min(exp(-max(depth, 0) * 16) + 0.6 * beams, 1)
  glitter = smoothstep(0.93, 1, noise(at * 130)) * noise(at * 40 + time * 1.5)
  color = rgb(0, 0.07, 0.34).mix(rgb(0.85, 0.5, 0.1), sunlit) + rgb(2, 1.6, 1) * glitter
  color * reach(at, sunrise).powi(2)
}

// The sun lays a glittering path across the lake.
pub fn on_water(at: Vec2, sunrise: F32, time: F32) -> Rgb {
  if sunrise == 0 { return black }

  ripples = noise(vec2(at.x * 20 + time * 0.4, at.y * 150 - time * 1.2))
  path = exp(-(at.x / (0.24 + 0.3 * at.y)).powi(2))
  glints = rgb(2.4, 1.3, 0.35) * (path * smoothstep(0.85 - 0.5 * path, 0.95, ripples))
  (rgb(0.01, 0.05, 0.13) + rgb(0.4, 0.12, 0.02) * path + glints) * reach(at, sunrise).powi(2)
}

// The lit air. It's brightest below the aurora's hem, and stays deep blue where the curtains hang.
pub fn sky_at(at: Vec2, sunrise: F32, time: F32) -> Rgb {
  if sunrise == 0 { return black }

  place = Polar.of(at)
  height = max(place.radius - 1, 0) / globe.air_depth(place.bearing)
  from_sun = at - vec2(0, min(sun_center(sunrise).y, -1))
  distance = from_sun.length()
  (early, late) = (smoothstep(0, 0.45, sunrise), smoothstep(0.3, 0.95, sunrise))
  spread = smoothstep(1 + 4 * sunrise, 0, distance)

  blue = rgb(0.015, 0.012, 0.07).mix(rgb(0.012, 0.075, 0.27), late) * smoothstep(0.03, 0.45, height)
  rose = rgb(0.75, 0.11, 0.09) * exp(-(height * 3.5).powi(2))
  gold = rgb(1.5, 0.72, 0.03) * (exp(-(height * 6).powi(2)) * exp(-distance * 0.8) * late)
  glare = (rgb(1.4, 0.6, 0.08) * exp(-distance * 4.5) + rgb(14, 11, 5) * exp(-distance * 17)) * late
  beams = rgb(0.7, 0.33, 0.06) * (beam(from_sun, time) * exp(-distance * 2.4) * late)
  air = (blue + rose + gold + glare + beams) * smoothstep(1.1, 0.55, height)

  lining = rgb(0.7, 0.14, 0.17).mix(rgb(2.4, 1.1, 0.25), exp(-distance * 1.8) * late)
  air.mix(lining, cloud(place.bearing, height, time)) * (early * spread)
}

fn beam(from_sun: Vec2, time: F32) -> F32 {
  around = from_sun.normalize_or_zero()
  smoothstep(0.35, 0.9, noise(around * 9 + vec2(20, time * 0.08)))
}

// Long, thin clouds drift round the planet, low in the air.
fn cloud(bearing: F32, height: F32, time: F32) -> F32 {
  at = vec2(bearing * 2.6 + time * 0.025, height * 24)
  wisps = 0.6 * noise(at) + 0.28 * noise(at * vec2(3.1, 2) + 7) + 0.12 * noise(at * vec2(9, 4))
  layer = smoothstep(0.1, 0.2, height) * smoothstep(0.45, 0.25, height)
  0.8 * smoothstep(0.52, 0.72, wisps) * layer * smoothstep(2, 1.2, bearing.abs())
}
