// What the tests of shapes share: a stage to draw them on, and a measure of their bulk.
import math { tau }
import shading { black, direction, vec2 }

pub const starlit = Stage {
  camera: Camera2d { top_left: vec2(-2, -2), size: vec2(4, 4) },
  pixel: 0.0001,
  time: 0,
  gust: 0,
  left_light: black,
  right_light: black,
  sunrise: 0,
}

// Whether a shape is solid all the way round this point, as far out as `radius`.
pub fn holds_disk(center: Vec2, radius: F32, is_solid: fn(Vec2) -> Bool) -> Bool {
  for k in 0..48 {
    if not is_solid(center + direction(F32(k) / 12 * tau) * (radius * F32(k / 12 + 1) / 4)) {
      return false
    }
  }

  true
}
