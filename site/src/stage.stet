// What every shader needs to know about the moment that's being drawn.
import shading { Camera2d, Rgb, Vec2, rgb, saturate, smoothstep }
import ./dawn

// `pixel` is the size of one of the screen's pixels, in the world's units, and `gust` is the solar
// wind's pressure. The two lights are what the aurora sheds on each side of the forest. `sunrise`
// is 0 all night, and 1 once the sun is up.
pub data Stage {
  camera: Camera2d,
  pixel: F32,
  time: F32,
  gust: F32,
  left_light: Rgb,
  right_light: Rgb,
  sunrise: F32,
}

pub fn Stage.aurora_light(self, at: Vec2) -> Rgb {
  @left_light.mix(@right_light, smoothstep(-0.9, 0.9, at.x)) * smoothstep(0.8, -1, at.y)
}

// All the light on a place in the forest: the stars', the aurora's, twilight from the south, and
// the dawn's.
pub fn Stage.light_on(self, at: Vec2) -> Rgb {
  twilight = rgb(0.3, 0.09, 0.14) * smoothstep(-0.1, 0.8, at.y + 0.17 * at.x * at.x)
  rgb(0.05, 0.105, 0.32) + @aurora_light(at) + twilight + dawn.light_on(at, @sunrise)
}

// How much of a pixel a shape covers, given the distance to its edge, which is negative inside.
pub fn Stage.coverage(self, distance: F32) -> F32 { saturate(0.5 - distance / @pixel) }
