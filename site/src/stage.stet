// What every shader needs to know about the moment that's being drawn.
import shading { Camera2d, Vec2, saturate, vec2 }

// `pixel` is the size of one of the screen's pixels, in the world's units.
pub data Stage { camera: Camera2d, pixel: F32, time: F32 }

// How much of a pixel a shape covers, given the distance to its edge, which is negative inside.
pub fn Stage.coverage(self, distance: F32) -> F32 { saturate(0.5 - distance / @pixel) }

// The part of the world that a window shows. `aspect` is its width over its height.
pub fn camera_for(aspect: F32) -> Camera2d {
  size = vec2(aspect, 1) * max(4.7, 4.2 / aspect)
  Camera2d { top_left: vec2(0, -0.78) - size / 2, size }
}
