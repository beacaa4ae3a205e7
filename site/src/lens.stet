// The viewer's camera, which glides between the whole field and the forest.
import shading { Camera2d, Vec2, clamp, vec2 }

const most_zoom = 2.5
pub const forest_zoom = 1.65

// `zoom` follows `goal`. At 1, the whole field is in view.
pub type Lens { zoom: F32, goal: F32 }

pub fn Lens.new(zoom: F32 = 1) -> Lens { Lens { zoom, goal: zoom } }

pub fn Lens.is_close(self) -> Bool { @goal > 1.3 }

// The lens as it will be when it has stopped gliding.
pub fn Lens.settled(self) -> Lens { Lens(zoom: @goal) }

pub fn Lens.toggle(edit self) {
  @goal = if @is_close() { 1 } else { forest_zoom }
}

pub fn Lens.zoom_by(edit self, factor: F32) { @goal = clamp(@goal * factor, 1, most_zoom) }

pub fn Lens.step(edit self, seconds: F32) { @zoom += (@goal - @zoom) * 5 * seconds }

// The part of the world that a window of this size shows. A narrow one crops the field's sides.
pub fn Lens.camera(self, window: Vec2) -> Camera2d {
  aspect = window.x / window.y
  size = vec2(aspect, 1) * (max(4.7, 4.6 / aspect) / @zoom)

  // The view rises toward the aurora as it closes in, but never loses the nearest hill.
  middle = max(-0.78 - 0.3 * (@zoom - 1), 0.42 - size.y / 2)
  Camera2d { top_left: vec2(0, middle) - size / 2, size }
}

pub fn Lens.point_under(self, pixel: Vec2, window: Vec2) -> Vec2 {
  camera = @camera(window)
  camera.top_left + pixel / window * camera.size
}

pub fn Lens.pixel_of(self, point: Vec2, window: Vec2) -> Vec2 {
  camera = @camera(window)
  (point - camera.top_left) / camera.size * window
}
