// The page's state: the world, the camera, and what the viewer is doing to them. keyboard.stet
// decides what the keys do.
import browser
import shading { Vec2, vec2 }
import extra/gestures
import ./keyboard
import ./keys { Key }
import ./lens { Lens }
import ./pace { step_seconds }
import ./side { Side }
import ./world { World }

// The world keeps nothing on the GPU, so it outlasts the loss of one.
pub var world = World.opening()
pub var lens = Lens()
pub var is_explaining = false
var pointers = gestures.Pointers()

pub fn step() {
  @world.step()
  @lens.step(step_seconds)
}

pub fn squeeze() { @world.squeeze() }

pub fn shake() { @world.shake() }

pub fn hold_key(key: Key) { @world.hold_key(key) }

pub fn lift_key(key: Key) { @world.lift_key(key) }

pub fn toggle_wind() { @world.toggle_wind() }

pub fn change_wish(side: Side) { @world.change_wish(side) }

// The new world has no key or finger down, and those that still are mustn't act on it.
pub fn begin_another_night() {
  if not @world.is_day() { return }
  @world.begin_another_night()
  @pointers = gestures.Pointers()
  keyboard.stop_repeats()
}

pub fn open_explanation() {
  @is_explaining = true
  keyboard.lift_held_keys()
}

pub fn close_explanation() { @is_explaining = false }

pub fn toggle_view() { @lens.toggle() }

pub fn zoom_by(factor: F32) { @lens.zoom_by(factor) }

fn place_of(event: PointerEvent) -> Vec2 {
  window = vec2(F32(max(event.width, 1.0)), F32(max(event.height, 1.0)))
  @lens.point_under(vec2(F32(event.x), F32(event.y)), window)
}

// One finger works the field. A second lets go of it, and the two pinch to zoom.
pub fn press(event: PointerEvent) {
  if event.button != 0 { return }
  @pointers.press(event)
  if @pointers.count() == 1 { @world.press(place_of(event)) } else { @world.cancel_press() }
}

pub fn follow(event: PointerEvent) {
  motion = @pointers.move(event) else return
  @lens.zoom_by(F32(motion.scale))
  @world.drag_to(place_of(event))
}

pub fn let_go(event: PointerEvent) {
  if forget(event) { @world.release() }
}

pub fn cancel(event: PointerEvent) {
  if forget(event) { @world.cancel_press() }
}

// Returns false if the pointer already counted as lifted, as one from the night before does.
fn forget(event: PointerEvent) -> Bool {
  count = @pointers.count()
  @pointers.cancel(event)
  @pointers.count() < count
}

// A button or a key that's lifted in another window may never be reported.
task let_go_on_leaving {
  loop {
    await Window.wait_for(["blur"])
    @pointers = gestures.Pointers()
    @world.cancel_press()
    keyboard.lift_held_keys()
  }
}

pub fn turn_wheel(event: PointerEvent) {
  @lens.zoom_by(F32(gestures.wheel(event, always_zooms: true).scale))
}
