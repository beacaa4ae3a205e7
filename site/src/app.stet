// The page: it passes input to the world, steps it 60 times a second, and draws it on each frame.
import browser
import gpu
import graphics
import shading { Vec2, vec2 }
import extra/gestures
import ./lens { Lens }
import ./pace { steps_per_second }
import ./picture
import ./world { World }

const step_seconds = 1.0 / F64(steps_per_second)

var screen: HTMLCanvasElement? = none
var has_gpu: Bool? = none

// The world keeps nothing on the GPU, so it outlasts the loss of one.
var world = World(1)
var lens = Lens()
var pointers = gestures.Pointers()

fn place_of(event: PointerEvent) -> Vec2 {
  window = vec2(F32(max(event.width, 1.0)), F32(max(event.height, 1.0)))
  @lens.point_under(vec2(F32(event.x), F32(event.y)), window)
}

// One finger works the field. A second lets go of it, and the two pinch to zoom.
fn press(event: PointerEvent) {
  if event.button != 0 { return }
  @pointers.press(event)
  if @pointers.count() == 1 { @world.press(place_of(event)) } else { @world.release() }
}

fn follow(event: PointerEvent) {
  motion = @pointers.move(event) else return
  @lens.zoom_by(F32(motion.scale))
  @world.drag_to(place_of(event))
}

fn let_go(event: PointerEvent) {
  @pointers.cancel(event)
  @world.release()
}

// A browser may take its GPU away, as after a long sleep, and then have none for a while.
task find_gpu {
  loop {
    @has_gpu = await gpu.start()
    if @has_gpu == true {
      await gpu.lost()
      @has_gpu = none
    }

    await sleep(2s)
  }
}

task play {
  run while @has_gpu == true and @screen is some(canvas)

  var last_frame = await Window.next_frame(), unspent = step_seconds / 4.0
  loop {
    now = await Window.next_frame()

    // Steps are all the same length. A hidden tab gets no frames, so the gap is limited.
    unspent = min(unspent + (now - last_frame) / 1000.0, 6.25 * step_seconds)
    last_frame = now
    while unspent >= step_seconds {
      @world.step()
      @lens.step(F32(step_seconds))
      unspent -= step_seconds
    }

    graphics.resize_to_display(canvas)
    picture.draw(@world, @lens, canvas)
  }
}

view Page() {
  <main>
    <canvas
      role="img"
      aria-label="Charged specks spiral from pole to pole in a small planet's magnetic field."
      on.mount={@screen = element}
      on.pointerdown={press(event)}
      on.pointermove={follow(event)}
      on.pointerup={let_go(event)}
      on.pointercancel={let_go(event)}
      on.wheel.prevent={@lens.zoom_by(F32(gestures.wheel(event, always_zooms: true).scale))}
    ></canvas>
    if @has_gpu == false { <p>"This page needs WebGPU."</p> }
  </main>
}
