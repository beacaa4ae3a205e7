// The page: it steps the world 60 times a second, and draws it on each frame.
import browser
import gpu
import graphics
import ./keyboard
import ./pace { step_seconds }
import ./panel { Panel }
import ./picture
import ./session

var screen: HTMLCanvasElement? = none
var has_gpu: Bool? = none

// A browser may take its GPU away, as after a long sleep, and then have none for a while.
task find_gpu {
  loop {
    @has_gpu = await gpu.start()
    if @has_gpu == true {
      await gpu.lost()
      @has_gpu = none
    }

    await sleep(2s)
  }
}

task play {
  run while @has_gpu == true and @screen is some(canvas)

  var last_frame = await Window.next_frame(), unspent = step_seconds / 4.0
  loop {
    now = await Window.next_frame()

    // Steps are all the same length. A hidden tab gets no frames, so the gap is limited.
    unspent = min(unspent + (now - last_frame) / 1000.0, 6.25 * step_seconds)
    last_frame = now
    while unspent >= step_seconds {
      session.step()
      unspent -= step_seconds
    }

    graphics.resize_to_display(canvas, most_pixels: 3_000_000)
    picture.draw(session.world, session.lens, canvas)
  }
}

view Page() {
  <main
    class="dark"
    on.keydown={keyboard.hear_key_down(event)}
    on.keyup={keyboard.hear_key_up(event)}
  >
    <canvas
      role="img"
      aria-label="Dinosaurs in a snowy forest on a small planet. Specks spiral along its magnetic field, and light an aurora where they reach the air."
      on.mount={@screen = element}
      on.pointerdown={session.press(event)}
      on.pointermove={session.follow(event)}
      on.pointerup={session.let_go(event)}
      on.pointercancel={session.cancel(event)}
      on.wheel.prevent={session.turn_wheel(event)}
    ></canvas>
    if @has_gpu == false { <p class="no-gpu">"This page needs WebGPU."</p> } else { <Panel/> }
  </main>
}
