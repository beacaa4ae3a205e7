// Draws the world from back to front, and then lets its bright parts bloom.
import browser
import gpu
import graphics { Frame, RenderPass, Texture }
import shading { Rgb, Vec2, black, exp, noise, transparent, vec2 }
import ./aurora
import ./space
import ./stage { Stage, camera_for }
import ./threads { Trail }
import ./world { World }

const bloom_size = 256

pub fn draw(world: World, canvas: HTMLCanvasElement) {
  var frame = Frame.new(canvas)
  (width, height) = (frame.width, frame.height)
  camera = camera_for(F32(width) / F32(height))
  stage = Stage { camera, pixel: camera.size.y / F32(height), time: world.time() }
  knots = threads.trace_lines(world.field)
  trails = gpu.Buffer.of(world.belt.specks.map(Trail.of))
  cells = gpu.Buffer.of(world.glow.cells)
  northern_glow = aurora.smooth(edit frame, cells, :north)
  southern_glow = aurora.smooth(edit frame, cells, :south)

  scene = frame.render_to_texture(width, height, transparent, (edit pass) => {
    pass.camera = camera
    pass.fill(pixel => space.color_at(pixel.position_2d(), stage))
    aurora.draw_curtains(edit pass, northern_glow, :north, stage)
    aurora.draw_curtains(edit pass, southern_glow, :south, stage)
    aurora.draw_sparks(edit pass, world.glow.sparks, stage)
    threads.draw_lines(edit pass, knots, stage)
    threads.draw_trails(edit pass, trails, knots, stage)
    threads.draw_heads(edit pass, trails, knots, stage)
  })

  smeared = blur(edit frame, scene, vec2(0.14 / camera.size.x, 0))
  bloom = blur(edit frame, smeared, vec2(0, 0.14 / camera.size.y))
  frame.render_to_screen(black, (edit pass) => pass.fill(pixel => {
    light = pixel.sample(scene, pixel.uv).rgb() + pixel.sample(bloom, pixel.uv).rgb() * 0.25

    // A little grain hides the steps between dark colors, and bright ones ease toward white.
    grain = 0.96 + 0.08 * noise(vec2(pixel.x, pixel.y) - 0.5)
    (light * grain).map(amount => 1 - exp(-1.3 * amount))
  }))
}

// Blurs a picture in one direction, as far as `reach` each way.
fn blur(edit frame: Frame, picture: Texture, reach: Vec2) -> Texture {
  frame.render_to_texture(bloom_size, bloom_size, transparent, (edit pass) => pass.fill(pixel => {
    var sum = black
    for k in 0..17 {
      offset = F32(k) / 8 - 1
      sum += pixel.sample(picture, pixel.uv + reach * offset).rgb() * exp(-3 * offset * offset)
    }

    sum / 8
  }))
}
