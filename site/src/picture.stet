// Draws the world from back to front, and then lets its bright parts bloom.
import browser
import gpu
import graphics { Frame, RenderPass, Texture }
import shading { Quad, Rgb, Vec2, black, exp, noise, rgb, smoothstep, transparent, vec2 }
import ./aurora
import ./figures
import ./glow { Light }
import ./hills { Row }
import ./lens { Lens }
import ./planet
import ./shells
import ./space
import ./speck { line_count }
import ./stage { Stage }
import ./threads { Trail }
import ./trees { Tree }
import ./world { World }

const bloom_size = 256
const forest: List<List<Tree>> = Row.all.map(trees.planted_on)

pub fn draw(world: World, lens: Lens, canvas: HTMLCanvasElement) {
  var frame = Frame.new(canvas)
  (width, height) = (frame.width, frame.height)
  camera = lens.camera(vec2(F32(width), F32(height)))
  stage = Stage {
    camera,
    pixel: camera.size.y / F32(height),
    time: world.time(),
    gust: world.wind.pressure(),
    left_light: shed_by(world.glow.overhead(0, line_count / 2)),
    right_light: shed_by(world.glow.overhead(line_count / 2, line_count / 2)),
    sunrise: world.sunrise(),
  }

  cells = gpu.Buffer.of(world.glow.cells)
  northern_glow = aurora.smooth(edit frame, cells, :north)
  southern_glow = aurora.smooth(edit frame, cells, :south)
  lake_sky = draw_lake_sky(edit frame, northern_glow, stage)
  knots = threads.trace_lines(world.field)
  heads = gpu.Buffer.of(world.belt.specks.map(Trail.of))
  trails = gpu.Buffer.of(world.belt.specks.filter(threads.leaves_a_trail).map(Trail.of))
  scene = frame.render_to_texture(width, height, transparent, (edit pass) => {
    draw_sky(edit pass, northern_glow, stage)
    aurora.draw_curtains(edit pass, southern_glow, :south, stage)
    threads.draw_lines(edit pass, knots, stage)
    threads.draw_trails(edit pass, trails, knots, stage)
    threads.draw_heads(edit pass, heads, knots, stage)
    aurora.draw_sparks(edit pass, world.glow.sparks, stage)
    draw_land(edit pass, world, lake_sky, stage)
  })

  show(frame, scene, stage)
}

// However bright the sky gets, the snow under it stays darker. Red and green would mix to gray
// there, so the stronger of them is favored.
fn shed_by(light: Light) -> Rgb {
  tint = light.color() / (light.total() + 12)
  tint * tint * rgb(0.6, 1.8, 4)
}

fn draw_sky(edit pass: RenderPass, northern_glow: Texture, stage: Stage) {
  pass.camera = stage.camera
  pass.fill(pixel => space.color_at(pixel.position_2d(), stage))
  aurora.draw_curtains(edit pass, northern_glow, :north, stage)
}

fn draw_lake_sky(edit frame: Frame, northern_glow: Texture, stage: Stage) -> Texture {
  from_the_lake = Stage { ..stage, camera: planet.reflected, pixel: planet.reflected.size.y / 256 }
  frame.render_to_texture(512, 256, transparent, (edit pass) => {
    draw_sky(edit pass, northern_glow, from_the_lake)
  })
}

fn draw_land(edit pass: RenderPass, world: World, sky: Texture, stage: Stage) {
  pass.draw_quads(
    gpu.Buffer.of([Quad.square(Vec2.zero(), planet.outer_radius)]),
    :alpha,
    quad => quad,
    (pixel, _) => planet.color_at(pixel.position_2d(), sky, stage),
  )
  for row in Row.all {
    pass.draw_quads(
      gpu.Buffer.of(forest[Int(row)]),
      :alpha,
      tree => tree.quad(),
      (pixel, tree) => tree.color_at(pixel.position_2d(), stage),
    )
    figures.draw(edit pass, world.herd.filter(dinosaur => dinosaur.row == row), stage)
  }

  shells.draw(edit pass, world.nest, stage)
}

fn show(take frame: Frame, scene: Texture, stage: Stage) {
  smeared = blur(edit frame, scene, vec2(0.14 / stage.camera.size.x, 0))
  bloom = blur(edit frame, smeared, vec2(0, 0.14 / stage.camera.size.y))
  frame.render_to_screen(black, (edit pass) => pass.fill(pixel => {
    halo = pixel.sample(bloom, pixel.uv).rgb()

    // By day nearly everything is bright, and as much bloom would wash it out.
    blaze = smoothstep(0.1, 0.6, max(halo.r, halo.g)) * (1 - 0.85 * stage.sunrise)
    light = pixel.sample(scene, pixel.uv).rgb() + halo * (0.06 + 0.25 * blaze)

    // A little grain hides the steps between dark colors, and bright ones ease toward white.
    grain = 0.96 + 0.08 * noise(vec2(pixel.x, pixel.y) - 0.5)
    (light * grain).map(amount => 1 - exp(-1.3 * amount))
  }))
}

// Blurs a picture in one direction, as far as `reach` each way.
fn blur(edit frame: Frame, picture: Texture, reach: Vec2) -> Texture {
  frame.render_to_texture(bloom_size, bloom_size, transparent, (edit pass) => pass.fill(pixel => {
    var sum = black
    for k in 0..17 {
      offset = F32(k) / 8 - 1
      sum += pixel.sample(picture, pixel.uv + reach * offset).rgb() * exp(-3 * offset * offset)
    }

    sum / 8
  }))
}
