// Draws the air's glow as folded curtains of rays. A ray has no light of its own: it shows the
// glow that's at its foot's line, at each height, and so it's dark unless specks have collided
// nearby.
import gpu
import graphics { Fragment, Frame, RenderPass, Texture }
import shading { Quad, Rgb, Vec2, cos, exp, floor, noise, sin, smoothstep, transparent, vec2 }
import ./air { km }
import ./globe
import ./glow { Cell, Light, Spark, band_count, cell_index, one_unit, spark_seconds }
import ./lines
import ./speck { Pole, line_count }
import ./stage { Stage }

const curtain_count = 3

// The glow spreads a little past the outermost lines, so its picture is this much wider than a cap.
const overhang = 1.2

// A smooth picture of the glow over one pole, with height running down it from the ground.
pub fn smooth(edit frame: Frame, cells: gpu.Buffer<Cell>, pole: Pole) -> Texture {
  frame.render_to_texture(96, 64, transparent, (edit pass) => pass.fill(pixel => {
    across = (pixel.uv.x - 0.5) * overhang + 0.5
    light = light_near(cells, pole, vec2(across * line_count, pixel.uv.y * band_count))

    // The eye sees a faint glow well, and a tenfold one as only a few times brighter.
    light.color() / (0.12 + light.total()).pow(0.4)
  }))
}

// Blurs the seven columns and nine bands of cells around a point, with weights that add up to 1.
fn light_near(cells: gpu.Buffer<Cell>, pole: Pole, at: Vec2) -> Light {
  var sum = Light {}
  for k in 0..63 {
    corner = at.map(floor) + vec2(F32(k % 7) - 3, F32(k / 7) - 4)
    (column, band) =
      (corner.x.to_int_clamped(-1, line_count), corner.y.to_int_clamped(-1, band_count))
    if 0 <= column < line_count and 0 <= band < band_count {
      weight = exp(-((corner + 0.5 - at) * vec2(0.65, 0.5)).length_squared()) / 9.7
      sum += cells.items()[cell_index(pole, band, column)].shining * weight
    }
  }

  sum
}

// One ray of a curtain. `across` is its place on the polar cap, from about -1 to 1. Each
// stretches the glow up or down a little, so that the colors meet in a ragged edge.
data Ray { pole: Pole, across: F32, bearing: F32, hem: F32, stretch: F32, strength: F32 }

// A curtain winds toward the viewer and away. Where it doubles back, its rays crowd together and
// make a bright fold.
fn Ray.new(pole: Pole, curtain: F32, across: F32, time: F32) -> Ray {
  drift = time * (0.5 - curtain * 0.42)
  winding =
    across * (9 + curtain * 2) + drift + 7 * noise(vec2(across * 1.6 + curtain * 9, time * 0.12))
  swell = noise(vec2(across * 2.3 - time * 0.07, curtain * 5)) - 0.5
  streaks = noise(vec2(across * 75 + drift * 2, time * 0.7 + curtain * 7))
  bundles = noise(vec2(across * 19 - drift * 2, time * 0.4 + curtain * 3))
  patches = smoothstep(0.1, 0.7, noise(vec2(across * 2.5 + drift * 0.5, curtain * 11 + time * 0.1)))
  fold = 0.55 + 0.45 * smoothstep(-0.9, -0.2, cos(winding))
  ends = smoothstep(overhang, 0.8, across.abs())
  Ray {
    pole,
    across,
    bearing: lines.bearing_on_cap(pole, across + 0.1 * sin(winding)),
    hem: (90 + curtain * 23 + cos(winding) * 16 + swell * 44) * km,
    stretch: 0.86 + 0.18 * bundles + 0.1 * streaks,
    strength: (0.4 + streaks * streaks) * (0.35 + bundles) * (0.12 + patches) * fold * ends,
  }
}

fn Ray.quad(self, stage: Stage) -> Quad {
  (foot, top) = (globe.in_air(@bearing, @hem).point(), globe.in_air(@bearing, air.top).point())
  across = globe.upward(@bearing).perpendicular() * max(0.017, stage.pixel * 1.5)
  Quad { center: foot.mix(top, 0.5), across, down: (top - foot) / 2 }
}

// A ray has a sharp, bright hem, and thins out above it.
fn Ray.color_at(self, pixel: Fragment, smoothed: Texture) -> Rgb {
  above_hem = pixel.uv.y * (air.top - @hem)
  height = (@hem + above_hem / @stretch) / air.top
  light = smoothed.sample(vec2(0.5 + 0.5 * @across / overhang, height)).rgb()
  veil = 0.07 + 0.14 * smoothstep(0.55, 0.75, height)
  profile = smoothstep(0, 7 * km, above_hem) * (veil + exp(-above_hem / (30 * km)))
  edges =
    smoothstep(0.5, 0, (pixel.uv.x - 0.5).abs()) * smoothstep(1, 0.62, max(height, pixel.uv.y))
  light * (0.46 * @strength * profile * edges)
}

pub fn draw_curtains(edit pass: RenderPass, smoothed: Texture, pole: Pole, stage: Stage) {
  count = if pole == :north { 1260 } else { 450 }
  rays = gpu.Buffer.filled_by(count, k => {
    Ray(pole, F32(k % curtain_count), (2 * F32(k) / F32(count) - 1) * overhang, stage.time)
  })

  pass.draw_quads(
    rays,
    :add,
    ray => ray.quad(stage),
    (pixel, ray) => ray.color_at(pixel, smoothed).opaque(),
  )
}

data Glint { at: Vec2, color: Rgb }

fn Glint.of(spark: Spark) -> Glint {
  flash = spark.flash
  bearing = lines.bearing_on_cap(flash.pole, lines.across(flash.line))
  Glint {
    at: globe.in_air(bearing, F32(flash.height)).point(),
    color: one_unit(flash.color).color() * (1.5 * (1 - spark.age / spark_seconds)),
  }
}

// Each new collision glints just where it happened.
pub fn draw_sparks(edit pass: RenderPass, sparks: [Spark], stage: Stage) {
  pass.draw_quads(
    gpu.Buffer.of(sparks.map(Glint.of)),
    :add,
    glint => Quad.square(glint.at, max(0.018, stage.pixel * 2)),
    (pixel, glint) => glint.color.with_alpha(smoothstep(0.5, 0, (pixel.uv - 0.5).length()).powi(2)),
  )
}
