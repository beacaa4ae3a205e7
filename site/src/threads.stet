// Draws the field lines, and the specks that spiral along them.
import gpu
import graphics { Grid, RenderPass }
import math { pi }
import shading { Quad, Rgb, Vec2, Vec4, abs, cos, random, rgb, saturate, sin, smoothstep, vec2 }
import ./air { km }
import ./field { Field }
import ./globe { Polar }
import ./lines
import ./pace
import ./speck { Speck, line_count }
import ./stage { Stage }

const knots_per_line = 256
const ribbon_width: F32 = 0.006
const trail_joints = 28
const trail_length = 170.0 * F64(km)
const coil_length = 64 * km

const line_color = rgb(0.014, 0.026, 0.075)
const stressed_color = rgb(0.3, 0.2, 0.75)
const fast_color = rgb(0.2, 0.6, 1)
const slow_color = rgb(1, 0.45, 0.16)

// A point on a line, the direction in which the line runs there, and how disturbed it is.
pub data Knot { at: Vec2 = Vec2.zero(), heading: Vec2 = Vec2.zero(), stress: F32 = 0 }

// A row of knots for each line. They're worked out once a frame, and shared by all of its specks.
pub fn trace_lines(field: Field) -> Grid<Knot> {
  var knots = Grid.filled(knots_per_line, line_count, Knot {})
  knots.update((column, row, edit knot) => {
    along = (F32(column) + 0.5) / knots_per_line
    rest = lines.place(row, along)
    (at, ahead) = (field.bend(rest), field.bend(lines.place(row, along + 0.001)))
    stress = 0.5 * field.strain(rest.point()) + field.shaking(rest.point())
    knot = Knot { at, heading: (ahead - at).normalize_or_zero(), stress }
  })

  knots
}

// One corner of a ribbon. `side` is -1 at one edge and 1 at the other.
data Corner { color: Rgb, side: F32 }

// A ribbon has two corners for each knot. One that would be too thin to draw is dimmed instead.
fn corner_of(number: Size, knot: Knot, color: Rgb, stage: Stage) -> (Vec4, Corner) {
  side = F32(number % 2) * 2 - 1
  drawn_width = max(ribbon_width, stage.pixel * 1.3)
  at = knot.at + knot.heading.perpendicular() * (side * drawn_width)
  (stage.camera.project(at), Corner { color: color * (ribbon_width / drawn_width), side })
}

pub fn draw_lines(edit pass: RenderPass, knots: Grid<Knot>, stage: Stage) {
  pass.draw(
    :triangle_strip,
    2 * knots_per_line,
    line_count,
    :add,
    (number, line) => {
      knot = knots.at(number / 2, line)
      color = line_color.mix(stressed_color, saturate(knot.stress))
      corner_of(number, knot, color * openness(knot.at), stage)
    },
    (_, corner, _) => corner.color.with_alpha(1 - abs(corner.side)),
  )
}

// Lines fade as they enter the air, to leave it clear for the aurora.
fn openness(at: Vec2) -> F32 { smoothstep(-0.55, 0.1, Polar.of(at).clearance()) }

// What a shader needs to draw a speck and its recent path. Distances are in lengths of its line.
// `climb` is its upward speed as a share of its top speed, so it runs from -1 to 1 in each bounce.
pub data Trail {
  row: F32,
  along: F32,
  speed: F32,
  acceleration: F32,
  climb: F32,
  climb_rate: F32,
  coils: F32,
  phase: F32,
  seconds: F32,
  color: Rgb,
}

pub fn Trail.of(speck: Speck) -> Trail {
  length = 2.0 * F64(speck.route.summit)
  upward = if speck.pole == :north { 1.0 / length } else { -1.0 / length }
  upward_speed = if speck.is_falling { -pace.speed(speck) } else { pace.speed(speck) }

  // Most are faint, so that the eye can follow the few that aren't. A tipped one stands out.
  brightness = if speck.is_trapped() { 0.04 + 0.7 * random(speck.seed).powi(8) } else { 0.6 }
  Trail {
    row: (F32(speck.route.line) + 0.5) / line_count,
    along: lines.progress(speck),
    speed: F32(upward_speed * upward),
    acceleration: F32(pace.braking(speck) * upward),
    climb: F32(upward_speed / pace.top_speed(speck)),
    climb_rate: F32(pace.braking(speck) / pace.top_speed(speck)),
    coils: F32(2 * (speck.route.summit - speck.route.turn) / coil_length),
    phase: F32(speck.seed % 628) / 100,
    seconds: F32(trail_length / pace.top_speed(speck)),
    color: (if speck.is_slow() { slow_color } else { fast_color }) * brightness,
  }
}

// Where the speck was this many seconds ago. Its spiral narrows as the field tightens.
fn Trail.point(self, ago: F32, knots: Grid<Knot>, time: F32) -> Vec2 {
  along = @along - @speed * ago + 0.5 * @acceleration * ago * ago
  knot = knots.sample(vec2(along, @row), (a, b, t) => Knot {
    at: a.at.mix(b.at, t),
    heading: a.heading.mix(b.heading, t),
  })

  climb = @climb - @climb_rate * ago
  angle = @phase + 7 * (time - ago) + @coils * pi * climb * abs(climb)
  radius = 0.042 * smoothstep(-0.6, 0.7, Polar.of(knot.at).clearance())
  knot.at + (knot.heading.perpendicular() * sin(angle) + knot.heading * cos(angle)) * radius
}

pub fn draw_trails(
  edit pass: RenderPass,
  trails: gpu.Buffer<Trail>,
  knots: Grid<Knot>,
  stage: Stage,
) {
  pass.draw(
    :triangle_strip,
    2 * trail_joints,
    trails.size,
    :add,
    (number, index) => {
      trail = trails.items()[index]
      age = F32(number / 2) / (trail_joints - 1)
      at = trail.point(age * trail.seconds, knots, stage.time)
      behind = trail.point(age * trail.seconds + 0.005, knots, stage.time)
      knot = Knot { at, heading: (at - behind).normalize_or_zero() }
      corner_of(number, knot, trail.color * (0.6 * (1 - age).powi(2)), stage)
    },
    (_, corner, _) => corner.color.with_alpha(1 - abs(corner.side)),
  )
}

pub fn draw_heads(
  edit pass: RenderPass,
  trails: gpu.Buffer<Trail>,
  knots: Grid<Knot>,
  stage: Stage,
) {
  pass.draw_quads(
    trails,
    :add,
    trail => Quad.square(trail.point(0, knots, stage.time), max(0.018, stage.pixel * 2)),
    (pixel, trail) => (trail.color * 5).with_alpha(
      smoothstep(0.5, 0, (pixel.uv - 0.5).length()).powi(2)
    ),
  )
}
