// Draws the field lines, and the specks that spiral along them.
import gpu
import graphics { Grid, RenderPass }
import math { tau }
import shading {
  Quad, Rgb, Vec2, Vec4, abs, clamp, cos, mix, random, rgb, saturate, sin, smoothstep, vec2,
}
import ./field { Field }
import ./globe { Polar }
import ./lines
import ./pace
import ./speck { Speck, line_count }
import ./stage { Stage }

const knots_per_line = 256
const ribbon_width: F32 = 0.006
const coil_count = 7
const trail_joints = 12 * coil_count + 1
const coil_radius = 0.042

// How far apart a trail's coils lie, when its speck is at its fastest.
const widest_pitch = 0.085

const line_color = rgb(0.014, 0.026, 0.075)
const stressed_color = rgb(0.3, 0.2, 0.75)
const fast_color = rgb(0.2, 0.6, 1)
const slow_color = rgb(1, 0.45, 0.16)

// A point on a line, the direction in which the line runs there, and how disturbed it is. `scale`
// is how long the line would be drawn, if all of it were as stretched as it is here.
pub data Knot {
  at: Vec2 = Vec2.zero(),
  heading: Vec2 = Vec2.zero(),
  stress: F32 = 0,
  scale: F32 = 0,
}

// A row of knots for each line. They're worked out once a frame, and shared by all of its specks.
pub fn trace_lines(field: Field) -> Grid<Knot> {
  var knots = Grid.filled(knots_per_line, line_count, Knot {})
  knots.update((column, row, edit knot) => {
    along = (F32(column) + 0.5) / knots_per_line
    rest = lines.place(row, along)
    (at, ahead) = (field.bend(rest), field.bend(lines.place(row, along + 0.001)))
    stress = 0.5 * field.strain(rest.point()) + field.shaking(rest.point())
    knot = Knot {
      at,
      heading: (ahead - at).normalize_or_zero(),
      stress,
      scale: (ahead - at).length() / 0.001,
    }
  })

  knots
}

// One corner of a ribbon. `side` is -1 at one edge and 1 at the other.
data Corner { color: Rgb, side: F32 }

// A ribbon has two corners for each knot. One that would be too thin to draw is dimmed instead.
fn corner_of(number: Size, knot: Knot, color: Rgb, stage: Stage) -> (Vec4, Corner) {
  side = F32(number % 2) * 2 - 1
  drawn_width = max(ribbon_width, stage.pixel * 1.3)
  at = knot.at + knot.heading.perpendicular() * (side * drawn_width)
  (stage.camera.project(at), Corner { color: color * (ribbon_width / drawn_width), side })
}

pub fn draw_lines(edit pass: RenderPass, knots: Grid<Knot>, stage: Stage) {
  pass.draw(
    :triangle_strip,
    2 * knots_per_line,
    line_count,
    :add,
    (number, line) => {
      knot = knots.at(number / 2, line)
      color = line_color.mix(stressed_color, saturate(knot.stress))
      corner_of(number, knot, color * openness(knot.at), stage)
    },
    (_, corner, _) => corner.color.with_alpha(1 - abs(corner.side)),
  )
}

// Lines fade as they enter the air, to leave it clear for the aurora.
fn openness(at: Vec2) -> F32 { smoothstep(-0.55, 0.1, Polar.of(at).clearance()) }

// What a shader needs to draw a speck and its recent path. `pace` is its speed along its line as a
// share of its top speed, and is negative on the way north. It turns back `turn` from each end of
// the line.
pub data Trail { row: F32, along: F32, turn: F32, pace: F32, phase: F32, color: Rgb }

// Only these have their paths drawn, since so many together would be a tangle.
pub fn leaves_a_trail(speck: Speck) -> Bool {
  speck.seed % (if speck.is_trapped() { 12 } else { 3 }) == 0
}

pub fn Trail.of(speck: Speck) -> Trail {
  is_southbound = speck.is_falling == (speck.pole == :south)
  share = F32(pace.speed(speck) / pace.top_speed(speck))

  // Most are faint, so that the eye can follow the few that aren't. A tipped one stands out.
  brightness: F32 = if leaves_a_trail(speck) or not speck.is_trapped() {
    0.6
  } else {
    0.05 + 0.12 * random(speck.seed).powi(3)
  }

  Trail {
    row: (F32(speck.route.line) + 0.5) / line_count,
    along: lines.progress(speck),
    turn: 0.5 * F32(speck.route.turn) / F32(speck.route.summit),
    pace: if is_southbound { share } else { -share },
    phase: F32(speck.seed % 628) / 100,
    color: (if speck.is_slow() { slow_color } else { fast_color }) * brightness,
  }
}

fn knot_at(knots: Grid<Knot>, along: F32, row: F32) -> Knot {
  knots.sample(vec2(along, row), (a, b, t) => Knot {
    at: a.at.mix(b.at, t),
    heading: a.heading.mix(b.heading, t),
    scale: mix(a.scale, b.scale, t),
  })
}

// How far round its line the trail is, from its head at `age` 0 to its end at 1.
fn Trail.angle(self, age: F32, time: F32) -> F32 { @phase + 10 * time - tau * coil_count * age }

// A trail is a coil round its line, seen nearly from the side. It narrows as the field tightens,
// and closes up like a spring where the speck turns back.
fn Trail.point(self, age: F32, knots: Grid<Knot>, time: F32) -> Vec2 {
  length = coil_count * widest_pitch * @pace / max(abs(@pace), 0.001).sqrt()
  along = @along - age * length / max(knot_at(knots, @along, @row).scale, 4)
  knot = knot_at(knots, clamp(along, @turn, 1 - @turn), @row)
  angle = @angle(age, time)
  radius = coil_radius * smoothstep(-0.6, 0.5, Polar.of(knot.at).clearance())
  knot.at
    + (knot.heading.perpendicular() * sin(angle) + knot.heading * (0.62 * cos(angle))) * radius
}

pub fn draw_trails(
  edit pass: RenderPass,
  trails: gpu.Buffer<Trail>,
  knots: Grid<Knot>,
  stage: Stage,
) {
  pass.draw(
    :triangle_strip,
    2 * trail_joints,
    trails.size,
    :add,
    (number, index) => {
      trail = trails.items()[index]
      age = F32(number / 2) / (trail_joints - 1)
      at = trail.point(age, knots, stage.time)
      behind = trail.point(age + 0.004, knots, stage.time)
      knot = Knot { at, heading: (at - behind).normalize_or_zero() }

      // Each coil is bright where it passes in front of its line, and dim behind it.
      nearness = 0.6 + 0.4 * cos(trail.angle(age, stage.time))
      corner_of(number, knot, trail.color * (1.3 * nearness * saturate(1 - age).pow(1.3)), stage)
    },
    (_, corner, _) => corner.color.with_alpha(1 - abs(corner.side)),
  )
}

pub fn draw_heads(
  edit pass: RenderPass,
  trails: gpu.Buffer<Trail>,
  knots: Grid<Knot>,
  stage: Stage,
) {
  pass.draw_quads(
    trails,
    :add,
    trail => Quad.square(trail.point(0, knots, stage.time), max(0.018, stage.pixel * 2)),
    (pixel, trail) => (trail.color * 5).with_alpha(
      smoothstep(0.5, 0, (pixel.uv - 0.5).length()).powi(2)
    ),
  )
}
