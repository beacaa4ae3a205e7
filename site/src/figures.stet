// Draws the dinosaurs, by wrapping a hide around each one's bones.
import gpu
import graphics { RenderPass }
import shading { Quad, Rgb, Rgba, Vec2, abs, fract, gray, rgb, saturate, sin, smoothstep, vec2 }
import ./herd { Dinosaur, Species }
import ./skeleton { Bone, Skeleton }
import ./stage { Stage }

// Warm colors stand out from the blue snow.
table hide_of(species: Species) -> Rgb {
  :long_neck => rgb(0.8, 0.3, 0.22)
  :crested   => rgb(1, 0.55, 0.1)
  :horned    => rgb(0.9, 0.26, 0.1)
  :hunter    => rgb(0.9, 0.14, 0.16)
  :runner    => rgb(1.5, 0.9, 0.2)
}

// One dinosaur, as its shader sees it. Its bones are a stretch of a list that the whole row shares.
data Figure {
  foot: Vec2,
  up: Vec2,
  size: F32,
  facing: F32,
  standing: F32,
  hide: Rgb,
  eye: Vec2,
  eye_spread: F32,
  first_bone: i32,
  bone_count: i32,
}

fn Figure.of(dinosaur: Dinosaur, time: F32, edit all_bones: List<Bone>) -> Figure {
  skeleton = Skeleton.of(dinosaur, time)
  first_bone = i32(all_bones.size)
  all_bones.extend(skeleton.bones)
  Figure {
    foot: dinosaur.foot(),
    up: dinosaur.row.up(dinosaur.along),
    size: dinosaur.size,
    facing: dinosaur.facing,
    standing: dinosaur.standing,
    hide: hide_of(dinosaur.species),
    eye: skeleton.eye,
    eye_spread: skeleton.eye_spread,
    first_bone,
    bone_count: i32(skeleton.bones.size),
  }
}

pub fn draw(edit pass: RenderPass, dinosaurs: [Dinosaur], stage: Stage) {
  var figures = List<Figure>(), all_bones = List<Bone>()
  for dinosaur in dinosaurs {
    figures.push(Figure.of(dinosaur, stage.time, edit all_bones))
  }

  bones = gpu.Buffer.of(all_bones)
  pass.draw_quads(
    gpu.Buffer.of(figures),
    :alpha,
    figure => figure.quad(),
    (pixel, figure) => figure.color_at(pixel.position_2d(), bones, stage),
  )
}

fn Figure.quad(self) -> Quad {
  tall = @up * @size
  Quad { center: @foot + tall * 0.75, across: tall.perpendicular() * 1.45, down: tall * -1 }
}

// The distance to the hide. Bones that are close together melt into each other.
fn Figure.distance(self, at: Vec2, bones: gpu.Buffer<Bone>) -> F32 {
  var nearest: F32 = 9
  for k in @first_bone..@first_bone + @bone_count {
    distance = bones.items()[k].distance(at)
    nearest = min(nearest, distance) - 0.006 * saturate(1 - abs(nearest - distance) / 0.03).powi(2)
  }

  nearest
}

fn Figure.color_at(self, at: Vec2, bones: gpu.Buffer<Bone>, stage: Stage) -> Rgba {
  own = vec2(@up.cross(at - @foot), @up.dot(at - @foot)) / @size
  distance = @distance(own, bones)
  cover = stage.coverage(distance * @size)
  around = @surroundings(own, stage)
  if cover == 0 { return around }

  // The hide faces the sky wherever a point just above it is nearer to the open air.
  skyward = (@distance(own + vec2(0, 0.09), bones) - distance) / 0.09
  stripes = smoothstep(0.1, 0.7, sin(own.x * @facing * 30 + sin(own.y * 14))) * saturate(skyward)

  // Even under a dark sky, there's enough light to see the sleepers by.
  light = stage.light_on(at) * 0.5 + gray(max(0.075 + stage.aurora_light(at).g * 0.55, 0.24))
  rim = stage.light_on(at) * (smoothstep(-0.035, 0, distance) * saturate(skyward))
  hide = @hide * light * ((0.85 + 0.65 * skyward) * (1 - 0.35 * stripes)) + rim
  alpha = cover + around.a * (1 - cover)
  around.rgb().mix(@with_eye(hide, own, stage), cover / alpha).with_alpha(alpha)
}

// A sleeper's eye is a dark slit, and an open one shines.
fn Figure.with_eye(self, hide: Rgb, own: Vec2, stage: Stage) -> Rgb {
  from_eye = vec2(abs(own.x - @eye.x) - @eye_spread, own.y - @eye.y)
  distance = (from_eye / vec2(1, 0.25 + 0.75 * @standing)).length() * @size
  dark = gray(0.003)
  ball = dark.mix(rgb(1, 1, 0.8), @standing * stage.coverage(0.004 - distance))
  hide.mix(ball, stage.coverage(distance - 0.0062))
}

// Outside the hide, there's a shadow on the snow, and the Zs that rise from a sleeper.
fn Figure.surroundings(self, own: Vec2, stage: Stage) -> Rgba {
  if own.y < 0.12 and abs(own.x) < 0.75 {
    return rgb(0, 0.004, 0.02)
      .with_alpha(0.5 * smoothstep(1, 0.4, (own / vec2(0.35 + 0.4 * abs(@facing), 0.1)).length()))
  }

  from_eye = (own - @eye) * @size
  var ink: F32 = 0
  for k in 0..2 {
    age = fract(stage.time * 0.22 + F32(k) / 2 + @size * 37)
    center = vec2(0.012 * sin(age * 6), 0.045 + age * 0.11)
    stroke = stage.coverage(letter_z(from_eye - center, 0.006 + 0.01 * age))
    ink = max(ink, stroke * smoothstep(0, 0.2, age) * smoothstep(1, 0.6, age))
  }

  rgb(0.5, 0.65, 1).with_alpha(ink * smoothstep(0.2, 0, @standing))
}

fn letter_z(at: Vec2, half: F32) -> F32 {
  bars = vec2(max(abs(at.x) - half, 0), abs(at.y) - half).length()
  min(bars, Bone(vec2(-half, -half), vec2(half, half), 0, 0).distance(at)) - 0.0018
}
