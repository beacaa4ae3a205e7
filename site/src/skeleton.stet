// Poses a dinosaur as a list of tapering bones. Lengths are in the animal's own size, with x
// running forward from its hips and y running up from the ground. It's then turned to face its way,
// after which x runs to the right.
import math { pi }
import shading { Vec2, cos, direction, mix, saturate, sin, vec2 }
import ./herd { Dinosaur, Species }

// A limb lies `aside` from the spine, which shows only while the animal is turning.
pub data Bone { from: Vec2, to: Vec2, from_radius: F32, to_radius: F32, aside: F32 = 0 }

pub fn Bone.new(from: Vec2, to: Vec2, from_radius: F32, to_radius: F32) -> Bone {
  Bone { from, to, from_radius, to_radius }
}

// A bone that's seen end on has no length, and is as wide as its root.
pub fn Bone.distance(self, at: Vec2) -> F32 {
  share = saturate((at - @from).dot(@to - @from) / max((@to - @from).length_squared(), 1e-9))
  shaft = (at - @from.mix(@to, share)).length() - mix(@from_radius, @to_radius, share)
  min(shaft, (at - @from).length() - @from_radius)
}

// `neck_lift` is the angle at which it carries its neck.
table Build | legs: F32 | girth: F32 | tail: F32 | neck: F32 | neck_lift: F32 | skull: F32
    | snout: F32 | is_biped: Bool {
  towering    | 0.46 | 0.2  | 1.05 | 1.0  | 1.15 | 0.055 | 0.13 | false
  slender     | 0.52 | 0.19 | 1.0  | 0.5  | 0.9  | 0.085 | 0.22 | false
  stocky      | 0.38 | 0.24 | 0.7  | 0.3  | 0.2  | 0.135 | 0.24 | false
  heavy_jawed | 0.6  | 0.19 | 1.05 | 0.32 | 0.65 | 0.125 | 0.27 | true
  light       | 0.55 | 0.17 | 1.2  | 0.4  | 0.9  | 0.115 | 0.16 | true
}

table build_of(species: Species) -> Build {
  :long_neck => :towering
  :crested   => :slender
  :horned    => :stocky
  :hunter    => :heavy_jawed
  :runner    => :light
}

// There's an eye `eye_spread` to each side of `eye`. Side on, one hides the other.
pub data Skeleton { bones: List<Bone> = [], eye: Vec2 = Vec2.zero(), eye_spread: F32 = 0 }

pub fn Skeleton.of(dinosaur: Dinosaur, time: F32) -> Skeleton {
  build = build_of(dinosaur.species)
  clock = time + dinosaur.home * 40
  girth = build.girth * (1 + 0.03 * sin(clock * 1.3))

  // Runners hop for joy while they watch the sky.
  hop = if dinosaur.species == :runner { 0.4 * dinosaur.gazing * max(sin(clock * 6), 0) } else { 0 }
  hips = vec2(-0.15, mix(girth * 0.85, build.legs, dinosaur.standing) + hop)
  rearing = (if build.is_biped { 0.2 + 0.35 * dinosaur.gazing } else { 0.08 }) * dinosaur.standing
  shoulders = hips + direction(rearing) * 0.34

  var skeleton = Skeleton { bones: [Bone(hips, shoulders, girth, girth * 0.88)] }
  if dinosaur.species == :long_neck { skeleton.add_back(hips.mix(shoulders, 0.5), girth, dinosaur) }
  skeleton.add_tail(hips, build, dinosaur, clock)
  skeleton.add_neck(shoulders, build, dinosaur, clock)
  for side in 0..2 {
    first_bone = skeleton.bones.size
    phase = dinosaur.stride + F32(side) * pi
    spread = vec2(F32(side) * 0.12 - 0.06, 0)
    skeleton.add_leg(hips + spread, hop, phase, build, dinosaur)
    if build.is_biped {
      skeleton.add_arm(shoulders + spread * 0.5)
    } else {
      skeleton.add_leg(shoulders + spread, 0, phase + 2, build, dinosaur)
    }

    for edit bone in skeleton.bones[first_bone..] { bone.aside = (F32(side) - 0.5) * build.girth }
  }

  skeleton.turn(dinosaur.facing, build)
  skeleton
}

// How far a long neck has settled for sleep.
fn settled(dinosaur: Dinosaur) -> F32 {
  if dinosaur.species == :long_neck { 1 - dinosaur.standing } else { 0 }
}

// A sleeper's back rounds into a dome.
fn Skeleton.add_back(edit self, middle: Vec2, girth: F32, dinosaur: Dinosaur) {
  (center, radius) =
    (middle + vec2(0, 0.04 * settled(dinosaur)), girth * (0.8 + 0.4 * settled(dinosaur)))
  @bones.push(Bone(center - vec2(0.06, 0), center + vec2(0.04, 0), radius, radius))
}

// As the animal turns through facing the viewer, its bones look shorter, but no thinner.
fn Skeleton.turn(edit self, facing: F32, build: Build) {
  (side_on, face_on) = (sin(facing * pi / 2), cos(facing * pi / 2))
  for edit bone in @bones {
    bone.from.x = bone.from.x * side_on + bone.aside * face_on
    bone.to.x = bone.to.x * side_on + bone.aside * face_on
  }

  @eye.x *= side_on
  @eye_spread = 0.55 * build.skull * face_on
}

// Adds `count` bones that curve from one angle to another, turning aside by `swerve` on the way,
// and returns where they end.
fn Skeleton.add_curve(
  edit self,
  root: Vec2,
  length: F32,
  angles: (F32, F32),
  radii: (F32, F32),
  count: Int = 4,
  swerve: F32 = 0,
) -> Vec2 {
  var at = root, radius = radii.0
  for k in 1..=count {
    share = F32(k) / F32(count)
    next = at
      + direction(mix(angles.0, angles.1, share) + swerve * sin(share * pi)) * (length / F32(count))
    next_radius = mix(radii.1, radii.0, (1 - share).pow(1.5))
    @bones.push(Bone(at, next, radius, next_radius))
    (at, radius) = (next, next_radius)
  }

  at
}

fn Skeleton.add_tail(edit self, hips: Vec2, build: Build, dinosaur: Dinosaur, clock: F32) {
  wag = sin(clock * 1.7) * (0.15 + 0.25 * dinosaur.gazing)
  tip = mix(0.1, wag - 0.15, dinosaur.standing)
  angles = (pi + 0.45 + 0.3 * settled(dinosaur), pi + tip - 0.5 * settled(dinosaur))
  _ = @add_curve(
    hips,
    build.tail * (1 - 0.2 * settled(dinosaur)),
    angles,
    (build.girth * 0.85, 0.012),
  )
}

// How a sleeper holds its neck: the angles at its two ends, how it swerves between them, how much
// of its length is seen, and the angle of its head.
data Repose { root: F32, tip: F32, swerve: F32 = 0, length: F32 = 1, nod: F32 = -0.1 }

// A short neck arches down to the snow. The long neck on the left lays its head out on the hill,
// and the other nods off like a swan, so that the two don't mirror each other like a pair of hands.
fn repose_of(dinosaur: Dinosaur, build: Build) -> Repose {
  if dinosaur.species != :long_neck {
    arch = build.neck * build.neck
    return Repose { root: 1.9 * arch - 0.2, tip: -1.5 * arch - 0.1 }
  }

  if dinosaur.home < 0 {
    Repose { root: 0.1, tip: 0.05, swerve: -0.85, length: 0.75, nod: -0.25 }
  } else {
    Repose { root: 0, tip: -0.6, swerve: 1.85, length: 0.85, nod: -1.1 }
  }
}

fn Skeleton.add_neck(edit self, shoulders: Vec2, build: Build, dinosaur: Dinosaur, clock: F32) {
  (repose, standing) = (repose_of(dinosaur, build), dinosaur.standing)
  lift = build.neck_lift + 0.3 * dinosaur.gazing + 0.06 * sin(clock * 0.8)

  // With only four bones, a long neck's joints would show like knuckles.
  head = @add_curve(
    shoulders,
    build.neck * mix(repose.length, 1, standing),
    (mix(repose.root, lift - 0.5, standing), mix(repose.tip, lift + 0.3, standing)),
    (build.girth * (0.72 - 0.15 * settled(dinosaur)), build.skull * 0.72),
    count: if dinosaur.species == :long_neck { 8 } else { 4 },
    swerve: repose.swerve * (1 - standing),
  )
  nod = mix(repose.nod, 0.85 * dinosaur.gazing - 0.15 + 0.08 * sin(clock * 1.1), standing)
  skull = build.skull * (1 + 0.4 * settled(dinosaur))
  forward = direction(nod)
  @eye = head + (vec2(0.4, 0.25) * skull).rotate(forward)
  @bones.push(
    Bone(head, head + forward * build.snout, skull, skull * (0.55 + 0.15 * settled(dinosaur)))
  )
  for bone in headgear(dinosaur) {
    @bones.push(Bone {
      ..bone,
      from: head + bone.from.rotate(forward),
      to: head + bone.to.rotate(forward),
    })
  }
}

// A crest, a frill and horns, or a jaw that drops at the sight. They're measured from the skull.
fn headgear(dinosaur: Dinosaur) -> List<Bone> {
  match dinosaur.species {
    :crested => [
      Bone(vec2(0.06, 0.04), vec2(-0.13, 0.17), 0.04, 0.032),
      Bone(vec2(-0.13, 0.17), vec2(-0.32, 0.2), 0.032, 0.028),
    ]
    :horned => [
      Bone(vec2(-0.02, 0.05), vec2(-0.1, 0.27), 0.09, 0.075),
      Bone(vec2(0.07, 0.1), vec2(0.33, 0.29), 0.03, 0.004),
      Bone(vec2(0.23, 0.05), vec2(0.3, 0.16), 0.028, 0.004),
    ]
    :hunter => [Bone(vec2(0, -0.07), vec2(0.27, -0.09 - 0.15 * dinosaur.gazing), 0.06, 0.028)]
    :long_neck | :runner => []
  }
}

// The knee folds forward as the body sinks toward the foot. A long neck lays its shins on the snow.
fn Skeleton.add_leg(edit self, top: Vec2, hop: F32, phase: F32, build: Build, dinosaur: Dinosaur) {
  swing = vec2(0.14 * sin(phase), 0.06 * max(cos(phase), 0)) * dinosaur.walking
  foot = vec2(top.x * 1.15, 0.04 + hop) + swing + vec2(0.2, -0.08) * settled(dinosaur)
  bend = (if build.is_biped { 0.11 } else { 0.025 }) + 0.12 * (1 - dinosaur.standing)
  knee = top.mix(foot, 0.5) + vec2(bend, 0) - vec2(0.2, 0.07) * settled(dinosaur)
  shin = build.girth * (if build.is_biped { 0.2 } else { 0.23 })
  @bones.push(Bone(top, knee, build.girth * 0.55, shin * 1.25))
  @bones.push(Bone(knee, foot, shin * 1.25, shin))
  if build.is_biped {
    @bones.push(Bone(foot, foot + vec2(0.12, -0.015), shin, 0.018))
  }
}

fn Skeleton.add_arm(edit self, shoulder: Vec2) {
  elbow = shoulder + vec2(0.09, -0.21)
  @bones.push(Bone(shoulder, elbow, 0.05, 0.024))
  @bones.push(Bone(elbow, elbow + vec2(0.1, 0.01), 0.024, 0.012))
}
