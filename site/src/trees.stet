// The forest: firs with snow on their boughs, and tall monkey puzzles.
import shading { Quad, Rgba, Vec2, abs, fract, noise, random, rgb, sin, smoothstep, vec2 }
import ./hills { Row }
import ./stage { Stage }

pub type Kind = fir | monkey_puzzle

// `mist` is how much the air in front of it pales it.
pub data Tree { kind: Kind, foot: Vec2, up: Vec2, height: F32, mist: F32 }

// Each row has a clearing in the middle, where the dinosaurs can be seen.
table clearing(row: Row) -> F32 {
  :skyline => 0.5
  :ridge   => 0.52
  :shore   => 0.6
  :meadow  => 0.62
  :coast   => 0.56
}

// A thicket of small, far trees runs behind the clearing, and tall ones stand on each side of it.
pub fn planted_on(row: Row) -> List<Tree> { thicket(row) + groves(row) }

fn thicket(row: Row) -> List<Tree> {
  count = if row is :skyline | :ridge | :shore { 60 } else { 0 }
  List.filled_by(count, k => {
    seed = 7000 * Int(row) + 2 * k + 500
    along = row.reach * (2 * random(seed) - 1)
    (up, height) = (row.up(along), 0.05 + 0.04 * random(seed + 1) + 0.08 * abs(along))
    Tree { kind: :fir, foot: row.point(along) - up * 0.012, up, height, mist: 0.08 }
  })
}

fn groves(row: Row) -> List<Tree> {
  room = row.reach - clearing(row)
  count = (room * 36).to_int_clamped(1, 100)
  List.filled_by(count, k => {
    seed = 1000 * Int(row) + 4 * k
    outward = (F32(k) + 1.6 * random(seed)) / F32(count + 1)
    along = (clearing(row) + room * outward) * (if k % 2 == 0 { 1 } else { -1 })
    kind: Kind = if random(seed + 1) < 0.16 { :monkey_puzzle } else { :fir }
    full_height = (if kind == :fir { 0.16 } else { 0.25 }) + 0.13 * random(seed + 2)
    up = row.up(along)
    foot = row.point(along) - up * (0.01 + 0.09 * random(seed + 3))
    Tree { kind, foot, up, height: full_height * (0.7 + 1.7 * outward * (1 - outward)), mist: 0 }
  })
}

pub fn Tree.quad(self) -> Quad {
  half = @up * (@height * 0.52)
  Quad { center: @foot + half, across: half.perpendicular() * 0.7, down: half * -1 }
}

pub fn Tree.color_at(self, at: Vec2, stage: Stage) -> Rgba {
  // x and y are in the tree's own heights, from its foot.
  y = (at - @foot).dot(@up) / @height
  x = @up.cross(at - @foot) / @height + 0.02 * y * y * sin(stage.time * 0.9 + @foot.x * 9)
  seed = @height * 99
  boughs = if @kind == :fir { fir(x, y, seed) } else { monkey_puzzle(x, y, seed) }
  trunk = max(abs(x) - 0.022 + 0.014 * y, y - 0.9)

  snow = boughs.snow * stage.coverage(boughs.distance * @height)
  needles = rgb(0.015, 0.04, 0.03).mix(rgb(0.008, 0.065, 0.045), stage.sunrise)
  surface = needles.mix(rgb(0.75, 0.8, 0.85), snow) + @mist
  (surface * stage.light_on(at)).with_alpha(stage.coverage(min(boughs.distance, trunk) * @height))
}

// How far a point is outside the boughs, and how much snow lies there.
data Boughs { distance: F32, snow: F32 }

fn fir(x: F32, y: F32, seed: F32) -> Boughs {
  ragged = noise(vec2(x * 26 + seed, y * 9))
  tier = fract((y + abs(x) * 0.35) * 6 + ragged * 0.25 + seed)
  half_width = (1 - y) * (0.3 - 0.13 * tier)
  Boughs {
    distance: max(abs(x) - half_width, 0.08 + 0.04 * ragged - y),
    snow: smoothstep(0.6, 0.9, tier) * (0.1 + 0.7 * y) * ragged * 1.4,
  }
}

// The middles of a crown's clumps of foliage, from the farthest to the nearest.
const clumps = [
  vec2(0, 0.9), vec2(-0.12, 0.82), vec2(0.12, 0.81), vec2(-0.18, 0.68), vec2(0.18, 0.66),
  vec2(0, 0.74),
]

// Its limbs fork from a bare trunk, and hold up a dome of clumps that each have a cap of snow.
fn monkey_puzzle(x: F32, y: F32, seed: F32) -> Boughs {
  ragged = noise(vec2(x * 30 + seed, y * 30))
  fork: F32 = if x < 0 { 0.45 } else { 0.39 }
  limbs = max(abs(y - fork - 1.3 * abs(x)) * 0.6 - 0.011, abs(x) - 0.18)

  var boughs = Boughs { distance: limbs, snow: 0 }
  for clump in clumps {
    own = (vec2(x, y + 0.012 * sin(seed + clump.x * 40)) - clump) / vec2(0.14, 0.105)
    distance = (own.length() - 0.85 - 0.3 * ragged) * 0.105
    if distance < max(boughs.distance, 0) {
      boughs.snow = 0.5 * smoothstep(0.25, 0.75, own.y + 0.6 * ragged - 0.3)
    }

    boughs.distance = min(boughs.distance, distance)
  }

  boughs
}
