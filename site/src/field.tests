import shading { vec2 }
import ./lines
import ./speck { Line }

fn settle(
  edit field: Field,
  drag: Drag?,
  pushed: [Side] = [],
  pressure: F32 = 0,
  steps: Int = 240,
) {
  for _ in 0..steps { field.step(drag, pushed, pressure, 1.0 / 60) }
}

test "a line follows the hand, leaves the far side alone, and springs back" {
  var field = Field()
  (from, far) = (vec2(3, -1), vec2(-3, -1))
  to = from + each(vec2(0.5, 0), vec2(-0.5, 0), vec2(0, -0.5))
  settle(edit field, Drag { from, to })
  expect (field.bend(Polar.of(from)) - to).length() < 0.15
  expect (field.bend(Polar.of(far)) - far).length() < 0.001

  settle(edit field, none)
  expect (field.bend(Polar.of(from)) - from).length() < 0.001
}

test "nothing moves a line into the air or out of it" (line: Line, along: u8, hand: [i8; 4]) {
  from = vec2(F32(hand[0]), F32(hand[1])) / 30
  to = vec2(F32(hand[2]), F32(hand[3])) / 10
  var field = Field()
  field.send_wave(from)
  settle(edit field, Drag { from, to }, pushed: Side.all[..each(0, 2)], pressure: 1, steps: 25)

  rest = lines.place(line, F32(along) / 255)
  if rest.clearance() <= 0 {
    expect field.bend(rest) == rest.point()
  } else {
    expect Polar.of(field.bend(rest)).clearance() > -0.0001
  }
}

// A press that lasts for some steps, and the pause after it. Places are in thirtieths of a radius.
data Tug { from: (i8, i8), reach: (i8, i8), steps: u8, pause: u8 }
type Tugs = List<Tug> where it.size <= 4

fn place_of(place: (i8, i8)) -> Vec2 { vec2(F32(place.0), F32(place.1)) / 30 }

test "each of several drags pulls and springs back as if it were the only one" (tugs: Tugs) {
  var together = Field(), apart = Map<(i8, i8), Field>()
  for tug in tugs {
    drag = Drag { from: place_of(tug.from), to: place_of(tug.from) + place_of(tug.reach) }
    _ = apart.get_or_insert(tug.from, Field())
    for step in 0..tug.steps / 4 + tug.pause / 8 {
      held: Drag? = if step < tug.steps / 4 { drag } else { none }
      settle(edit together, held, steps: 1)
      for from, edit alone in apart {
        settle(edit alone, if from == tug.from { held } else { none }, steps: 1)
      }

      for at in tugs.map(other => place_of(other.from)) {
        var sum = Vec2.zero()
        for _, alone in apart { sum += alone.pull_at(at) }
        expect (together.pull_at(at) - sum).length() < 0.001
      }
    }
  }
}

test "a wave spreads as a ring, and dies away" {
  var field = Field()
  field.send_wave(vec2(2, 0))
  settle(edit field, none, steps: 60)
  expect field.shaking(vec2(3.5, 0)) > 0.5 and field.shaking(vec2(2, 0)) < 0.001

  settle(edit field, none)
  expect field.shaking(vec2(6.5, 0)) == 0
}

test "at seven taps a second, each one's ring is still there two seconds later" {
  var field = Field()
  for k in 0..60 {
    field.send_wave(vec2(F32(k) * 20, 0))
    settle(edit field, none, steps: 8)
    if k >= 14 { expect field.shaking(vec2(F32(k - 14) * 20, 3)) > 0.25 }
  }
}
