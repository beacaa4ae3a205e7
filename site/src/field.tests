import shading { vec2 }
import ./lines
import ./speck { Line }

fn settle(edit field: Field, drag: Drag?, pressure: F32 = 0, steps: Int = 240) {
  for _ in 0..steps { field.step(drag, pressure, 1.0 / 60) }
}

test "a line follows the hand, leaves the far side alone, and springs back" {
  var field = Field()
  (from, far) = (vec2(3, -1), vec2(-3, -1))
  to = from + each(vec2(0.5, 0), vec2(-0.5, 0), vec2(0, -0.5))
  settle(edit field, Drag { from, to })
  expect (field.bend(Polar.of(from)) - to).length() < 0.15
  expect (field.bend(Polar.of(far)) - far).length() < 0.001

  settle(edit field, none)
  expect (field.bend(Polar.of(from)) - from).length() < 0.001
}

test "nothing moves a line into the air or out of it" (line: Line, along: u8, hand: [i8; 4]) {
  from = vec2(F32(hand[0]), F32(hand[1])) / 30
  to = vec2(F32(hand[2]), F32(hand[3])) / 10
  var field = Field()
  field.send_wave(from)
  settle(edit field, Drag { from, to }, pressure: 1, steps: 25)

  rest = lines.place(line, F32(along) / 255)
  if rest.clearance() <= 0 {
    expect field.bend(rest) == rest.point()
  } else {
    expect Polar.of(field.bend(rest)).clearance() > -0.0001
  }
}

test "a wave spreads as a ring, and dies away" {
  var field = Field()
  field.send_wave(vec2(2, 0))
  settle(edit field, none, steps: 60)
  expect field.shaking(vec2(3.5, 0)) > 0.5 and field.shaking(vec2(2, 0)) < 0.001

  settle(edit field, none)
  expect field.shaking(vec2(6.5, 0)) == 0
}
