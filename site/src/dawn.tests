import ./hills { Row }

test "there's no daylight anywhere by night" (x: i8, y: i8) {
  at = vec2(F32(x), F32(y)) / 100
  expect light_on(at, 0) == black and sky_at(at * 2, 0, 0) == black
}

test "the day reaches the far hills first, never draws back, and ends by filling the forest" {
  along = F32(each(-0.5, 0.0, 0.5))
  var before = Row.all.map(_ => F32(0))
  for tenths in 1..=10 {
    now = Row.all.map(row => reach(row.point(along), F32(tenths) / 10))
    for k in 0..now.size { expect now[k] >= before[k] and now[k] <= now[max(k - 1, 0)] }
    if tenths == 5 { expect now[0] > 0.5 and now[4] == 0 }
    before = now
  }

  expect before.all(day => day > 0.99)
}
