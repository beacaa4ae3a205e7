import ./stage { starlit }

fn picture_of(ripeness: F32, time: F32) -> List<Rgba> {
  shell = Shell { center: Vec2.zero(), ripeness }
  List.filled_by(400, k => {
    at = (vec2(F32(k % 20), F32(k / 20)) - 10) * 0.008
    shell.color_at(at, Stage { ..starlit, time })
  })
}

test "a cold egg keeps still, and one that has begun to warm rocks" {
  expect picture_of(0, 0.2) == picture_of(0, 0.6)

  (before, after) = (picture_of(0.1, 0.2), picture_of(0.1, 0.6))
  expect List.filled_by(400, k => (before[k].a == 1) != (after[k].a == 1)).count(moved => moved) > 5
}

test "only the egg whose turn it is glows, and more as it warms" {
  var nest = Nest(1), glow: F32 = 0
  for _ in 0..11 {
    for _ in 0..60 { _ = nest.bask(nest.eggs[0].wish) }
    glows = shells_in(nest).map(shell => shell.halo_at(shell.center + vec2(0.06, 0), starlit).r)
    expect glows[0] > glow and glows[1..] == [0, 0]
    glow = glows[0]
  }
}
