import random as chance
import ./speck { Line }
import ./sun

fn points_of(speck: Speck, knots: Grid<Knot>) -> List<Vec2> {
  List.filled_by(trail_joints, k => Trail.of(speck).point(F32(k) / (trail_joints - 1), knots, 0))
}

test "a trail winds round its line seven times, in loops that double back" {
  (line, knots) = (each(10, 21, 30), trace_lines(Field()))
  var rng = chance.new(1)
  speck = sun.new_speck(line, each(true, false), edit rng)
  path = List.filled_by(2000, k => knot_at(knots, F32(k) / 2000, Trail.of(speck).row))

  var sides = List<F32>(), headway = List<F32>()
  points = points_of(speck, knots)
  for k in 1..points.size {
    nearest = path.min_by(knot => ((knot.at - points[k]).length() * 1e6).to_int_clamped())
      else panic("the line is empty")
    sides.push(nearest.heading.cross(points[k] - nearest.at))
    headway.push(nearest.heading.dot(points[k] - points[k - 1]))
  }

  expect sides.all(side => abs(side) < 0.045)
  expect reversals(sides) >= 13 and reversals(headway) >= 13
}

fn reversals(numbers: [F32]) -> Int {
  List.filled_by(numbers.size - 1, k => numbers[k] * numbers[k + 1]).count(product => product < 0)
}

test "a trapped speck's trail keeps out of the air, even just after it has turned back" {
  set_time_limit(2m)
  (line, knots) = (each(0, 15, 30), trace_lines(Field()))
  var rng = chance.new(each(0..8))
  var speck = sun.new_speck(line, true, edit rng)
  for _ in 0..10 * pace.steps_per_second {
    _ = speck.fly(pace.stride(speck))
    expect points_of(speck, knots).all(point => Polar.of(point).clearance() > -coil_radius)
  }
}
