import ./herd { sleeping_herd }
import ./stage { holds_disk, starlit }

// The radius of the largest disk that its picture holds, in hundredths of its size.
fn bulk(dinosaur: Dinosaur) -> Int {
  var all_bones = List<Bone>(), radius = 0
  figure = Figure.of(dinosaur, 0, edit all_bones)
  bones = gpu.Buffer.of(all_bones)
  unit = figure.up * (figure.size / 100)
  for x in -30..30 by 2 {
    for y in 10..100 by 2 {
      center = figure.foot + unit.perpendicular() * F32(x) + unit * F32(y)
      while holds_disk(
        center,
        F32(radius + 1) * unit.length(),
        at => figure.color_at(at, bones, starlit).a == 1,
      ) {
        radius += 1
      }
    }
  }

  radius
}

test "a long neck keeps its bulk halfway through a turn" {
  standing = Dinosaur { ..sleeping_herd()[0], standing: 1 }
  expect bulk(Dinosaur { ..standing, facing: 0 }) >= bulk(standing) * 9 / 10
}
