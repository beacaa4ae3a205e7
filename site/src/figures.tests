import ./herd { sleeping_herd }
import ./stage { holds_disk, starlit }

// The radius of the largest disk that its picture holds, in hundredths of its size.
fn bulk(dinosaur: Dinosaur) -> Int {
  var all_bones = List<Bone>(), radius = 0
  figure = Figure.of(dinosaur, 0, edit all_bones)
  bones = gpu.Buffer.of(all_bones)
  unit = figure.up * (figure.size / 100)
  for x in -30..30 by 2 {
    for y in 10..100 by 2 {
      center = figure.foot + unit.perpendicular() * F32(x) + unit * F32(y)
      while holds_disk(
        center,
        F32(radius + 1) * unit.length(),
        at => figure.color_at(at, bones, starlit).a == 1,
      ) {
        radius += 1
      }
    }
  }

  radius
}

test "a long neck keeps its bulk halfway through a turn" {
  standing = Dinosaur { ..sleeping_herd()[0], standing: 1 }
  expect bulk(Dinosaur { ..standing, facing: 0 }) >= bulk(standing) * 9 / 10
}

test "every kind of dinosaur keeps its bulk all through a turn, however far it has got up" {
  set_time_limit(5m)
  species = Species.all[each(0..Species.all.size)]
  side_on = Dinosaur { ..Dinosaur(species, :meadow, 0.3, 0.3, 1), standing: F32(each(0, 1)) }
  full = bulk(side_on)
  for thirds in -2..=3 {
    expect bulk(Dinosaur { ..side_on, facing: F32(thirds) / 3 }) >= full * 9 / 10 >= 14
  }
}

test "a sleeping long neck has a round back, a neck with no knuckles, and a pose of its own" {
  sleepers = sleeping_herd().filter(dinosaur => dinosaur.species == :long_neck)
  skeletons = sleepers.map(sleeper => Skeleton.of(sleeper, 0))
  for k, skeleton in skeletons {
    expect bulk(sleepers[k]) >= 22

    // Its neck comes after its body, its back and the four bones of its tail.
    neck = skeleton.bones[6..14].map(bone => (bone.to - bone.from).normalize_or_zero())
    for joint in 1..neck.size { expect neck[joint].dot(neck[joint - 1]) > 0.7 }
  }

  expect skeletons[0].eye.y < 0.1 and skeletons[1].eye.y > 0.5
}
