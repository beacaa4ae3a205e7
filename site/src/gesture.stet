// What one finger can do to make each sky. The numbers were found by playing, and the tests play
// them all again, with a poor aim.
import shading { Vec2, vec2 }
import ./field { Drag }
import ./sky { Look, Sky }

// A drag that's held makes green, and a finger that's held still on the ring makes red. With both,
// the viewer holds the drag for two seconds, taps the ring twice, and repeats.
pub data Gesture { drag: Drag? = none, ring: Vec2? = none }

// The first are the most forgiving, and the later ones fit where there's less room.
pub fn gestures_for(wish: Sky) -> List<Gesture> {
  if wish.left == :dark or (wish.left == :red and wish.right == :green) {
    return gestures_on_the_left(wish.right, wish.left).map(mirrored)
  }

  gestures_on_the_left(wish.left, wish.right)
}

fn gestures_on_the_left(left: Look, right: Look) -> List<Gesture> {
  match (left, right) {
    (:green, :green) => across_the_pole
    (:green, :dark) => short_drags
    (:green, :red) => drags_and_taps
    (_, :dark) => far_holds
    else => middle_holds
  }
}

fn drag_of(from: Vec2, reach: Vec2) -> Drag { Drag { from, to: from + reach } }

// These two lie in the sky, or else on the lake, which every window shows.
const across_the_pole: List<Gesture> = [
  Gesture { drag: drag_of(vec2(-0.8, -1.8), vec2(1.6, 0)) },
  Gesture { drag: drag_of(vec2(-0.7, -0.35), vec2(1.4, 0)) },
]

const middle_holds: List<Gesture> = [
  Gesture { ring: vec2(0, -1.8) },
  Gesture { ring: vec2(0, -0.35) },
]

// The nearer a drag is to the pole, the shorter it must be to leave the other side dark.
const short_drags: List<Gesture> = [
  Gesture { drag: drag_of(vec2(-2, -1.1), vec2(0, 0.8)) },
  Gesture { drag: drag_of(vec2(-1.5, -1.1), vec2(0, 0.6)) },
  Gesture { drag: drag_of(vec2(-1.15, -1.15), vec2(0, 0.48)) },
  Gesture { drag: drag_of(vec2(-0.84, -1.15), vec2(0, 0.43)) },
]

// Either the drag or the taps may be close to the pole, but not both.
const drags_and_taps: List<Gesture> = [
  Gesture { drag: drag_of(vec2(-2, -1.1), vec2(0, 1.15)), ring: vec2(2, -1.1) },
  Gesture { drag: drag_of(vec2(-1.5, -1.1), vec2(0, 1)), ring: vec2(1.5, -1.1) },
  Gesture { drag: drag_of(vec2(-1.15, -1.15), vec2(0, 0.95)), ring: vec2(1.15, -1.15) },
  Gesture { drag: drag_of(vec2(-1.4, -1.1), vec2(-0.93, 0)), ring: vec2(0.84, -1.2) },
  Gesture { drag: drag_of(vec2(-0.84, -1.2), vec2(0, 0.83)), ring: vec2(1.5, -1.1) },
]

// From any nearer, the waves would light the other side too.
const far_holds: List<Gesture> = [
  Gesture { ring: vec2(-3.4, -1) },
  Gesture { ring: vec2(-3.4, -0.1) },
  Gesture { ring: vec2(-3.2, -1.7) },
  Gesture { ring: vec2(-2.8, -1.3) },
  Gesture { ring: vec2(-4, 1.1) },
]

fn mirrored(gesture: Gesture) -> Gesture {
  flip = vec2(-1, 1)
  Gesture {
    drag: gesture.drag.map(drag => Drag { from: drag.from * flip, to: drag.to * flip }),
    ring: gesture.ring.map(ring => ring * flip),
  }
}
