// What one finger can do to make each sky. The numbers were found by playing, and the tests play
// them all again, with a poor aim.
import shading { Vec2, vec2 }
import ./field { Drag }
import ./sky { Look }

// A drag that's held makes green, and a finger that's held still on the ring makes red. To make
// both, the viewer holds the drag for two seconds, taps the ring twice, and repeats.
pub type Gesture = drag(Drag) | hold(ring: Vec2) | drag_and_tap(drag: Drag, ring: Vec2)

// A list such as `green_beside_dark` has its first look on the left, and is mirrored for the
// opposite wish. Its first gestures are the most forgiving, and the later ones fit where there's
// less room.
pub table gestures_for(left: Look, right: Look) -> List<Gesture> {
  :green | :green => green_on_both_sides
  :red   | :red   => red_on_both_sides
  :green | :dark  => green_beside_dark
  :dark  | :green => green_beside_dark.map(mirrored)
  :green | :red   => green_beside_red
  :red   | :green => green_beside_red.map(mirrored)
  :red   | :dark  => red_beside_dark
  :dark  | :red   => red_beside_dark.map(mirrored)
  // No egg wishes for this.
  :dark  | :dark  => []
}

fn drag_of(from: Vec2, reach: Vec2) -> Drag { Drag { from, to: from + reach } }

// These two lie in the sky, or else on the lake, which every window shows.
const green_on_both_sides: List<Gesture> = [
  :drag(drag_of(vec2(-0.8, -1.8), vec2(1.6, 0))),
  :drag(drag_of(vec2(-0.7, -0.35), vec2(1.4, 0))),
]

const red_on_both_sides: List<Gesture> = [
  :hold(vec2(0, -1.8)),
  :hold(vec2(0, -0.35)),
]

// The nearer a drag is to the pole, the shorter it must be to leave the other side dark.
const green_beside_dark: List<Gesture> = [
  :drag(drag_of(vec2(-2, -1.1), vec2(0, 0.8))),
  :drag(drag_of(vec2(-1.5, -1.1), vec2(0, 0.6))),
  :drag(drag_of(vec2(-1.15, -1.15), vec2(0, 0.48))),
  :drag(drag_of(vec2(-0.84, -1.15), vec2(0, 0.43))),
]

// Either the drag or the taps may be close to the pole, but not both.
const green_beside_red: List<Gesture> = [
  :drag_and_tap(drag_of(vec2(-2, -1.1), vec2(0, 1.15)), vec2(2, -1.1)),
  :drag_and_tap(drag_of(vec2(-1.5, -1.1), vec2(0, 1)), vec2(1.5, -1.1)),
  :drag_and_tap(drag_of(vec2(-1.15, -1.15), vec2(0, 0.95)), vec2(1.15, -1.15)),
  :drag_and_tap(drag_of(vec2(-1.4, -1.1), vec2(-0.93, 0)), vec2(0.84, -1.2)),
  :drag_and_tap(drag_of(vec2(-0.84, -1.2), vec2(0, 0.83)), vec2(1.5, -1.1)),
]

// From any nearer, the waves would light the other side too.
const red_beside_dark: List<Gesture> = [
  :hold(vec2(-3.4, -1)),
  :hold(vec2(-3.4, -0.1)),
  :hold(vec2(-3.2, -1.7)),
  :hold(vec2(-2.8, -1.3)),
  :hold(vec2(-4, 1.1)),
]

fn mirrored(gesture: Gesture) -> Gesture {
  match gesture {
    :drag(drag) => :drag(flipped_drag(drag))
    :hold(ring) => :hold(flipped(ring))
    :drag_and_tap(drag, ring) => :drag_and_tap(flipped_drag(drag), flipped(ring))
  }
}

fn flipped(at: Vec2) -> Vec2 { vec2(-at.x, at.y) }

fn flipped_drag(drag: Drag) -> Drag { Drag { from: flipped(drag.from), to: flipped(drag.to) } }
