import ./finger { hatches_in_30_seconds, wish_for }
import ./keys { Key }
import ./player { run_for }
import ./sky { Sky }
import ./world { World }

fn wishes() -> List<Sky> {
  skies = Look.all.flat_map(left => Look.all.map(right => Sky { left, right }))
  skies.filter(sky => sky != Sky { left: :dark, right: :dark })
}

// The sky is still lit, and the field short of specks, as they are when an egg has just hatched.
fn after_holding(keys: [Key]) -> World {
  var world = World(2)
  for key in keys { world.hold_key(key) }
  run_for(edit world, 16)
  for key in keys { world.lift_key(key) }
  world
}

const earlier_keys: List<List<Key>> = [[], [:s], [:w], [:arrow(:left), :w]]

// Where the finger really drags and taps, if its aim is off by this much.
table as_made(gesture: Gesture, miss: Vec2) -> (Drag?, Vec2?) {
  :drag(drag)               | _ => (missed(drag, miss), none)
  :hold(ring)               | _ => (none, ring + miss)
  :drag_and_tap(drag, ring) | _ => (missed(drag, miss), ring + miss)
}

fn missed(drag: Drag, miss: Vec2) -> Drag {
  Drag { from: drag.from + miss, to: drag.to - miss * vec2(-1, 1) }
}

test "every gesture hatches its egg in 30 seconds, after any sky, with a poor aim, fast or slow" {
  set_time_limit(20m)
  wish = wishes()[each(0..8)]
  for keys in earlier_keys {
    var world = after_holding(keys)
    wish_for(edit world, wish)

    // On a phone this is four to seven pixels each way. One drag is too long, and one too short.
    for (miss, pause) in [(vec2(0.05, 0.025), 10), (vec2(-0.05, -0.025), 35)] {
      for gesture in gestures_for(wish.left, wish.right) {
        (drag, ring) = as_made(gesture, miss)
        expect hatches_in_30_seconds(world, drag, ring, pause: pause)
      }
    }
  }
}
