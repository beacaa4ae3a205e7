import shading { vec2 }
import ./sky { Look }

// An area's corner and size, in 255ths of the window.
type Clutter = List<[u8; 4]> where it.size <= 4

test "in any window, at any zoom, a finger is only sent where it can be seen and touch the field" (
  size: (u8, u8),
  closeness: u8,
  clutter: Clutter,
  left: Look,
  right: Look,
) {
  window = vec2(F32(size.0), F32(size.1)) * 8 + 240
  taken = clutter.map(box => {
    low = vec2(F32(box[0]), F32(box[1])) / 255 * window
    Area { low, high: low + vec2(F32(box[2]), F32(box[3])) / 255 * window }
  })

  (lens, wish) = (Lens(zoom: 1 + F32(closeness) / 170), Sky { left, right })
  match advice_for(wish, false, lens, Room { window, taken }) {
    :make(gesture) => {
      for at in places_touched(gesture) {
        expect is_between(at, Vec2.zero(), window, lens, window)
        expect not taken.any(area => is_between(at, area.low, area.high, lens, window))
      }
    }
    :leave_forest | :zoom_out => {
      expect advice_for(wish, false, Lens(), Room { window, taken }) is :make(_)
    }
    :stop_gusts => panic("the gusts are off")
    :turn_screen => expect window.y > window.x
    :widen_window => expect window.y < 1.5 * window.x
  }
}

table places_touched(gesture: Gesture) -> List<Vec2> {
  :drag(drag)               => [drag.from, drag.to]
  :hold(ring)               => [ring]
  :drag_and_tap(drag, ring) => [drag.from, drag.to, ring]
}

// Whether a place in the world shows between two corners, which are in pixels.
fn is_between(at: Vec2, low: Vec2, high: Vec2, lens: Lens, window: Vec2) -> Bool {
  (first, last) = (lens.point_under(low, window), lens.point_under(high, window))
  first.x <= at.x <= last.x and first.y <= at.y <= last.y
}
