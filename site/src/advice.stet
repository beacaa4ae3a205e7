// Chooses what to tell a viewer who has one finger, in this window and at this zoom.
import shading { Vec2 }
import ./gesture { Gesture, gestures_for }
import ./lens { Lens }
import ./sky { Sky }

// No part of a mark is farther than this many pixels from its gesture.
pub const mark_radius = 13.0

// A rectangle of the window, in pixels.
pub data Area { low: Vec2, high: Vec2 }

fn Area.overlaps(self, other: Area) -> Bool {
  @low.x < other.high.x
    and other.low.x < @high.x
    and @low.y < other.high.y
    and other.low.y < @high.y
}

// The window's size, and the parts of it that words and buttons have taken.
pub data Room { window: Vec2, taken: List<Area> }

fn Room.has_space(self, from: Vec2, to: Vec2, lens: Lens) -> Bool {
  (start, end) = (lens.pixel_of(from, @window), lens.pixel_of(to, @window))
  mark = Area { low: start.min(end) - mark_radius, high: start.max(end) + mark_radius }
  is_inside =
    min(mark.low.x, mark.low.y) >= 0 and mark.high.x <= @window.x and mark.high.y <= @window.y
  is_inside and not @taken.any(area => area.overlaps(mark))
}

fn Room.fits(self, gesture: Gesture, lens: Lens) -> Bool {
  match gesture {
    :drag(drag) => @has_space(drag.from, drag.to, lens)
    :hold(ring) => @has_space(ring, ring, lens)
    :drag_and_tap(drag, ring) => {
      @has_space(drag.from, drag.to, lens) and @has_space(ring, ring, lens)
    }
  }
}

pub type Advice = make(Gesture) | stop_gusts | leave_forest | zoom_out | turn_screen | widen_window

pub fn advice_for(wish: Sky, has_gusts: Bool, lens: Lens, room: Room) -> Advice {
  // Gusts make both halves green, so they spoil every other sky.
  if has_gusts and wish != Sky { left: :green, right: :green } { return :stop_gusts }

  gestures = gestures_for(wish.left, wish.right)
  if gestures.first_where(gesture => room.fits(gesture, lens)) is some(gesture) {
    return :make(gesture)
  }

  if gestures.any(gesture => room.fits(gesture, Lens())) {
    return if lens.is_close() { :leave_forest } else { :zoom_out }
  }

  // A window that's any squarer would still be too narrow on its side.
  if room.window.y >= 1.3 * room.window.x { :turn_screen } else { :widen_window }
}
