// Turns the viewer's press into something done to the field. A press that stays put sends out
// waves, and one that moves drags the lines.
import shading { Vec2 }
import ./field { Drag, Field }

// Until it has stayed put this long, a press may be the start of a drag or a pinch.
const seconds_to_hold = 0.3
const seconds_between_waves = 0.6

// A finger that moves no farther than this is only trembling, and doesn't pull.
const slack = 0.15

// A press `is_tap` until it has pulled or sent a wave.
pub type Hand {
  pub readonly drag: Drag? = none,
  until_wave: F32 = seconds_to_hold,
  is_tap: Bool = false,
}

pub fn Hand.new() -> Hand { Hand {} }

pub fn Hand.press(edit self, at: Vec2) {
  self = Hand { drag: Drag { from: at, to: at }, is_tap: true }
}

pub fn Hand.move_to(edit self, at: Vec2) {
  from = @drag?.from else return
  if (at - from).length() <= slack {
    @drag = Drag { from, to: from }
  } else {
    self = Hand { drag: Drag { from, to: at } }
  }
}

pub fn Hand.lift(edit self, edit field: Field) {
  if @is_tap and @drag is some(drag) { field.send_wave(drag.from) }
  self = Hand()
}

pub fn Hand.step(edit self, edit field: Field, seconds: F32) {
  drag = @drag else return
  if drag.to != drag.from { return }
  @until_wave -= seconds
  if @until_wave <= 0 {
    field.send_wave(drag.from)
    @until_wave = seconds_between_waves
    @is_tap = false
  }
}
