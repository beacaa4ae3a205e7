// Turns the viewer's press into something done to the field. A press that stays put sends out
// waves, and one that moves drags the lines.
import shading { Vec2 }
import ./field { Drag, Field }

const seconds_between_waves = 0.6

// A finger that moves no farther than this is only trembling, and doesn't pull.
const slack = 0.08

pub type Hand { pub readonly drag: Drag? = none, since_wave: F32 = 0 }

pub fn Hand.new() -> Hand { Hand {} }

pub fn Hand.press(edit self, at: Vec2, edit field: Field) {
  self = Hand { drag: Drag { from: at, to: at } }
  field.send_wave(at)
}

pub fn Hand.move_to(edit self, at: Vec2) {
  if edit @drag is some(drag) {
    drag.to = if (at - drag.from).length() <= slack { drag.from } else { at }
  }
}

pub fn Hand.step(edit self, edit field: Field, seconds: F32) {
  drag = @drag else return
  @since_wave += seconds
  if @since_wave >= seconds_between_waves and drag.to == drag.from {
    field.send_wave(drag.to)
    @since_wave = 0
  }
}
