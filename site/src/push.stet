// A key's squeeze of one side of the field. It lasts two seconds, or until the key is lifted if
// that's later.

const least_seconds = 2.0

pub type Push { pub readonly is_held: Bool = false, seconds_left: F32 = 0 }

pub fn Push.new() -> Push { Push {} }

pub fn Push.is_on(self) -> Bool { @is_held or @seconds_left > 0 }

// Holding one that's already held doesn't start the two seconds again.
pub fn Push.hold(edit self) {
  if not @is_held { self = Push { is_held: true, seconds_left: least_seconds } }
}

pub fn Push.lift(edit self) { @is_held = false }

pub fn Push.step(edit self, seconds: F32) { @seconds_left = max(@seconds_left - seconds, 0) }
