// The keys that act on the field for as long as they're down: S, W and the two arrows.
import ./side { Side }

pub type Key = s | w | arrow(Side)

// How many steps a single press lasts. S squeezes for at least 2.2 seconds, and an arrow for two
// seconds and a step. W shakes the field once, and goes on only if it's held for half a second.
table steps_of_press(key: Key) -> Int {
  :s        => 132
  :w        => 30
  :arrow(_) => 121
}

// `steps_left` are those of the key's latest press, which runs on after it's lifted.
data KeyState { is_down: Bool = false, steps_left: Int = 0 }

pub type Keys { states: [KeyState; 4] = [KeyState {}; 4] }

pub fn Keys.new() -> Keys { Keys {} }

table index_of(key: Key) -> Int {
  :s             => 0
  :w             => 1
  :arrow(:left)  => 2
  :arrow(:right) => 3
}

pub fn Keys.is_down(self, key: Key) -> Bool { @states[index_of(key)].is_down }

// Whether the key squeezes or shakes the field in this step.
pub fn Keys.is_acting(self, key: Key) -> Bool {
  state = @states[index_of(key)]
  match key {
    :s | :arrow(_) => state.is_down or state.steps_left > 0
    :w => state.is_down and state.steps_left == 0
  }
}

// Begins a single press, and leaves the key up or down as it was.
pub fn Keys.begin_press(edit self, key: Key) {
  @states[index_of(key)].steps_left = steps_of_press(key)
}

// An arrow that's already down doesn't begin its press again.
pub fn Keys.hold(edit self, key: Key) {
  if key is :arrow(_) and @is_down(key) { return }
  @begin_press(key)
  @states[index_of(key)].is_down = true
}

pub fn Keys.lift(edit self, key: Key) { @states[index_of(key)].is_down = false }

pub fn Keys.step(edit self) {
  for edit state in @states { state.steps_left = max(state.steps_left - 1, 0) }
}
