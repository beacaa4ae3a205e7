// The keyboard: what each key does as it goes down, repeats and comes up.
import browser
import widgets/shortcuts { Command }
import ./keys { Key }
import ./session
import ./side { Side }

const zoom_step = 1.25

pub type Action =
  | hold(Key)
  | toggle_wind
  | toggle_view
  | zoom_in
  | zoom_out
  | change_wish(Side)
  | another_night
  | explain

pub const commands: List<Command<Action>> = [
  Command { id: :hold(:s), label: "Squeeze the field", keys: "s" },
  Command { id: :hold(:arrow(:left)), label: "Squeeze its left side", keys: "left" },
  Command { id: :hold(:arrow(:right)), label: "Squeeze its right side", keys: "right" },
  Command { id: :hold(:w), label: "Shake it with waves", keys: "w" },
  Command { id: :toggle_wind, label: "Stop or start the sun's gusts", keys: "g" },
  Command { id: :toggle_view, label: "Visit the forest, or leave it", keys: "f" },
  Command { id: :zoom_in, label: "Zoom in", keys: "i" },
  Command { id: :zoom_out, label: "Zoom out", keys: "o" },
  Command { id: :change_wish(:left), label: "Change the left half of the wish", keys: "l" },
  Command { id: :change_wish(:right), label: "Change the right half of the wish", keys: "r" },
  Command { id: :another_night, label: "Another night, once dawn has come", keys: "n" },
  Command { id: :explain, label: "How it works", keys: "?" },
]

// These are done again each time that their keys repeat. Any other key counts once.
const repeating_actions: List<Action> = [:zoom_in, :zoom_out, :explain]

var listener = shortcuts.Listener()

// The keys that are down and acting on the field, by their places on the keyboard.
var keys_down = Map<Text, Key>()

// Which of the `repeating_actions` may repeat now. After a new night begins, each has to be pressed
// afresh, or a key from the night before would go on acting.
var may_repeat = repeating_actions

pub fn hear_key_down(event: KeyEvent) {
  chosen = @listener.press(event, commands) else return
  if not @may_repeat.has(chosen) {
    if event.repeat { return }
    if repeating_actions.has(chosen) { @may_repeat.push(chosen) }
  }

  // No key at all gets here while the explanation shows, since a keydown never leaves a dialog. But
  // without a GPU it's open and not shown, and the keys that play the night wait for it even then.
  if session.is_explaining and chosen is :hold(_) | :change_wish(_) | :another_night { return }

  match chosen {
    :hold(key) => {
      @keys_down[place_of(event)] = key
      session.hold_key(key)
    }
    :toggle_wind => session.toggle_wind()
    :toggle_view => session.toggle_view()
    :zoom_in => session.zoom_by(zoom_step)
    :zoom_out => session.zoom_by(1.0 / zoom_step)
    :change_wish(side) => session.change_wish(side)
    :another_night => session.begin_another_night()
    :explain => session.open_explanation()
  }
}

pub fn hear_key_up(event: KeyEvent) {
  if @keys_down.swap_remove(place_of(event)) is some(key) { session.lift_key(key) }

  // A Mac doesn't report a key that's lifted while Command is down.
  if event.key == "Meta" {
    for side in Side.all { session.lift_key(:arrow(side)) }
    if navigator.platform.starts_with("Mac") { lift_held_keys() }
  }
}

// Shift or Option can change a key's name while it's down, but not its place on the keyboard.
fn place_of(event: KeyEvent) -> Text {
  if event.code.is_empty() { event.key.lower_ascii() } else { event.code }
}

pub fn lift_held_keys() {
  for _, key in replace(edit @keys_down, Map()) { session.lift_key(key) }
}

pub fn stop_repeats() { @may_repeat.clear() }
