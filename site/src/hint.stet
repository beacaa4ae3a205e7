// The card's hint, and the marks on the field that show where it means.
import page
import shading { Vec2, vec2 }
import ./advice { Advice, Area, Room, advice_for, mark_radius }
import ./field { Drag }
import ./gesture { Gesture }
import ./session
import ./sky { Look, Sky }

const overlays = ["header", ".wish-card", ".invitation", ".hatched", ".ledger", ".controls"]

var room: Room? = none

// It goes by where the zoom is heading, so that it doesn't change on the way.
fn advice_on(wish: Sky, measured: Room) -> Advice {
  advice_for(wish, session.world.wind.is_on, session.lens.settled(), measured)
}

fn area_of(selector: Str) -> Area? {
  box = try page.rect(selector)
  low = vec2(F32(box.x), F32(box.y))
  Area { low, high: low + vec2(F32(box.width), F32(box.height)) }
}

pub view Hint(wish: Sky) {
  <p class="hint">
    if @room is some(room) { {in_words(advice_on(wish, room), wish)} }
  </p>
}

fn in_words(advice: Advice, wish: Sky) -> Text {
  for_a_finger = match advice {
    :stop_gusts => return "Turn the gusts off first, since they make both sides green."
    :make(gesture) => how_to_make(gesture)
    :leave_forest => "Out of a finger's reach. Leave the forest"
    :zoom_out => "Out of a finger's reach. Zoom out"
    :turn_screen => "Out of a finger's reach. Turn the screen or change the wish"
    :widen_window => "Out of a finger's reach. Widen the window or change the wish"
  }

  keys = keys_for(wish.left, wish.right) else return "{for_a_finger}."
  "{for_a_finger}, or hold {keys}."
}

table how_to_make(gesture: Gesture) -> Str {
  :drag(_)            => "Drag from the dot to the arrow's tip and hold"
  :hold(_)            => "Hold a finger still on the ring"
  :drag_and_tap(_, _) => "Drag along the arrow, hold 2 seconds, tap the ring twice and repeat"
}

// No keys make red beside dark.
table keys_for(left: Look, right: Look) -> Str? {
  :green | :green => "S"
  :red   | :red   => "W"
  :green | :dark  => "←"
  :dark  | :green => "→"
  :green | :red   => "← and W"
  :red   | :green => "→ and W"
  _      | _      => none
}

pub view Marks() {
  // The room isn't measured each time that some words come or go, or the marks would jump.
  task measure_room {
    restart on session.world.nest.wish(), session.world.nest.eggs.size

    loop {
      // The hint's own length changes the card's. So it's measured with no hint, and then with one.
      @room = none
      for _ in 0..2 {
        await next_draw()
        canvas = area_of("canvas") else panic("the page has no canvas")
        @room = Room { window: canvas.high, taken: overlays.filter_map(part => area_of(part)) }
      }

      await Window.wait_for(["resize"])
    }
  }

  <svg class="marks" aria-hidden="true">
    if session.world.nest.wish() is some(wish)
        and @room is some(room)
        and advice_on(wish, room) is :make(gesture) {
      match gesture {
        :drag(drag) => <Arrow drag={drag} window={room.window}/>
        :hold(ring) => <Ring ring={ring} window={room.window}/>
        :drag_and_tap(drag, ring) => {
          <Arrow drag={drag} window={room.window}/>
          <Ring ring={ring} window={room.window}/>
        }
      }
    }
  </svg>
}

view Ring(ring: Vec2, window: Vec2) {
  center = session.lens.pixel_of(ring, window)

  <circle class="ring" cx={center.x} cy={center.y} r={mark_radius - 2.0}/>
}

view Arrow(drag: Drag, window: Vec2) {
  from = session.lens.pixel_of(drag.from, window)
  reach = session.lens.pixel_of(drag.to, window) - from

  <g transform="translate({from.x} {from.y}) rotate({reach.y.atan2(reach.x).to_degrees()})">
    <circle class="dot" r="6"/>
    <path class="arrow" d="M0 0H{reach.length()}m-9 -8l9 8l-9 8"/>
  </g>
}
