// What the page tests share: opening the world, touching it, and reading its picture and its
// words.
import shading { Vec2, vec2 }
import test_tabs { BoundingBox, BrowserTab, css, open_blank_tab, wait }
import ./air { km }
import ./belt { Tally }
import ./globe
import ./lens { Lens }
import ./player { firm_drag }
import ./side { Side }
import ./world { World }

const width = 640
const height = 400

pub fn open_page() -> BrowserTab {
  tab = open_blank_tab()
  tab.add_gpu()
  tab.resize(width, height)
  tab.visit("/")
  pass_time(tab, 100ms)
  tab
}

const seconds_into_gust = 6

pub fn open_in_a_gust() -> BrowserTab {
  tab = open_page()
  tab.press("g")
  pass_time(tab, 1s * seconds_into_gust)
  tab
}

// The test's GPU is slow, so time passes unseen, and `look` draws only the frames that are read.
pub fn pass_time(tab: BrowserTab, time: Duration) {
  tab.set_gpu_drawing(false)
  tab.set_frame_rate(10)
  wait(time)
}

pub fn look(tab: BrowserTab) {
  tab.set_gpu_drawing(true)
  wait(200ms)
  tab.set_gpu_drawing(false)
}

// Presses the key and lifts it, once in each second.
pub fn keep_pressing(tab: BrowserTab, key: Str, seconds: Int) {
  for _ in 0..seconds {
    tab.press(key)
    pass_time(tab, 1s)
  }
}

// Holds the keys down until the egg hatches, which has to be within half a minute.
pub fn hold_until_hatched(tab: BrowserTab, keys: [Str]) {
  heading = heading_shown(tab)
  for key in keys { tab.key_down(key) }
  for _ in 0..30 {
    pass_time(tab, 1s)
    if heading_shown(tab) != heading { break }
  }

  for key in keys { tab.key_up(key) }
  expect heading_shown(tab) != heading
}

pub fn hurry_to_dawn(tab: BrowserTab) {
  for key in ["s", "w", "left"] { hold_until_hatched(tab, [key]) }
  expect tab.is_visible("Another night")
}

// Phones and tablets held each way, laptops, and phones with the browser's bars showing.
pub const windows = [
  (780, 360), (667, 375), (640, 360), (932, 430), (1024, 768), (360, 740), (768, 1024), (1366, 768),
  (1200, 750), (390, 780), (780, 280), (375, 553),
]

// From the first egg's wish, these go through all eight, and end on it again.
pub const keys_through_every_wish = ["l", "r", "l", "r", "r", "l", "r", "r"]

pub fn words_and_buttons(tab: BrowserTab) -> List<BoundingBox> {
  tab.bounding_boxes(
    css("header, .wish-card, .invitation, .hatched, .herd, .ledger ul, .controls button")
  )
}

// The canvas fills the window, which a test may have resized.
pub fn window_of(tab: BrowserTab) -> Vec2 {
  canvas = tab.bounding_box(css("canvas"))
  vec2(F32(canvas.width), F32(canvas.height))
}

pub fn on_screen(at: Vec2, zoom: F32 = 1, window: Vec2 = vec2(width, height)) -> Vec2 {
  camera = Lens(zoom: zoom).camera(window)
  (at - camera.top_left) / camera.size * window
}

pub type Pointer = mouse | finger

pub fn move_to(tab: BrowserTab, pointer: Pointer, pixel: Vec2) {
  match pointer {
    :mouse => tab.point_at(css("canvas"), F64(pixel.x), F64(pixel.y))
    :finger => tab.finger_move(css("canvas"), F64(pixel.x), F64(pixel.y))
  }
}

pub fn put_down(tab: BrowserTab, pointer: Pointer, pixel: Vec2) {
  match pointer {
    :mouse => {
      move_to(tab, :mouse, pixel)
      tab.pointer_down()
    }
    :finger => tab.finger_down(css("canvas"), F64(pixel.x), F64(pixel.y))
  }
}

// Drags from one pixel to another, and leaves the pointer down.
pub fn drag_along(tab: BrowserTab, pointer: Pointer, pixels: (Vec2, Vec2)) {
  put_down(tab, pointer, pixels.0)
  move_to(tab, pointer, pixels.1)
}

pub fn drag_firmly(tab: BrowserTab, pointer: Pointer, side: Side = :right) {
  mirror = vec2(if side == :left { -1 } else { 1 }, 1)
  drag_along(tab, pointer, (on_screen(firm_drag.from * mirror), on_screen(firm_drag.to * mirror)))
}

pub data Seen { red: Int, green: Int, blue: Int }

pub fn seen_at(tab: BrowserTab, at: Vec2, zoom: F32 = 1) -> Seen {
  pixel = on_screen(at, zoom: zoom)
  color = tab.color_at(css("canvas"), F64(pixel.x), F64(pixel.y))
  Seen { red: color.r, green: color.g, blue: color.b }
}

// The mean color of several points in a row, since any one may fall on a star or between two rays.
pub fn seen_along(tab: BrowserTab, from: Vec2, to: Vec2, zoom: F32 = 1) -> Seen {
  row = List.filled_by(12, k => seen_at(tab, from.mix(to, F32(k) / 11), zoom: zoom))
  Seen {
    red: row.sum(seen => seen.red) / 12,
    green: row.sum(seen => seen.green) / 12,
    blue: row.sum(seen => seen.blue) / 12,
  }
}

// The mean color of the sky over the forest, at one height and on one side of the pole. It keeps
// clear of the pole itself, where the light of the two sides mixes.
pub fn sky_at(tab: BrowserTab, side: F32, kilometers: F32) -> Seen {
  (near, far) =
    (globe.in_air(0.22 * side, kilometers * km), globe.in_air(0.62 * side, kilometers * km))
  seen_along(tab, near.point(), far.point())
}

// The ledger's figure that has this class, such as "red".
fn units(tab: BrowserTab, kind: Str) -> Int {
  (figure, _) = tab.texts(css(".ledger .{kind}"))[0].cut(' ')
  figure.replace(",", "").to_int() else panic("the ledger has no number for {kind}")
}

pub fn energy_shown(tab: BrowserTab) -> Int { units(tab, "carried") }

pub fn light_shown(tab: BrowserTab) -> Tally {
  Tally { red: units(tab, "red"), green: units(tab, "green"), violet: units(tab, "violet") }
}

// The red and green flashes that the ledger gains in this time.
pub fn light_in(tab: BrowserTab, time: Duration) -> Int {
  before = light_shown(tab)
  pass_time(tab, time)
  after = light_shown(tab)
  after.red + after.green - before.red - before.green
}

pub fn is_squeezed(tab: BrowserTab) -> Bool { light_in(tab, 3s) > 1000 }

// The last specks to be tipped take a while to come down.
pub fn settles(tab: BrowserTab) -> Bool {
  pass_time(tab, 12s)
  light_in(tab, 5s) < 100
}

pub const invitation = "Drag the field to light the sky."

// The ledger has counted no light, and the invitation is showing.
pub fn expect_no_light_yet(tab: BrowserTab) {
  expect light_shown(tab) == Tally {} and tab.is_visible(invitation)
}

// The card's heading, such as "Night 1 Egg 2 of 3", or "Night 1" at dawn.
pub fn heading_shown(tab: BrowserTab) -> Text { only_text(tab, ".wish-card h2") }

pub fn wish_shown(tab: BrowserTab) -> Text { only_text(tab, ".wish b") }

pub fn halves_shown(tab: BrowserTab) -> List<Text> { tab.texts(css(".halves b")) }

fn only_text(tab: BrowserTab, selector: Str) -> Text {
  [text] = tab.texts(css(selector)) else panic("there isn't just one {selector}")
  text
}

// A copy of the world that `open_in_a_gust` has just opened, which is found by the figures in its
// ledger.
pub fn twin_of(tab: BrowserTab) -> World {
  shown = (energy_shown(tab), light_shown(tab))
  var calm = World.opening()
  for _ in 0..10 {
    var world = copy calm
    world.toggle_wind()
    for _ in 0..seconds_into_gust * 60 + 30 {
      world.step()
      if shown == (world.belt.energy(), world.belt.light) { return world }
    }

    calm.step()
  }

  panic("the ledger doesn't show the world's figures")
}
