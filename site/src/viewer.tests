// What the page tests share: opening the world, touching it, and reading its picture and its
// ledger.
import shading { Vec2, vec2 }
import test_tabs { BoundingBox, BrowserTab, css, open_blank_tab, wait }
import ./air { km }
import ./globe
import ./lens { Lens }
import ./world { World }

const width = 640
const height = 400

pub fn open_page() -> BrowserTab {
  tab = open_blank_tab()
  tab.add_gpu()
  tab.resize(width, height)
  tab.visit("/")
  pass_time(tab, 100ms)
  tab
}

const seconds_into_gust = 6

pub fn open_in_a_gust() -> BrowserTab {
  tab = open_page()
  tab.press("g")
  pass_time(tab, 1s * seconds_into_gust)
  tab
}

// The test's GPU is slow, so time passes unseen, and `look` draws only the frames that are read.
pub fn pass_time(tab: BrowserTab, time: Duration) {
  tab.set_gpu_drawing(false)
  tab.set_frame_rate(10)
  wait(time)
}

pub fn look(tab: BrowserTab) {
  tab.set_gpu_drawing(true)
  wait(200ms)
  tab.set_gpu_drawing(false)
}

// For half a minute, holds any arrow among these keys, and presses any other each second.
pub fn play_spell(tab: BrowserTab, keys: [Str], is_hurried: Bool = false) {
  heading = tab.texts(css(".wish-card h2"))
  arrows = keys.filter(key => key is "left" | "right")
  for key in arrows { tab.key_down(key) }
  for _ in 0..30 {
    for key in keys {
      if not arrows.has(key) { tab.press(key) }
    }

    pass_time(tab, 1s)
    if is_hurried and tab.texts(css(".wish-card h2")) != heading { break }
  }

  for key in arrows { tab.key_up(key) }
}

pub fn play_first_night(tab: BrowserTab) {
  for key in ["s", "w", "left"] { play_spell(tab, [key]) }
}

// Makes each of a night's three skies with these keys, but only until its egg hatches.
pub fn hurry_to_dawn(tab: BrowserTab, spells: [[Str]] = [["s"], ["w"], ["left"]]) {
  for keys in spells { play_spell(tab, keys, is_hurried: true) }
  expect tab.is_visible("Another night")
}

// Phones and tablets held each way, laptops, and phones with the browser's bars showing.
pub const windows = [
  (780, 360), (667, 375), (640, 360), (932, 430), (1024, 768), (360, 740), (768, 1024), (1366, 768),
  (1200, 750), (390, 780), (780, 280), (375, 553),
]

pub fn words_and_buttons(tab: BrowserTab) -> List<BoundingBox> {
  tab.bounding_boxes(
    css("header, .wish-card, .invitation, .hatched, .herd, .ledger ul, .controls button")
  )
}

// The canvas fills the window, which a test may have resized.
pub fn window_of(tab: BrowserTab) -> Vec2 {
  canvas = tab.bounding_box(css("canvas"))
  vec2(F32(canvas.width), F32(canvas.height))
}

pub fn on_screen(at: Vec2, zoom: F32 = 1, window: Vec2 = vec2(width, height)) -> (F64, F64) {
  camera = Lens(zoom: zoom).camera(window)
  pixel = (at - camera.top_left) / camera.size * window
  (F64(pixel.x), F64(pixel.y))
}

pub data Seen { red: Int, green: Int, blue: Int }

pub fn seen_at(tab: BrowserTab, at: Vec2, zoom: F32 = 1) -> Seen {
  (x, y) = on_screen(at, zoom: zoom)
  color = tab.color_at(css("canvas"), x, y)
  Seen { red: color.r, green: color.g, blue: color.b }
}

pub fn point_at(tab: BrowserTab, at: Vec2) {
  (x, y) = on_screen(at)
  tab.point_at(css("canvas"), x, y)
}

pub fn drag(tab: BrowserTab, from: Vec2, to: Vec2) {
  point_at(tab, from)
  tab.pointer_down()
  point_at(tab, to)
}

// The same with a finger, which stays down.
pub fn swipe(tab: BrowserTab, from: Vec2, to: Vec2) {
  (start, end) = (on_screen(from), on_screen(to))
  tab.finger_down(css("canvas"), start.0, start.1)
  tab.finger_move(css("canvas"), end.0, end.1)
}

// The mean color of several points in a row, since any one may fall on a star or between two rays.
pub fn seen_along(tab: BrowserTab, from: Vec2, to: Vec2, zoom: F32 = 1) -> Seen {
  row = List.filled_by(12, k => seen_at(tab, from.mix(to, F32(k) / 11), zoom: zoom))
  Seen {
    red: row.sum(seen => seen.red) / 12,
    green: row.sum(seen => seen.green) / 12,
    blue: row.sum(seen => seen.blue) / 12,
  }
}

// The mean color of the sky over the forest, at one height and on one side of the pole. It keeps
// clear of the pole itself, where the light of the two sides mixes.
pub fn sky_at(tab: BrowserTab, side: F32, kilometers: F32) -> Seen {
  (near, far) =
    (globe.in_air(0.22 * side, kilometers * km), globe.in_air(0.62 * side, kilometers * km))
  seen_along(tab, near.point(), far.point())
}

// The ledger's figure that has this class, such as "red".
pub fn units(tab: BrowserTab, kind: Str) -> Int {
  (figure, _) = tab.texts(css(".ledger .{kind}"))[0].cut(' ')
  figure.replace(",", "").to_int() else panic("the ledger has no number for {kind}")
}

// A copy of the world that `open_in_a_gust` has just opened, which is found by the figures in its
// ledger.
pub fn twin_of(tab: BrowserTab) -> World {
  shown = ["carried", "red", "green", "violet"].map(kind => units(tab, kind))
  var calm = World.opening()
  for _ in 0..10 {
    var world = copy calm
    world.toggle_wind()
    for _ in 0..seconds_into_gust * 60 + 30 {
      world.step()
      light = world.belt.light
      if shown == [world.belt.energy(), light.red, light.green, light.violet] { return world }
    }

    calm.step()
  }

  panic("the ledger doesn't show the world's figures")
}
