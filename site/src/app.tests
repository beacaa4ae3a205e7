import shading { Vec2, vec2 }
import test_tabs { BrowserTab, css, open_blank_tab, open_tab, wait }
import ./air { km }
import ./field { Drag, Field }
import ./globe
import ./herd { Dinosaur, sleeping_herd }
import ./hills { Row }
import ./lens { Lens, forest_zoom }
import ./lines
import ./trees
import ./world { World }
import ./nest { Nest }

with test_tabs

const width = 640
const height = 400

fn open_page() -> BrowserTab {
  tab = open_blank_tab()
  tab.add_gpu()
  tab.resize(width, height)
  tab.visit("/")
  pass_time(tab, 100ms)
  tab
}

// Stops the gusts, and waits for the opening's glow to fade.
fn open_in_the_dark() -> BrowserTab {
  tab = open_page()
  tab.click("Gusts")
  pass_time(tab, 30s)
  tab
}

// The test's GPU is slow, so time passes unseen, and `look` draws only the frames that are read.
fn pass_time(tab: BrowserTab, time: Duration) {
  tab.set_gpu_drawing(false)
  tab.set_frame_rate(10)
  wait(time)
}

fn look(tab: BrowserTab) {
  tab.set_gpu_drawing(true)
  wait(200ms)
  tab.set_gpu_drawing(false)
}

fn on_screen(at: Vec2, zoom: F32 = 1) -> (F64, F64) {
  camera = Lens(zoom: zoom).camera(vec2(width, height))
  pixel = (at - camera.top_left) / camera.size * vec2(width, height)
  (F64(pixel.x), F64(pixel.y))
}

data Seen { red: Int, green: Int, blue: Int }

fn Seen.brightness(self) -> Int { @red + @green + @blue }

fn seen_at(tab: BrowserTab, at: Vec2, zoom: F32 = 1) -> Seen {
  (x, y) = on_screen(at, zoom: zoom)
  color = tab.color_at(css("canvas"), x, y)
  Seen { red: color.r, green: color.g, blue: color.b }
}

test "the field's lines are drawn on both sides of the planet" {
  set_time_limit(5m)
  tab = open_in_the_dark()
  look(tab)
  for line in [30, 31] {
    expect is_outermost_line(tab, lines.place(line, 0.4).point())
  }
}

fn is_outermost_line(tab: BrowserTab, at: Vec2) -> Bool {
  seen_at(tab, at).blue > seen_at(tab, at * 1.03).blue + 10
}

test "a browser with no GPU is told what it needs" {
  expect open_tab("/").is_visible("This page needs WebGPU.")
}

fn point_at(tab: BrowserTab, at: Vec2) {
  (x, y) = on_screen(at)
  tab.point_at(css("canvas"), x, y)
}

fn drag(tab: BrowserTab, from: Vec2, to: Vec2) {
  point_at(tab, from)
  tab.pointer_down()
  point_at(tab, to)
}

// The mean color of several points in a row, since any one may fall on a star or between two rays.
fn seen_along(tab: BrowserTab, from: Vec2, to: Vec2) -> Seen {
  row = List.filled_by(12, k => seen_at(tab, from.mix(to, F32(k) / 11)))
  Seen {
    red: row.sum(seen => seen.red) / 12,
    green: row.sum(seen => seen.green) / 12,
    blue: row.sum(seen => seen.blue) / 12,
  }
}

test "a drag draws the lines away from where they were, on that side alone" {
  set_time_limit(5m)
  tab = open_in_the_dark()
  drag(tab, vec2(3.2, -1), vec2(1.8, -0.6))
  pass_time(tab, 3s)
  look(tab)
  var field = Field()
  for _ in 0..180 {
    field.step(Drag { from: vec2(3.2, -1), to: vec2(1.8, -0.6) }, 0, 1.0 / 60)
  }

  expect is_outermost_line(tab, field.bend(lines.place(30, 0.4)))
  expect not is_outermost_line(tab, lines.place(30, 0.4).point())
  expect is_outermost_line(tab, lines.place(31, 0.4).point())
}

// The mean color of the sky over the forest, at one height and on one side of the pole.
fn sky_at(tab: BrowserTab, side: F32, kilometers: F32) -> Seen {
  (near, far) =
    (globe.in_air(0.1 * side, kilometers * km), globe.in_air(0.55 * side, kilometers * km))
  seen_along(tab, near.point(), far.point())
}

test "a drag lights the sky on its own side, with green below and red above" {
  set_time_limit(5m)
  tab = open_in_the_dark()
  look(tab)
  expect sky_at(tab, 1, 140).green < 50

  drag(tab, vec2(3.2, -1), vec2(1.8, -0.6))
  pass_time(tab, 5s)
  look(tab)
  (low, high) = (sky_at(tab, 1, 140), sky_at(tab, 1, 250))
  expect low.green > 130 and low.green > low.red + 50 and low.green > low.blue
  expect high.red > 70 and high.red > high.green + 20
  expect low.green > sky_at(tab, -1, 140).green + 40
}

test "a press that stays put shakes down a red fringe" {
  set_time_limit(5m)
  tab = open_in_the_dark()
  point_at(tab, vec2(-2.6, -1.5))
  tab.pointer_down()
  pass_time(tab, 5s)
  look(tab)
  high = sky_at(tab, -1, 250)
  expect high.red > 70 and high.red > high.green + 30
  expect sky_at(tab, 1, 250).red < 50
}

test "the snow and the lake take on the aurora's green, and the trees stand dark against them" {
  set_time_limit(5m)
  snow = Row.meadow.point(0.08) + vec2(0, 0.02)
  (mid_lake, lakeside) = (vec2(0.15, -0.37), vec2(0.45, -0.32))
  tab = open_in_the_dark()
  look(tab)
  (starlit_snow, dark_lake) = (seen_at(tab, snow), seen_along(tab, mid_lake, lakeside))
  expect starlit_snow.blue > starlit_snow.green + 25 and starlit_snow.blue > dark_lake.blue + 30

  drag(tab, vec2(3.2, -1), vec2(1.8, -0.6))
  pass_time(tab, 5s)
  look(tab)
  expect seen_at(tab, snow).green > starlit_snow.green + 30
  expect seen_along(tab, mid_lake, lakeside).green > dark_lake.green + 70

  firs = trees.planted_on(:coast).filter(tree => tree.kind == :fir)
  fir = firs.min_by(tree => tree.foot.x.abs()) else panic("there are no firs")
  boughs = fir.foot + fir.up * (fir.height * 0.2)
  expect seen_along(tab, boughs, boughs + fir.up * 0.03).blue < starlit_snow.blue - 40
}

test "the sun lights the southern sea" {
  set_time_limit(5m)
  tab = open_in_the_dark()
  look(tab)
  sea = seen_along(tab, vec2(-0.3, 0.88), vec2(0.3, 0.88))
  expect sea.blue > 140 and sea.blue > seen_along(tab, vec2(-0.3, 0.58), vec2(0.3, 0.58)).blue + 40
}

test "the wheel and a pinch each zoom in, until the lake's near bank fills the window" {
  set_time_limit(5m)
  tab = open_in_the_dark()
  if each(true, false) {
    for _ in 0..8 { tab.scroll_by(css("canvas"), 0.0, -200.0) }
  } else {
    tab.finger_down(css("canvas"), 300.0, 300.0)
    tab.finger_down(css("canvas"), 330.0, 300.0, finger: 2)
    tab.finger_move(css("canvas"), 500.0, 300.0, finger: 2)
  }

  pass_time(tab, 1500ms)
  look(tab)
  snow = Row.meadow.point(-0.55) + vec2(0, 0.02)
  expect seen_at(tab, snow, zoom: 2.5).blue
    > seen_at(tab, snow - vec2(0, 0.04), zoom: 2.5).blue + 40
}

fn above_foot(dinosaur: Dinosaur, sizes: F32) -> Vec2 {
  dinosaur.foot() + dinosaur.row.up(dinosaur.along) * (dinosaur.size * sizes)
}

// Nothing else in the forest is more red than blue.
fn is_hide(seen: Seen) -> Bool { seen.red > seen.blue }

test "each dinosaur lies asleep in its place, and a long neck stands up under a bright sky" {
  set_time_limit(5m)
  tab = open_in_the_dark()
  look(tab)
  for dinosaur in sleeping_herd() { expect is_hide(seen_at(tab, above_foot(dinosaur, 0.2))) }

  long_neck = sleeping_herd()[1]
  back = above_foot(long_neck, 0.55)
  expect not is_hide(seen_at(tab, back))

  drag(tab, vec2(3.2, -1), vec2(1.8, -0.6))
  pass_time(tab, 4s)
  look(tab)
  expect is_hide(seen_at(tab, back))
}

// The ledger's figure that has this class, such as "red".
fn units(tab: BrowserTab, kind: Str) -> Int {
  (figure, _) = tab.texts(css(".ledger .{kind}"))[0].cut(' ')
  figure.replace(",", "").to_int() else panic("the ledger has no number for {kind}")
}

// A copy of the world on a page that has just opened, which is found by the figures in its ledger.
fn twin_of(tab: BrowserTab) -> World {
  shown = ["carried", "red", "green", "violet"].map(kind => units(tab, kind))
  var world = World.opening()
  for _ in 0..30 {
    light = world.belt.light
    if shown == [world.belt.energy(), light.red, light.green, light.violet] { return world }
    world.step()
  }

  panic("the ledger doesn't show the world's figures")
}

test "the page opens on a glow, and its ledger shows the world's own figures" {
  set_time_limit(5m)
  tab = open_page()
  expect units(tab, "green") == twin_of(tab).belt.light.green > 0
  look(tab)
  expect sky_at(tab, 1, 140).green > 100 and sky_at(tab, -1, 140).green > 100
}

test "every dinosaur sleeps in the dark, and squeezing wakes them all" {
  set_time_limit(5m)
  tab = open_in_the_dark()
  expect tab.texts(css(".herd")) == ["0 of 9 dinosaurs awake"]

  tab.click("Squeeze")
  pass_time(tab, 2s)
  tab.press("s")
  pass_time(tab, 3s)
  expect tab.texts(css(".herd")) == ["9 of 9 dinosaurs awake"]
}

test "the Shake button and its key each make more red than green" {
  set_time_limit(5m)
  tab = open_in_the_dark()
  (red, green) = (units(tab, "red"), units(tab, "green"))
  if each(true, false) { tab.click("Shake") } else { tab.press("w") }
  pass_time(tab, 8s)
  expect units(tab, "red") - red > max(units(tab, "green") - green, 200)
}

test "the Forest button goes in, its key comes out, and the explanation opens and closes" {
  set_time_limit(5m)
  tab = open_in_the_dark()
  tab.click("Forest")
  expect tab.attribute("Forest", "aria-pressed") == "true"
  pass_time(tab, 2s)
  look(tab)
  expect is_hide(seen_at(tab, above_foot(sleeping_herd()[5], 0.2), zoom: forest_zoom))

  pass_time(tab, 100ms)
  tab.press("f")
  expect tab.attribute("Forest", "aria-pressed") == "false"
  tab.click("How it works")
  expect tab.is_visible("Where the lights come from")
  tab.click("Close")
  expect not tab.is_visible("Where the lights come from")
}

test "the eggs lie in their nest until enough light has hatched them all" {
  set_time_limit(5m)
  tab = open_page()
  look(tab)
  shells = Nest().shells()
  for shell in shells { expect seen_at(tab, shell.center).red > 140 }
  wanted = twin_of(tab).nest.light_wanted() else panic("the nest is empty")
  expect tab.texts(css(".nest")) == ["An egg hatches in {wanted.with_commas()} more flashes."]

  for _ in 0..30 {
    tab.press("s")
    pass_time(tab, 3s)
  }

  tab.press("g")
  pass_time(tab, 40s)
  expect tab.texts(css(".nest")) == ["Every egg has hatched."]
  expect tab.texts(css(".herd")) == ["0 of 12 dinosaurs awake"]
  look(tab)
  for shell in shells {
    expect not is_hide(seen_at(tab, shell.center - vec2(0, 0.02)))
  }
}
