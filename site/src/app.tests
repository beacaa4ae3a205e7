import math { tau }
import shading { Vec2, direction, vec2 }
import test_tabs { BrowserTab, becomes_true, css, open_tab }
import ./air { km }
import ./field { Field }
import ./globe
import ./herd { Dinosaur, sleeping_herd }
import ./hills { Row }
import ./lens { forest_zoom }
import ./lines
import ./nest { Nest }
import ./player { firm_drag }
import ./shells { shells_in }
import ./speck { Speck }
import ./trees
import ./viewer {
  Seen, drag_firmly, heading_shown, hold_until_hatched, keep_pressing, light_shown, look, on_screen,
  open_in_a_gust, open_page, pass_time, put_down, seen_along, seen_at, sky_at, twin_of,
}

with test_tabs

test "the field's lines are drawn on both sides of the planet" {
  set_time_limit(10m)
  tab = open_page()
  look(tab)
  for line in [30, 31] {
    expect is_outermost_line(tab, lines.place(line, 0.4).point())
  }
}

fn is_outermost_line(tab: BrowserTab, at: Vec2) -> Bool {
  seen_at(tab, at).blue > seen_at(tab, at * 1.03).blue + 10
}

test "a browser with no GPU is told what it needs" {
  expect open_tab("/").is_visible("This page needs WebGPU.")
}

fn dragged_field() -> Field {
  var field = Field()
  for _ in 0..180 { field.step(firm_drag, [], 0, 1.0 / 60) }

  field
}

test "a drag draws the lines away from where they were, on that side alone" {
  set_time_limit(10m)
  tab = open_page()
  drag_firmly(tab, :mouse)
  pass_time(tab, 3s)
  look(tab)
  expect is_outermost_line(tab, dragged_field().bend(lines.place(30, 0.4)))
  expect not is_outermost_line(tab, lines.place(30, 0.4).point())
  expect is_outermost_line(tab, lines.place(31, 0.4).point())
}

test "a drag lights the sky on its own side, with green below and red above" {
  set_time_limit(10m)
  tab = open_page()
  look(tab)
  expect sky_at(tab, 1, 140).green < 50

  drag_firmly(tab, :mouse)
  pass_time(tab, 5s)
  look(tab)
  (low, high) = (sky_at(tab, 1, 140), sky_at(tab, 1, 250))
  expect low.green > 130 and low.green > low.red + 50 and low.green > low.blue
  expect high.red > 70 and high.red > high.green + 20
  expect low.green > sky_at(tab, -1, 140).green + 40
}

test "an arrow key lights the sky on its own side" {
  set_time_limit(10m)
  (key, side) = each(("left", F32(-1)), ("right", F32(1)))
  tab = open_page()
  tab.press(key)
  pass_time(tab, 4s)
  look(tab)

  // A pixel's light goes by the 2.2th power of its value.
  (near, far) = (sky_at(tab, side, 140).green, sky_at(tab, -side, 140).green)
  expect near > 130 and F64(near).pow(2.2) >= 5.0 * F64(far).pow(2.2)
  expect tab.texts(css(".herd")) != ["0 of 9 dinosaurs awake"]
}

test "an arrow key lights one side while the pointer goes on holding the other" {
  set_time_limit(10m)
  tab = open_page()
  drag_firmly(tab, :mouse)
  tab.press("left")
  pass_time(tab, 4s)
  look(tab)
  expect sky_at(tab, -1, 140).green > 130 and sky_at(tab, 1, 140).green > 130
  expect is_outermost_line(tab, dragged_field().bend(lines.place(30, 0.4)))
  expect not is_outermost_line(tab, lines.place(30, 0.4).point())
}

test "a press that stays put shakes down a red fringe" {
  set_time_limit(10m)
  tab = open_page()

  // From any nearer, the waves would reach across the pole.
  put_down(tab, :mouse, on_screen(vec2(-3.2, -1.5)))
  pass_time(tab, 5s)
  look(tab)
  high = sky_at(tab, -1, 250)
  expect high.red > 70 and high.red > high.green + 30
  expect sky_at(tab, 1, 250).red < 50
}

test "the snow and the lake take on the aurora's green, and the trees stand dark against them" {
  set_time_limit(10m)
  snow = Row.meadow.point(0.08) + vec2(0, 0.02)
  (mid_lake, lakeside) = (vec2(0.15, -0.37), vec2(0.45, -0.32))
  tab = open_page()
  look(tab)
  (starlit_snow, dark_lake) = (seen_at(tab, snow), seen_along(tab, mid_lake, lakeside))
  expect starlit_snow.blue > starlit_snow.green + 25 and starlit_snow.blue > dark_lake.blue + 30

  drag_firmly(tab, :mouse)
  pass_time(tab, 5s)
  look(tab)
  expect seen_at(tab, snow).green > starlit_snow.green + 30
  expect seen_along(tab, mid_lake, lakeside).green > dark_lake.green + 70

  firs = trees.planted_on(:coast).filter(tree => tree.kind == :fir)
  fir = firs.min_by(tree => tree.foot.x.abs()) else panic("there are no firs")
  boughs = fir.foot + fir.up * (fir.height * 0.2)
  expect seen_along(tab, boughs, boughs + fir.up * 0.03).blue < starlit_snow.blue - 40
}

test "the lake reflects a red sky that the zoom has left out of the window" {
  set_time_limit(10m)
  tab = open_page()
  for _ in 0..8 { tab.scroll_by(css("canvas"), 0.0, -200.0) }
  keep_pressing(tab, "w", 5)
  look(tab)
  lake = seen_along(tab, vec2(-0.3, -0.2), vec2(0.3, -0.2), zoom: 2.5)
  expect lake.red > 50 and lake.red > lake.blue
}

// Strips of the lake on each side, from its far bank to its near one, four seconds into a squeeze.
fn lake_at(zoom: F32) -> List<Seen> {
  tab = open_page()
  if zoom > 1 { tab.press("f") }
  if zoom > forest_zoom {
    for _ in 0..8 { tab.scroll_by(css("canvas"), 0.0, -200.0) }
  }

  tab.press("s")
  pass_time(tab, 4s)
  look(tab)
  strips = List.filled_by(8, k => {
    middle = vec2(0, -0.4 + 0.07 * F32(k / 2))
    seen_along(tab, middle, middle + vec2(if k % 2 == 0 { 0.2 } else { -0.2 }, 0), zoom: zoom)
  })

  tab.close()
  strips
}

test "the lake shows the same reflection at any zoom" {
  set_time_limit(10m)
  from_afar = lake_at(1)
  for zoom in [F32(forest_zoom), 2.5] {
    for k, near in lake_at(zoom) {
      // The pixels fall on different parts of the ripples.
      expect (near.red - from_afar[k].red).abs() < 20
      expect (near.green - from_afar[k].green).abs() < 20
    }
  }
}

test "the sun lights the southern sea" {
  set_time_limit(10m)
  tab = open_page()
  look(tab)
  sea = seen_along(tab, vec2(-0.3, 0.88), vec2(0.3, 0.88))
  expect sea.blue > 140 and sea.blue > seen_along(tab, vec2(-0.3, 0.58), vec2(0.3, 0.58)).blue + 40
}

test "the wheel and a pinch each zoom in, until the lake's near bank fills the window" {
  set_time_limit(10m)
  tab = open_page()
  if each(true, false) {
    for _ in 0..8 { tab.scroll_by(css("canvas"), 0.0, -200.0) }
  } else {
    tab.finger_down(css("canvas"), 300.0, 300.0)
    tab.finger_down(css("canvas"), 330.0, 300.0, finger: 2)
    tab.finger_move(css("canvas"), 500.0, 300.0, finger: 2)
  }

  pass_time(tab, 1500ms)
  look(tab)
  snow = Row.meadow.point(-0.55) + vec2(0, 0.02)
  expect seen_at(tab, snow, zoom: 2.5).blue
    > seen_at(tab, snow - vec2(0, 0.04), zoom: 2.5).blue + 40
}

test "the keys zoom in as far as the wheel does, and out again" {
  set_time_limit(10m)
  tab = open_page()
  for (key, zoom) in [("i", F32(2.5)), ("o", F32(1))] {
    for _ in 0..6 { tab.press(key) }
    pass_time(tab, 1500ms)
    look(tab)
    for dinosaur in sleeping_herd() {
      expect is_hide(seen_at(tab, above_foot(dinosaur, 0.2), zoom: zoom))
    }
  }
}

fn above_foot(dinosaur: Dinosaur, sizes: F32) -> Vec2 {
  dinosaur.foot() + dinosaur.row.up(dinosaur.along) * (dinosaur.size * sizes)
}

// Nothing else in the forest is more red than blue.
fn is_hide(seen: Seen) -> Bool { seen.red > seen.blue }

test "each dinosaur lies asleep in its place, and a long neck stands up under a bright sky" {
  set_time_limit(10m)
  tab = open_page()
  look(tab)
  for dinosaur in sleeping_herd() { expect is_hide(seen_at(tab, above_foot(dinosaur, 0.2))) }

  long_neck = sleeping_herd()[1]
  back = above_foot(long_neck, 0.55)
  expect not is_hide(seen_at(tab, back))

  drag_firmly(tab, :mouse)
  pass_time(tab, 4s)
  look(tab)
  expect is_hide(seen_at(tab, back))
}

test "the page opens in the dark, with the sleepers in plain sight and the specks flying" {
  set_time_limit(10m)
  tab = open_page()
  expect tab.texts(css(".ledger p")) == ["0 of 9 dinosaurs awake"]
  expect tab.texts(css(".ledger li"))[1..] == ["0 red", "0 green", "0 violet"]
  expect tab.attribute("Gusts", "aria-pressed") == "false"

  look(tab)
  for side in [F32(-1), 1] {
    expect sky_at(tab, side, 140).green < 50 and sky_at(tab, side, 250).red < 50
  }

  snow = seen_at(tab, Row.meadow.point(0) + vec2(0, 0.1))
  for dinosaur in sleeping_herd() {
    expect seen_at(tab, above_foot(dinosaur, 0.2)).red > max(snow.red + 60, 130)
  }

  specks = specks_seen(tab)
  look(tab)
  expect specks.size > 0 and specks_seen(tab) != specks
}

// The points in a row across the field that are brighter than any line.
fn specks_seen(tab: BrowserTab) -> List<Vec2> {
  List.filled_by(100, k => vec2(1.8 + F32(k) / 80, -1)).filter(at => seen_at(tab, at).green > 90)
}

test "a gust lights both sides of the sky, and the ledger shows the world's own figures" {
  set_time_limit(10m)
  tab = open_in_a_gust()
  expect light_shown(tab).green == twin_of(tab).belt.light.green > 0
  look(tab)
  expect sky_at(tab, 1, 140).green > 100 and sky_at(tab, -1, 140).green > 100
}

test "every dinosaur sleeps in the dark, and squeezing wakes them all" {
  set_time_limit(10m)
  tab = open_page()
  expect tab.texts(css(".herd")) == ["0 of 9 dinosaurs awake"]

  tab.click("Squeeze")
  pass_time(tab, 2s)
  tab.press("s")
  pass_time(tab, 3s)
  expect tab.texts(css(".herd")) == ["9 of 9 dinosaurs awake"]
}

test "the Shake button and its key each make more red than green" {
  set_time_limit(10m)
  tab = open_page()
  before = light_shown(tab)
  if each(true, false) { tab.click("Shake") } else { tab.press("w") }
  pass_time(tab, 8s)
  light = light_shown(tab)
  expect light.red - before.red > max(light.green - before.green, 200)
}

test "the Forest button goes in, its key comes out, and the explanation opens and closes" {
  set_time_limit(10m)
  tab = open_page()
  tab.click("Forest")
  expect tab.attribute("Forest", "aria-pressed") == "true"
  pass_time(tab, 2s)
  look(tab)
  expect is_hide(seen_at(tab, above_foot(sleeping_herd()[5], 0.2), zoom: forest_zoom))

  pass_time(tab, 100ms)
  tab.press("f")
  expect tab.attribute("Forest", "aria-pressed") == "false"
  tab.click("How it works")
  expect tab.is_visible("Where the lights come from")
  tab.click("Close")
  expect not tab.is_visible("Where the lights come from")
}

test "each egg lies in the nest until its wish has hatched it" {
  set_time_limit(20m)
  tab = open_in_a_gust()
  look(tab)
  shells = shells_in(Nest(1))
  for shell in shells { expect seen_at(tab, shell.center).red > 140 }

  tab.press("g")
  for key in ["s", "w"] { keep_pressing(tab, key, 30) }
  pass_time(tab, 30s)
  expect tab.texts(css(".herd")) == ["0 of 11 dinosaurs awake"]
  look(tab)
  expect shells.map(shell => is_hide(seen_at(tab, shell.center - vec2(0, 0.02))))
    == [false, false, true]

  // The last hatchling stays awake, so the snow shows only once it has wandered off.
  tab.key_down("left")
  pass_time(tab, 30s)
  tab.key_up("left")
  pass_time(tab, 12s)
  look(tab)

  // Sunlit snow is warm too, but far whiter than an egg.
  expect seen_at(tab, shells[2].center).blue > 185
}

test "the egg lights the snow as it warms, and hatches in a burst that's told in words" {
  set_time_limit(10m)
  egg = shells_in(Nest(1))[0].center
  (beside, above) = (egg - vec2(0.07, 0), egg - vec2(0, 0.14))
  tab = open_page()
  look(tab)
  cold = seen_at(tab, beside)
  keep_pressing(tab, "s", 12)
  look(tab)
  warm = seen_at(tab, above)
  expect seen_at(tab, beside).red > cold.red + 50 and not tab.is_visible("An egg has hatched!")

  expect becomes_true(4s, () => tab.is_visible("An egg has hatched!"))
  look(tab)
  expect seen_at(tab, above).red > warm.red + 40

  pass_time(tab, 3s)
  expect not tab.is_visible("An egg has hatched!")
}

test "the sunrise spreads down the forest in ten seconds, and an aurora still shows by day" {
  set_time_limit(20m)
  (far_snow, near_snow) = (Row.ridge.point(-0.25) + vec2(0, 0.03), vec2(-0.25, 0.39))
  tab = open_page()

  // Where the dinosaurs wander depends on just how the night is played. After these presses, none
  // stands on the snow that's read.
  for key in ["s", "w"] {
    heading = heading_shown(tab)
    for _ in 0..30 {
      if heading_shown(tab) == heading { keep_pressing(tab, key, 1) }
    }
  }

  hold_until_hatched(tab, ["left"])
  expect tab.is_visible("Another night")
  look(tab)
  expect seen_at(tab, far_snow).red < 130

  pass_time(tab, 4s)
  look(tab)
  expect seen_at(tab, far_snow).red > 170 and seen_at(tab, near_snow).red < 130

  pass_time(tab, 5s)
  look(tab)
  expect seen_at(tab, far_snow).red > 170 and seen_at(tab, near_snow).red > 170
  expect seen_at(tab, vec2(0, -1.3)).blue > 220

  pass_time(tab, 30s)
  look(tab)
  (low, high) = (sky_at(tab, 1, 140), sky_at(tab, 1, 250))
  expect low.blue > low.green and high.blue > high.red

  tab.press("s")
  pass_time(tab, 4s)
  look(tab)
  expect sky_at(tab, 1, 140).green > low.green + 50 and sky_at(tab, 1, 250).red > high.red + 40

  tab.press("n")
  look(tab)
  expect seen_at(tab, near_snow).red < 130
  expect sky_at(tab, 1, 140).green < 50 and sky_at(tab, 1, 250).red < 50
  for shell in shells_in(Nest(2)) { expect seen_at(tab, shell.center).red > 140 }
}

fn place_of(speck: Speck, ahead: F32) -> globe.Polar {
  lines.place(speck.route.line, lines.progress(speck) + ahead)
}

test "tipped specks circle their lines, the slow ones in amber and the fast ones in blue" {
  set_time_limit(10m)
  tab = open_in_a_gust()
  look(tab)
  world = twin_of(tab)
  for is_slow in [true, false] {
    tipped =
      world.belt.specks.filter(speck => speck.is_slow() == is_slow and not speck.is_trapped())
    highest = tipped.max_by(speck => place_of(speck, 0).clearance()) else panic("none is tipped")
    center = world.field.bend(place_of(highest, 0))
    heading = (world.field.bend(place_of(highest, 0.001)) - center).normalize_or_zero()

    // A coil is seen nearly from the side.
    ring = List.filled_by(16, k => {
      offset = direction(F32(k) / 16 * tau) * vec2(0.026, 0.042)
      seen_at(tab, center + offset.rotate(heading))
    })

    head = ring.max_by(seen => seen.red + seen.blue) else panic("the ring is empty")
    expect max(head.red, head.blue) > 180 and (head.red > head.blue) == is_slow
  }
}

test "a collision glints where it happened, and the southern air glows too" {
  set_time_limit(10m)
  tab = open_in_a_gust()
  look(tab)

  // The curtains have faded out this high up, and the speck has moved on.
  sparks = twin_of(tab).glow.sparks.filter(spark => 0.08 < spark.age < 0.25)
  flashes = sparks.map(spark => spark.flash).filter(flash => flash.pole == :north)
  highest = flashes.max_by(flash => flash.height) else panic("there are no sparks")
  bearing = lines.bearing_on_cap(:north, lines.across(highest.line))
  glint = seen_at(tab, globe.in_air(bearing, F32(highest.height)).point())
  expect glint.red > 130 and glint.red > glint.green

  south = List.filled_by(9, k => seen_at(tab, globe.in_air(2.74 + F32(k) / 10, 150 * km).point()))
  expect south.count(seen => seen.green > seen.blue) > 4
}

test "the world is drawn again after the GPU has been lost, and hasn't started over" {
  set_time_limit(10m)
  tab = open_in_a_gust()
  pass_time(tab, 8s)
  green = light_shown(tab).green
  tab.lose_gpu(missing_for: 1s)
  pass_time(tab, 3s)
  look(tab)
  expect seen_at(tab, vec2(0, 0.9)).blue > 140 and light_shown(tab).green >= green
}
