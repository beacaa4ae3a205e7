import ./air { Color, km }
import ./speck { Line, Pole, Route, Speck, line_count }

const left_line = 1

// Copies of a real flash, which a fast speck makes somewhere on its way down.
fn flashes_of(
  count: Size,
  color: Color,
  line: Line = left_line,
  pole: Pole = :north,
) -> List<Flash> {
  var speck = Speck(0, Route { line, summit: air.top, turn: 0 }, pole, 32)
  loop {
    if speck.fly(40 * km) is some(flash) and flash.color == color {
      return List.filled(count, flash)
    }
  }
}

fn sky_of(flashes: [Flash]) -> Sky {
  var watch = Watch()
  watch.step(flashes)
  watch.sky()
}

test "a half is dark below 100 flashes, red if more than half are red, and otherwise green" {
  expect sky_of([]).left == :dark
  expect sky_of(flashes_of(99, :green)).left == :dark
  expect sky_of(flashes_of(51, :red) + flashes_of(49, :green)).left == :red
  expect sky_of(flashes_of(50, :red) + flashes_of(40, :green) + flashes_of(10, :violet)).left
    == :green
  expect sky_of(flashes_of(51, :red) + flashes_of(50, :green)).left == :red
  expect sky_of(flashes_of(100, :violet)).left == :green
}

test "southern flashes don't count" {
  expect sky_of(flashes_of(99, :red) + flashes_of(500, :red, pole: :south))
    == Sky { left: :dark, right: :dark }
}

test "a flash counts on the side where its line is drawn" {
  line = each(0..line_count)
  is_on_the_left = lines.place(line, 0.05).point().x < 0
  expect sky_of(flashes_of(100, :red, line: line))
    == if is_on_the_left {
      Sky { left: :red, right: :dark }
    } else {
      Sky { left: :dark, right: :red }
    }
}

test "a burst of red still counts 4.9 seconds later, and not 5.1 seconds later" {
  var watch = Watch()
  for _ in 0..each(0, 100, 1000) { watch.step([]) }
  watch.step(flashes_of(100, :red))
  for _ in 0..294 { watch.step([]) }
  expect watch.sky().left == :red

  for _ in 0..12 { watch.step([]) }
  expect watch.sky().left == :dark
}

test "flashes add up over the five seconds" {
  var watch = Watch()
  for step in 1..=100 {
    expect watch.sky().left == :dark
    watch.step(flashes_of(1, :green))
    if step < 100 { watch.step([]) }
  }

  expect watch.sky().left == :green
}
