import random
import ./pace
import ./sun

test "a line is drawn inside the air at just those heights where a speck can collide" {
  line = each(0..line_count)
  for k in 0..=200 {
    height = summit(line) * min(k, 200 - k) / 100
    clearance = place(line, F32(k) / 200).clearance()
    expect if height < air.top { clearance < 0.0001 } else { clearance > -0.0001 }
  }
}

test "the lines are closer together where they meet the air than over the equator" {
  line = each(line_count / 2..line_count - 2)
  expect gap_to_next(line, 0.05) < gap_to_next(line, 0.5)
  expect gap_to_next(line, 0.95) < gap_to_next(line, 0.5)
}

fn gap_to_next(line: Line, along: F32) -> F32 {
  (place(line, along).point() - place(line + 2, along).point()).length()
}

test "a speck is placed above the air while it's trapped, and later just where it flashes" (
  seed: u16,
  line: Line,
) {
  var rng = random.new(seed)
  var speck = sun.new_speck(line, each(true, false), edit rng)
  for _ in 0..10 * pace.steps_per_second {
    _ = speck.fly(pace.stride(speck))
    expect place(speck.route.line, progress(speck)).clearance() > 0
  }

  speck.tip(speck.route.turn)
  while speck.energy > 0 {
    flash = speck.fly(pace.stride(speck)) else continue
    glint = globe.in_air(bearing_on_cap(flash.pole, across(flash.line)), F32(flash.height))
    expect (place(speck.route.line, progress(speck)).point() - glint.point()).length() < 0.001
    expect (glint.point().y < 0) == (flash.pole == :north)
  }
}
