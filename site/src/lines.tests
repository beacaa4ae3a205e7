test "a line is drawn inside the air at just those heights where a speck can collide" {
  line = each(0..line_count)
  for k in 0..=200 {
    height = summit(line) * min(k, 200 - k) / 100
    clearance = place(line, F32(k) / 200).clearance()
    expect if height < air.top { clearance < 0.0001 } else { clearance > -0.0001 }
  }
}

test "the lines are closer together where they meet the air than over the equator" {
  line = each(line_count / 2..line_count - 2)
  expect gap_to_next(line, 0.05) < gap_to_next(line, 0.5)
  expect gap_to_next(line, 0.95) < gap_to_next(line, 0.5)
}

fn gap_to_next(line: Line, along: F32) -> F32 {
  (place(line, along).point() - place(line + 2, along).point()).length()
}
