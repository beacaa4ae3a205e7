import ./air { km }
import ./speck { Energy, Route }

fn trapped_speck(energy: Energy) -> Speck {
  Speck(5000, Route { line: 0, summit: 900 * km, turn: 400 * km }, :north, energy)
}

fn run_for(edit belt: Belt, seconds: Int) -> List<Flash> {
  var flashes = List<Flash>()
  for _ in 0..seconds * pace.steps_per_second { flashes.append(belt.step()) }
  flashes
}

test "only the speck that's tipped glows, and it leaves the belt once it's spent" {
  var belt = Belt()
  belt.add(trapped_speck(9))
  belt.add(trapped_speck(30))
  expect run_for(edit belt, 10).is_empty()

  belt.tip(1, 400 * km)
  expect run_for(edit belt, 10).size == 30
  expect belt.light == Tally { red: 5, green: 20, violet: 5 }
  expect belt.specks.size == 1 and belt.energy() == 9 and belt.received == 39
}

test "a speck that reaches the air's first collision is spent in the end, and never hangs" {
  var belt = Belt()
  belt.add(trapped_speck(each(1, 5, 32)))
  belt.tip(0, each(86, 150, 300, 900) * km)

  // The shallowest dip costs one unit a bounce, so it can take 32 bounces of about five seconds.
  _ = run_for(edit belt, 170)
  expect belt.specks.is_empty()
}

test "a speck with more energy moves faster, and each slows down where the field tightens" {
  var fast = trapped_speck(30)
  at_the_equator = pace.stride(fast)
  expect at_the_equator > 2 * pace.stride(trapped_speck(2))

  for _ in 0..12 { _ = fast.fly(40 * km) }
  expect pace.stride(fast) < at_the_equator / 4
}
