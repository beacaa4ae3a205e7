import ./air
import ./speck { Pole, Route, Speck }

fn flashes_over(pole: Pole, count: Size) -> List<Flash> {
  var speck = Speck(0, Route { line: 0, summit: air.top, turn: 0 }, pole, 1)
  List.filled(count, speck.fly(1000) else panic("the speck missed the air"))
}

test "each egg hatches once, on the very unit of light that it needs" {
  var nest = Nest()
  for (more, species) in [
    (7000, Species.horned),
    (13_000, Species.crested),
    (25_000, Species.long_neck),
  ] {
    expect nest.light_wanted() == more
    expect nest.bask(flashes_over(:north, more - 1)) is none
    expect nest.bask(flashes_over(:north, 1))?.species == species
  }

  expect nest.bask(flashes_over(:north, 50_000)) is none
  expect nest.light_wanted() is none and nest.shells().is_empty()
}

test "light over the south pole doesn't warm the eggs" {
  var nest = Nest()
  expect nest.bask(flashes_over(:south, 8000)) is none
  expect nest.light_wanted() == 7000
}
