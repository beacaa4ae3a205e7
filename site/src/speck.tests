fn speck_turning_at(turn: Height, energy: Energy, seed: Size = 7000) -> Speck {
  Speck(seed, Route { line: 3, summit: 1000 * km, turn }, :north, energy)
}

fn fly_for(edit speck: Speck, steps: Int) -> List<Flash> {
  var flashes = List<Flash>()
  for _ in 0..steps {
    if speck.fly(10 * km) is some(flash) { flashes.push(flash) }
  }

  flashes
}

test "a trapped speck turns back over one pole, and then over the other" {
  var speck = speck_turning_at(400 * km, 20)
  expect fly_for(edit speck, 60).is_empty()
  expect speck.pole == :north and speck.height == 400 * km and not speck.is_falling

  expect fly_for(edit speck, 120).is_empty()
  expect speck.pole == :south and speck.height == 400 * km and not speck.is_falling
}

test "a speck that turns back at the very top of the air stays dark" {
  var speck = speck_turning_at(air.top, most_energy, seed: 0)
  expect fly_for(edit speck, 1000).is_empty()

  speck.tip(1)
  expect not fly_for(edit speck, 1000).is_empty()
}

test "a diving speck spends all of its energy, and a faster one gets deeper" {
  (energy, seed) = (each(1..most_energy), each(0, 7000, 19_999))
  var slower = speck_turning_at(0, energy, seed), faster = speck_turning_at(0, energy + 1, seed)
  expect fly_for(edit slower, 200).size == energy
  expect fly_for(edit faster, 200).size == energy + 1
  expect faster.height < slower.height
}

test "a fast speck glows mostly green" {
  energy = each(12..=most_energy)
  var speck = speck_turning_at(0, energy, each(0, 7000, 19_999))
  expect fly_for(edit speck, 200).count(flash => flash.color == :green) > energy / 2
}

test "the fastest speck passes through red and green to violet" {
  var speck = speck_turning_at(0, most_energy)
  flashes = fly_for(edit speck, 200)
  expect Color.all.map(color => flashes.count(flash => flash.color == color)) == [5, 20, 7]
}

test "a speck that only grazes the air leaves a little red at each pole" {
  var speck = speck_turning_at(280 * km, 20)
  flashes = fly_for(edit speck, 250)
  expect flashes.map(flash => flash.pole) == [:north, :north, :south, :south]
  expect flashes.all(flash => flash.color == :red) and speck.energy == 16
}

test "a tipped speck stays where it was, and comes down on its own line" {
  var speck = speck_turning_at(400 * km, 20)
  _ = fly_for(edit speck, 70)
  speck.tip(150 * km)
  expect speck.route == Route { line: 3, summit: 1000 * km, turn: 250 * km }
  expect speck.pole == :north and speck.height == 500 * km and not speck.is_falling
  expect fly_for(edit speck, 150).map(flash => flash.line) == [3, 3, 3, 3]
}
