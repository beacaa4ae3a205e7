// All of the specks that the field holds, and an account of their energy.
import ./air { Height }
import ./pace
import ./speck { Flash, Speck }

pub const capacity = 1200

// Units of light, by color.
pub data Tally { red: Int = 0, green: Int = 0, violet: Int = 0 }

// `received` is all the energy that specks have ever brought, and `light` is all that they've
// given.
pub type Belt {
  pub readonly specks: List<Speck> = [],
  pub readonly received: Int = 0,
  pub readonly light: Tally = Tally {},
}
  // Every unit that came in is either still in a speck or has become light.
  claim @received == @specks.sum(energy_of) + @light.red + @light.green + @light.violet
  claim @specks.size <= capacity

fn energy_of(speck: Speck) -> Int { speck.energy }

pub fn Belt.new() -> Belt { Belt {} }

pub fn Belt.energy(self) -> Int { @specks.sum(energy_of) }

// A full belt turns the speck away.
pub fn Belt.add(edit self, speck: Speck) {
  claim if old @specks.size < capacity {
    @specks == old @specks + [speck]
  } else {
    identical(self, old self)
  }

  claim @light == old @light

  if @specks.size == capacity { return }
  @specks.push(speck)
  @received += speck.energy
}

// Tips one speck, and leaves the others as they were.
pub fn Belt.tip(edit self, index: Size, drop: Height) {
  require index < @specks.size
  claim @received == old @received and @light == old @light and @specks.size == old @specks.size
  claim every k, speck in old @specks {
    @specks[k] == if k == index { tipped(speck, drop) } else { speck }
  }

  @specks[index].tip(drop)
}

// Moves each speck by one step, drops those that are spent, and returns the light that they gave.
pub fn Belt.step(edit self) -> List<Flash> {
  claim @received == old @received
  claim @specks == (old @specks).map(flown).filter(speck => speck.energy > 0)
  claim result == (old @specks).filter_map(next_flash)
  claim result.size == old @energy() - @energy()
  claim if (old @specks).all(speck => speck.is_trapped()) {
    result.is_empty() and @specks.all(speck => speck.is_trapped())
  }

  claim if (old @specks).all(speck => speck.is_trapped() and speck.energy > 0) {
    @specks.size == old @specks.size
  }

  claim @light.red == old @light.red + result.count(flash => flash.color == :red)
  claim @light.green == old @light.green + result.count(flash => flash.color == :green)
  claim @light.violet == old @light.violet + result.count(flash => flash.color == :violet)

  var flashes = List<Flash>()
  for index in 0..@specks.size {
    invariant @specks == (old @specks)[..index].map(flown) + (old @specks)[index..]
    invariant flashes == (old @specks)[..index].filter_map(next_flash)

    stride = pace.stride(@specks[index])
    flash = @specks[index].fly(stride) else continue
    flashes.push(flash)
    match flash.color {
      :red => @light.red += 1
      :green => @light.green += 1
      :violet => @light.violet += 1
    }
  }

  @specks.retain(speck => speck.energy > 0)
  flashes
}

// A claim can't edit a speck, so these three tell it what would become of a copy.
fn tipped(speck: Speck, drop: Height) -> Speck {
  var twin = speck
  twin.tip(drop)
  twin
}

pub fn flown(speck: Speck) -> Speck {
  var twin = speck
  _ = twin.fly(pace.stride(speck))
  twin
}

fn next_flash(speck: Speck) -> Flash? {
  var twin = speck
  twin.fly(pace.stride(speck))
}
