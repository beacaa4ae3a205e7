// What becomes of a speck over many steps. The page never calls these functions. They fly one speck
// as `Belt.step` is proved to fly each of its own, so that claims can cover a whole journey.
import ./air { Color, km }
import ./pace
import ./speck { Flash, Speck }

// Even the fastest speck is spent before it falls this low.
pub const deep = 80 * km

// It has all of its energy, and has been tipped so far that it will be spent before it turns back.
spec fn is_diving(speck: Speck) -> Bool {
  speck.shone == 0 and speck.energy > 0 and speck.route.turn <= deep
}

// The height of a dive's collision, given that of its first, and how many came before this one.
spec fn hit_height(first: Int, earlier: Int) -> Int {
  require 300 * km <= first < 320 * km and earlier >= 0
  claim lowest_hit(earlier) * km <= result < highest_hit(earlier) * km

  if earlier == 0 { return first }
  last = hit_height(first, earlier - 1)
  if last >= 220 * km { return last - 20 * km }
  if last >= 160 * km { return last - 10 * km }
  if last >= 100 * km { last - 4 * km } else { last - 2 * km }
}

// Wherever the first collision is, a later one is between these two heights, in kilometers.
spec fn lowest_hit(earlier: Int) -> Int {
  max(max(300 - 20 * earlier, 250 - 10 * earlier), max(190 - 4 * earlier, 144 - 2 * earlier))
}

spec fn highest_hit(earlier: Int) -> Int {
  max(max(320 - 20 * earlier, 270 - 10 * earlier), max(204 - 4 * earlier, 152 - 2 * earlier))
}

pub data Dive { flashes: List<Flash>, ends_at: Int }

spec fn Dive.units(self, color: Color) -> Int { @flashes.count(flash => flash.color == color) }

// Flies a diving speck until it's spent, from wherever it is on its line.
pub fn dive(start: Speck) -> Dive {
  proved require is_diving(start)
  claim terminates
  claim never panics
  claim result.flashes.size == start.energy
  claim result.ends_at == hit_height(start.next_hit, start.energy - 1)

  // Five units take it through the red, and any more take it below.
  claim result.units(:red) == min(start.energy, 5)
  claim (result.ends_at >= 220 * km) == (start.energy <= 5)

  // The sun's fast specks have 14 units or more. They dive deep, and glow mostly green.
  claim if start.energy >= 14 {
    result.ends_at < 160 * km and 2 * result.units(:green) > start.energy
  }

  var speck = start, flashes = List<Flash>()
  while speck.energy > 0 {
    invariant speck.route == start.route and speck.carried == start.energy
    invariant flashes.size == speck.shone
    invariant speck.next_hit == hit_height(start.next_hit, speck.shone)
    invariant speck.shone == 0 or speck.is_falling
    invariant speck.energy > 0 or speck.height == hit_height(start.next_hit, speck.shone - 1)
    invariant speck.seed == start.seed
    invariant flashes.count(flash => flash.color == :red) == min(speck.shone, 5)
    invariant flashes.count(flash => flash.color == :green) >= min(speck.shone - 5, 18)
    decreases (speck.energy, way_to_the_ground(speck))

    if speck.fly(pace.stride(speck)) is some(flash) { flashes.push(flash) }
  }

  Dive { flashes, ends_at: speck.height }
}

spec fn way_to_the_ground(speck: Speck) -> Int {
  if speck.is_falling { speck.height } else { 2 * speck.route.summit - speck.height + 1 }
}

// Specks first meet the air at different heights, which can make up for as many as three units.
pub proof fn a_faster_speck_dives_deeper(slower: Speck, faster: Speck) {
  require is_diving(slower) and is_diving(faster)
  require faster.energy - slower.energy >= if faster.next_hit == slower.next_hit { 1 } else { 4 }
  claim dive(faster).ends_at < dive(slower).ends_at

  hits_descend(slower.next_hit, slower.energy - 1, faster.energy - 1)
}

proof fn hits_descend(first: Int, earlier: Int, later: Int) {
  require 300 * km <= first < 320 * km and 0 <= earlier < later
  claim hit_height(first, later) < hit_height(first, earlier)

  if earlier < later - 1 { hits_descend(first, earlier, later - 1) }
}

// Flies a trapped speck from one turn to its next, which is as high, and over the other pole.
pub fn bounce(start: Speck) -> Speck {
  proved require start.is_trapped() and start.energy > 0 and not start.is_falling
  claim terminates
  claim never panics
  claim result.pole != start.pole and result.height == start.route.turn and not result.is_falling
  claim result.route == start.route and result.energy == start.energy

  var speck = start
  while speck.pole == start.pole or speck.is_falling {
    invariant if speck.pole == start.pole { not speck.is_falling }
    decreases if speck.pole == start.pole or speck.is_falling {
      1 + way_to_the_ground(speck)
    } else {
      0
    }

    _ = speck.fly(pace.stride(speck))
  }

  speck
}
