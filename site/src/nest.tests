const darkness = Sky { left: :dark, right: :dark }

// Returns the hatchlings.
fn bask_for(edit nest: Nest, sky: Sky, steps: Int) -> List<Species> {
  var hatched = List<Species>()
  for _ in 0..steps {
    if nest.bask(sky) is some(hatchling) { hatched.push(hatchling.species) }
  }

  hatched
}

test "an egg warms under its wish, cools under any other sky, and hatches at twelve seconds" {
  var nest = Nest(1)
  wish = Sky { left: :green, right: :green }
  expect bask_for(edit nest, Sky { left: :red, right: :red }, 20 * 60) == [] and nest.warmth == 0
  expect bask_for(edit nest, wish, 8 * 60) == []
  half_right = each(Sky { left: :green, right: :dark }, Sky { left: :red, right: :green })
  expect bask_for(edit nest, half_right, 3 * 60) == [] and nest.warmth == 5 * 60

  expect bask_for(edit nest, wish, 7 * 60 - 1) == []
  expect bask_for(edit nest, wish, 1) == [:horned]
  expect nest.warmth == 0 and nest.eggs.size == 2
}

// The wishes of a night's eggs, as they're met one after another.
fn wishes_on(night: Night) -> List<Text> {
  var nest = Nest(night), met = List<Text>(), hatched = List<Species>()
  while nest.wish() is some(wish) {
    met.push("{wish.left.name}, {wish.right.name}")
    expect bask_for(edit nest, darkness, 20 * 60) == []
    hatched.append(bask_for(edit nest, wish, 12 * 60))
  }

  expect hatched == [:horned, :crested, :long_neck]
  met
}

test wishes_on {
  1   => ["green, green", "red, red", "green, dark"]
  2   => ["dark, green", "red, red", "green, red"]
  3   => ["red, green", "green, dark", "green, green"]
  4   => ["green, green", "red, red", "green, dark"]
  302 => ["dark, green", "red, red", "green, red"]
}

test "an empty nest stays cold under any sky" (left: Look, right: Look) {
  var nest = Nest(1)
  while nest.wish() is some(wish) { _ = nest.bask(wish) }
  expect bask_for(edit nest, Sky { left, right }, 13 * 60) == []
  expect nest.warmth == 0 and nest.eggs.is_empty() and nest.hatching is none
}

// The first egg's wish after these presses, such as "LLR".
fn wish_after(presses: Str) -> Text {
  var nest = Nest(1)
  for press in presses.bytes {
    nest.change_wish(if press == 'L' { :left } else { :right })
  }

  wish = nest.wish() else panic("every egg has hatched")
  "{wish.left.name}, {wish.right.name}"
}

test wish_after {
  "L"    => "dark, green"
  "LL"   => "red, green"
  "LLL"  => "green, green"
  "R"    => "green, dark"
  "RR"   => "green, red"
  "RRR"  => "green, green"
  "LLR"  => "red, dark"
  "LLRR" => "red, red"
  // Beside a dark half, green goes straight on to red.
  "LR"   => "dark, red"
  "LRR"  => "dark, green"
  "RL"   => "red, dark"
  "RLL"  => "green, dark"
}

test "after any changes, darkness doesn't warm the egg, and its wish takes twelve seconds" (
  first: Side,
  others: List<Side>,
) {
  var nest = Nest(1)
  expect bask_for(edit nest, Sky { left: :green, right: :green }, 12 * 60 - 1) == []
  for side in [first] + others { nest.change_wish(side) }
  expect nest.warmth == 0
  expect bask_for(edit nest, darkness, 60) == [] and nest.warmth == 0

  wish = nest.wish() else panic("every egg has hatched")
  expect bask_for(edit nest, wish, 12 * 60 - 1) == []
  expect bask_for(edit nest, wish, 1) == [:horned]
  expect nest.eggs == Nest(1).eggs[1..]
}
