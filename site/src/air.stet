// The polar air: how high it reaches, how thick it is, and what color it glows at each height.

pub const km = 1000

// A height above the ground, in whole meters, measured along a field line.
pub type Height = Int where 0 <= it <= 10_000 * km

// At this height and above, there's nothing for a speck to hit.
pub const top = 320 * km

// Even in the thinnest air, a falling speck goes no farther than this between collisions.
pub const longest_gap = 20 * km

// Oxygen glows red where it's thin and green where it's thicker. Below that, nitrogen glows violet.
pub type Color = red | green | violet

pub fn color_at(height: Height) -> Color {
  if height >= 220 * km { :red } else if height >= 100 * km { :green } else { :violet }
}

// How far a speck falls from a collision at this height to its next. The air thickens on the way
// down, so a fast speck gives most of its light near the end of its dive.
pub fn gap_below(height: Height) -> Int {
  claim 0 < result <= longest_gap

  if height >= 220 * km { return longest_gap }
  if height >= 160 * km { return 10 * km }
  if height >= 100 * km { 4 * km } else { 2 * km }
}
