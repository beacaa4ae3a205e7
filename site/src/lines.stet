// The shape of the field lines when nothing disturbs them. They come in pairs, one on each side,
// and each pair arches over the pair before it.
import math { pi }
import shading { cos, mix, sin }
import ./air { Height }
import ./globe { Polar }
import ./side { Side }
import ./speck { Line, Pole, Speck, line_count }

const pair_count = line_count / 2

// How far from each pole the lines come down, in radians.
pub table cap_width(pole: Pole) -> F32 {
  :north => 1.05
  :south => 0.7
}

pub fn side_of(line: Line) -> Side {
  if line % 2 == 1 { :left } else { :right }
}

// The line's place in either polar cap, counted from the left. The highest arches land nearest to
// the pole.
pub fn column(line: Line) -> Int {
  if side_of(line) == :left { line / 2 } else { line_count - 1 - line / 2 }
}

// The same place, from -1 at the cap's left edge to 1 at its right.
pub fn across(line: Line) -> F32 { (F32(column(line)) + 0.5) / F32(pair_count) - 1 }

pub fn bearing_on_cap(pole: Pole, across_cap: F32) -> F32 {
  from_pole = across_cap * cap_width(pole)
  if pole == :north { return from_pole }
  if across_cap < 0 { -pi - from_pole } else { pi - from_pole }
}

// How far the line's arch stands above the air, in depths of the air.
fn rise(line: Line) -> F32 {
  outward = F32(line / 2) / F32(pair_count - 1)
  mix(0.3, 1.7, outward * (0.7 + 0.3 * outward))
}

// The distance along the line from the ground to the equator, in meters.
pub fn half_length(line: Line) -> F32 { F32(air.top) * (1 + rise(line) * pi / 2) }

pub fn summit(line: Line) -> Height { half_length(line).to_int_clamped(air.top, 10 * air.top) }

// How far the speck is along its line, from 0 on the ground in the north to 1 in the south.
pub fn progress(speck: Speck) -> F32 {
  from_ground = 0.5 * F32(speck.height) / F32(speck.route.summit)
  if speck.pole == :north { from_ground } else { 1 - from_ground }
}

// The line goes straight up through the air, arches over the equator, and comes straight down.
pub fn place(line: Line, along: F32) -> Polar {
  (across_cap, to_equator) = (across(line), half_length(line))
  (north, south) = (bearing_on_cap(:north, across_cap), bearing_on_cap(:south, across_cap))
  height = min(along, 1 - along) * 2 * to_equator
  if height <= F32(air.top) {
    return globe.in_air(if along < 0.5 { north } else { south }, height)
  }

  angle = (along * 2 * to_equator / F32(air.top) - 1) / rise(line)
  bearing = mix(north, south, 0.5 - 0.5 * cos(angle))
  depth = globe.air_depth(bearing)

  // The arches are stretched sideways, to fill a wide window.
  clearance = rise(line) * sin(angle) * (0.08 + 0.52 * depth + 0.66 * sin(bearing).powi(2))
  Polar { bearing, radius: 1 + depth + clearance }
}
