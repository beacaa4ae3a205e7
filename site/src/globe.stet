// Where things are around the planet. Its center is at (0, 0), its radius is 1 and y runs down, so
// the north pole is at (0, -1).
import shading { Vec2, cos, sin, sqrt, vec2 }
import ./air

// A place as it's seen from the planet's center. The bearing is in radians, clockwise from north.
pub data Polar { bearing: F32, radius: F32 }

pub fn Polar.of(at: Vec2) -> Polar { Polar { bearing: at.x.atan2(-at.y), radius: at.length() } }

pub fn upward(bearing: F32) -> Vec2 { vec2(sin(bearing), -cos(bearing)) }

pub fn Polar.point(self) -> Vec2 { upward(@bearing) * @radius }

// The air is drawn far deeper than it really is, and deepest over the forest in the north.
pub fn air_depth(bearing: F32) -> F32 {
  northness = max(0.5 + 0.5 * cos(bearing), 0)
  0.22 + 1.22 * northness * sqrt(northness)
}

// The place in the air that's this many meters above the ground.
pub fn in_air(bearing: F32, height: F32) -> Polar {
  Polar { bearing, radius: 1 + air_depth(bearing) * height / F32(air.top) }
}

// How far this place is beyond the top of the air. It's negative inside.
pub fn Polar.clearance(self) -> F32 { @radius - 1 - air_depth(@bearing) }
