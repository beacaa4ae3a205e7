// The rows of snowy hills on the planet's face. Trees and dinosaurs stand along their crests.
import shading { Vec2, sin, vec2 }
import ./globe

// Each crest is part of a circle. The skyline is the planet's own edge, and nearer rows are
// flatter. A crest runs as far as `reach` on each side of its top, and dinosaurs walk `footing`
// below it.
pub table Row | top: F32 | radius: F32 | reach: F32 | footing: F32 {
  skyline     | -1       | 1           | 1.55       | 0.04
  ridge       | -0.8     | 1.25        | 1.1        | 0.08
  shore       | -0.56    | 1.9         | 0.98       | 0.03
  meadow      | -0.12    | 3.5         | 0.98       | 0.19
  coast       | 0.22     | 12          | 0.93       | 0.1
}

fn Row.center(self) -> Vec2 { vec2(0, @top + @radius) }

fn Row.drift(self, along: F32) -> F32 {
  0.013 * sin(along * 5.5 + @top * 17) + 0.005 * sin(along * 13 + @top * 40)
}

// The point of the crest that's this far to the right of its top.
pub fn Row.point(self, along: F32) -> Vec2 { @center() + @up(along) * (@radius + @drift(along)) }

pub fn Row.up(self, along: F32) -> Vec2 { globe.upward(along / @radius) }

// How far a place is below the crest.
pub fn Row.depth(self, at: Vec2) -> F32 {
  place = globe.Polar.of(at - @center())
  @radius + @drift(place.bearing * @radius) - place.radius
}
