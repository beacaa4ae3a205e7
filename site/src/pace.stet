// How fast a speck moves along its line. None of the proved rules depends on these numbers.
import ./air { km }
import ./speck { Speck, Stride, longest_stride }

pub const steps_per_second = 60
pub const step_seconds = 1.0 / 60.0

// The speck's speed over the equator, in meters a second.
pub fn top_speed(speck: Speck) -> F64 { F64(speck.energy).sqrt() * F64(90 * km) + F64(130 * km) }

// A speck slows down evenly as the field tightens, as a ball does that rolls up a slope. This is
// how much speed it loses in a second.
pub fn braking(speck: Speck) -> F64 {
  top_speed(speck).powi(2) / (2.0 * F64(max(speck.route.summit - speck.route.turn, km)))
}

pub fn speed(speck: Speck) -> F64 {
  (2.0 * braking(speck) * F64(speck.height - speck.route.turn)).sqrt()
}

// How far it goes in one step. That's never nothing, or it would hang where it turns.
pub fn stride(speck: Speck) -> Stride {
  (speed(speck) / F64(steps_per_second)).to_int_clamped(100, longest_stride)
}
