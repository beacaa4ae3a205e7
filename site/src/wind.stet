// The solar wind, whose gusts squeeze the field now and then, once the viewer has turned them on.
import random { Rng }
import shading { smoothstep }

const gust_seconds = 8.0

// `age` is the time since the latest gust began, and the next begins when it reaches `period`.
pub type Wind { pub readonly is_on: Bool = false, age: F32 = 0, period: F32 = 0, strength: F32 = 0 }

pub fn Wind.new() -> Wind { Wind {} }

// A gust that's blowing stops at once. When the wind is turned on, a new one begins.
pub fn Wind.toggle(edit self) {
  @is_on = not @is_on
  @age = @period
}

pub fn Wind.step(edit self, seconds: F32, edit rng: Rng) {
  if not @is_on { return }
  @age += seconds

  // Most gusts are gentle, and a few are storms.
  if @age >= @period {
    self = Wind {
      is_on: true,
      period: F32(rng.between(14, 24)),
      strength: 0.05 + 0.2 * F32(rng.float()).powi(3),
    }
  }
}

pub fn Wind.pressure(self) -> F32 {
  if not @is_on { return 0 }
  @strength * smoothstep(0, 1.5, @age) * smoothstep(gust_seconds, gust_seconds - 3, @age)
}
