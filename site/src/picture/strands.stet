// What wires and cords have in common: a thin line along a curve, with pulses running on it.
import shading { Camera2d, Rgb, Vec2, Vec4, exp, fract, mix, random, smoothstep, white }
import ../callers { Attempt }
import ../clock { Tick }

// A pixel's place on a strand, in the map's units.
pub data Spot { along: F32, across: F32 }

// A strand is a strip of triangles, whose corners go from side to side.
pub fn corner_count(segments: Size) -> Size { 2 * (segments + 1) }
pub fn progress(corner: Int, segments: Int) -> F32 { F32(corner / 2) / F32(segments) }

pub fn side(corner: Int) -> F32 {
  if corner % 2 == 0 { -1 } else { 1 }
}

// How much of a pixel a line covers. One that's thinner than a pixel is drawn wider and fainter.
pub fn coverage(across: F32, radius: F32, pixel_size: F32) -> F32 {
  blurred = max(radius, pixel_size * 0.7)
  exp(-(across / blurred).powi(2)) * radius / blurred
}

// The light of one call. `age` and `remaining` are in seconds, and `pitch`, from 0 to 1, gives each
// call a rhythm of its own.
pub data Voice { age: F32 = 0, remaining: F32 = 0, pitch: F32 = 0 }

pub fn Voice.of(attempt: Attempt, now: Tick) -> Voice {
  Voice {
    age: clock.seconds(now - attempt.starts),
    remaining: clock.seconds(attempt.ends - now),
    pitch: random(attempt.id),
  }
}

// A call fades out in its last moments.
pub fn Voice.strength(self) -> F32 { smoothstep(0, 0.4, @remaining) }

// Pulses run from the caller, each with a hot head and a tail.
pub fn Voice.light(self, color: Rgb, from_caller: F32) -> Rgb {
  spacing = mix(90, 150, @pitch)
  behind = fract((@age * mix(120, 80, @pitch) - from_caller) / spacing) * spacing
  front = smoothstep(0, 2.5, behind)
  flash = exp(-@age * 5)
  color * (0.42 + flash * 0.5 + front * exp(-behind / 18) * 1.7)
    + color.mix(white, 0.4) * (front * exp(-behind / 4) * 4)
}
