// The time of year and its light. Everything is colored by this, so that it looks like one place.
import math { tau }
import shading { Camera2d, Rgb, Vec2, noise, rgb, smoothstep, vec2 }

// `week` is the calendar's, with a fraction. `seconds` goes on even while the calendar is stopped.
// `pixel` is the size of one in meters. As `dusk` goes to 1, the garden dims to show the signal.
pub data Day { week: F32, seconds: F32, pixel: F32, dusk: F32 = 0 }

// Rises from 0 to 1 over the `ease` weeks after `from`, and falls again over those before `to`.
pub fn Day.during(self, from: F32, to: F32, ease: F32) -> F32 {
  weeks_in = (@week - from + 48) - ((@week - from + 48) / 48).floor() * 48
  smoothstep(0, ease, weeks_in) * smoothstep(to - from, to - from - ease, weeks_in)
}

pub fn Day.winter(self) -> F32 { @during(33, 51, 5) }

pub fn Day.autumn(self) -> F32 { @during(23, 38, 6) }

pub fn Day.snow(self) -> F32 { @during(39, 47.5, 2.5) }

pub fn Day.sunlight(self) -> Rgb {
  rgb(0.86, 0.78, 0.6).mix(rgb(1.0, 0.68, 0.36), @autumn()).mix(rgb(0.46, 0.46, 0.46), @winter())
}

pub fn Day.skylight(self) -> Rgb { rgb(0.36, 0.38, 0.46).mix(rgb(0.42, 0.5, 0.66), @winter()) }

// How a surface looks when `exposure` of the sun reaches it.
pub fn Day.lit(self, color: Rgb, exposure: F32) -> Rgb {
  color * (@skylight() + @sunlight() * exposure)
}

pub fn Day.dimmed(self, color: Rgb) -> Rgb { color.mix(color * rgb(0.1, 0.13, 0.24), @dusk) }

// How far from a branch its shadow falls. The sun is on the left, and highest in June.
pub fn Day.shadow_offset(self) -> Vec2 {
  vec2(0.05, -0.05 - 0.025 * ((@week - 15) / 48 * F32(tau)).cos())
}

// Gusts cross the garden from the left. This runs from about -1 to 1.
pub fn Day.breeze(self, at: Vec2) -> F32 {
  gust = noise(vec2(at.x * 0.5 - @seconds * 0.45, at.y * 0.3))
  (@seconds * 2.1 - at.x * 2.3 + at.y * 1.7).sin() * (0.25 + gust * gust)
}

// How much of a pixel a shape covers, given the distance to its edge, which is negative inside it.
pub fn Day.coverage(self, distance: F32) -> F32 {
  smoothstep(@pixel * 0.7, @pixel * -0.7, distance)
}

// Noise at three scales. Rotating by a long vector also scales, and hides the noise's grid.
pub fn mottle(at: Vec2) -> F32 {
  noise(at) * 0.55
    + noise(at.rotate(vec2(1.9, 1.2))) * 0.3
    + noise(at.rotate(vec2(-2.3, 4.6))) * 0.15
}

test "snow lies in January, and winter runs on over the year's end" {
  january = Day { week: 43, seconds: 0, pixel: 0.01 }
  expect january.snow() == 1 and january.winter() == 1 and january.autumn() == 0
  expect 0 < Day { ..january, week: 0.5 }.winter() < 1
  expect Day { ..january, week: 14 }.winter() == 0
}
