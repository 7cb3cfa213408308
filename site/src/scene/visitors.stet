// Bees, butterflies, a robin and the snow. They have no state, since the time says where they are.
import shading {
  Camera2d, Rgb, Vec2, floor, fract, noise, random, sin, smoothstep, srgb, vec2, white,
}
import ../rules/geometry { direction }
import ./backdrop { coping_top }
import ./cast { Cast }
import ./day { Day }
import ./leaves { Leaf }
import ./marks { Mark }
import ./stems { Stem }

pub fn add_to(edit cast: Cast, day: Day) {
  for k in 0..6 { add_bee(edit cast, k, day) }
  for k in 0..3 { add_butterfly(edit cast, k, day) }
  add_robin(edit cast, day)
}

// A place that wanders about the wall. Each seed takes a different path.
fn wander(seed: Int, time: F32) -> Vec2 {
  lane = F32(seed) * 7.3
  vec2(noise(vec2(time, lane)) * 6 - 3, noise(vec2(lane + 40, time * 1.3)) * 2.3)
}

fn ball(at: Vec2, span: Vec2, radius: F32, color: Rgb, opacity: F32 = 1) -> Stem {
  Stem { from: at, to: at + span, radii: vec2(radius, radius), color, opacity }
}

fn add_bee(edit cast: Cast, bee: Int, day: Day) {
  opacity = day.during(3, 11, 1)
  at = wander(bee, day.seconds * 0.13) + direction(day.seconds * 260 + F32(bee) * 90) * 0.025
  cast.props.push(ball(at + vec2(0, 0.012), vec2(0.004, 0.004), 0.007, white, opacity * 0.7))
  cast.props.push(ball(at - vec2(0.009, 0), vec2(0.018, 0), 0.008, srgb(0x2a2014), opacity))
  cast.props.push(ball(at - vec2(0, 0.004), vec2(0, 0.008), 0.0045, srgb(0xf4bc20), opacity))
}

fn add_butterfly(edit cast: Cast, butterfly: Int, day: Day) {
  opacity = day.during(11, 29, 2)
  beat = day.seconds * 13 + F32(butterfly)
  base = wander(butterfly + 20, day.seconds * 0.09) + vec2(0, sin(beat * 0.37) * 0.04)
  color = if butterfly == 0 { srgb(0x8cc0ff) } else { srgb(0xfff8d0) }
  for angle in [F32(-120), F32(-55), F32(55), F32(120)] {
    span =
      direction(angle) * vec2(0.25 + sin(beat).abs() * 0.75, 1) * (0.062 - angle.abs() * 0.0002)
    cast.leaves.push(Leaf { base, span, width: 0.85, color, opacity, veins: 0 })
  }
}

// It perches on the coping, and every few seconds hops a little way along.
fn add_robin(edit cast: Cast, day: Day) {
  turn = floor(day.seconds / 3.5)
  (from, to) = (perch(turn), perch(turn + 1))
  hop = smoothstep(0.88, 1, fract(day.seconds / 3.5))
  feet = vec2(from + (to - from) * hop, coping_top + day.snow() * 0.04 + hop * (1 - hop) * 0.4)
  facing = vec2(if to < from { -1 } else { 1 }, 1)
  (brown, red) = (srgb(0x7c6244), srgb(0xf06428))
  flick = smoothstep(0.8, 1, sin(day.seconds * 2.7)) * 0.025
  for (at, span, radius, color) in [
    (vec2(0, 0), vec2(-0.004, 0.03), F32(0.002), brown * 0.3),
    (vec2(-0.03, 0.052), vec2(-0.05, 0.012 + flick), F32(0.007), brown * 0.7),
    (vec2(-0.012, 0.052), vec2(0.018, 0.006), F32(0.03), brown),
    (vec2(0.04, 0.09), vec2(0.02, -0.002), F32(0.003), brown * 0.2),
    (vec2(0.02, 0.088), vec2(0.004, 0.002), F32(0.021), brown),
    (vec2(0.019, 0.058), vec2(0.009, 0.022), F32(0.018), red),
    (vec2(0.029, 0.094), vec2(0, 0), F32(0.0035), brown * 0.02),
  ] {
    cast.props.push(ball(feet + at * facing, span * facing, radius, color))
  }
}

fn perch(turn: F32) -> F32 { noise(vec2(turn * 0.22, 3.5)) * 3 - 1.5 }

pub fn add_snow(edit lights: List<Mark>, day: Day, camera: Camera2d) {
  heaviness = day.during(37.5, 45.5, 2)
  for k in 0..(heaviness * 300).to_int_clamped(0, 300) {
    nearness = random(k * 3)
    across = random(k * 3 + 1) + sin(day.seconds * 0.9 + F32(k)) * 0.008 + day.seconds * 0.01
    down = random(k * 3 + 2) + day.seconds * (0.06 + nearness * 0.08)
    at = camera.top_left + vec2(fract(across), fract(down)) * camera.size
    lights.push(marks.spot(:glow, at, 0.003 + nearness * 0.006, white, heaviness * 0.85))
  }
}
