// All that's behind the tree: the sky, the wall and the ground.
import shading {
  Rgb, Vec2, floor, fract, noise, random, rgb, saturate, smoothstep, srgb, vec2, white,
}
import ./day { Day, mottle }

const wall_height: F32 = 2.4
pub const coping_top: F32 = 2.5
const brick_size = vec2(0.24, 0.08)

// `shadow` is how much of the sun the tree keeps from this place.
pub fn color_at(day: Day, at: Vec2, shadow: F32) -> Rgb {
  top = coping_top + day.snow() * (0.03 + noise(vec2(at.x * 5, 0)) * 0.025)
  soil_line = (noise(vec2(at.x * 14, 3)) - 0.5) * 0.025 + day.snow() * 0.03
  if at.y > top + day.pixel { return sky(day, at) }
  if at.y < soil_line - day.pixel { return ground(day, at) }

  clouds = smoothstep(0.25, 0.75, noise(at * 0.35 + vec2(day.seconds * -0.05, 0)))
  sun = (0.68 + 0.32 * clouds) * (1 - shadow * 0.82)
  if at.y > wall_height {
    return sky(day, at).mix(coping(day, at, sun), day.coverage(at.y - top))
  }

  wall(day, at, sun).mix(ground(day, at), day.coverage(at.y - soil_line))
}

fn sky(day: Day, at: Vec2) -> Rgb {
  height = smoothstep(2.3, 4.6, at.y)
  summer = srgb(0xcfe6ee).mix(srgb(0x5fa3dc), height)
  autumn = srgb(0xfbe0b4).mix(srgb(0x86aed0), height)
  winter = srgb(0xeadfdf).mix(srgb(0x9aabc6), height)
  clear = summer.mix(autumn, day.autumn()).mix(winter, day.winter())

  drift = vec2(at.x * 0.6 - day.seconds * 0.02, at.y * 1.9)
  cloud = mottle(drift)
  underside = smoothstep(0, 0.12, mottle(drift + vec2(-0.05, 0.12)) - cloud)
  cloudy = clear.mix(white.mix(clear, underside * 0.45), smoothstep(0.52, 0.72, cloud) * 0.9)
  far = treetops(day, at * 1.25 + vec2(9.3, -0.72), cloudy, clear, 0.5)
  treetops(day, at, far, clear, 0.13)
}

// A row of trees beyond the wall, which fade into the sky's color by `haze`.
fn treetops(day: Day, at: Vec2, behind: Rgb, air: Rgb, haze: F32) -> Rgb {
  if at.y > 3.2 { return behind }
  foliage = mottle(at * 11)
  var color = behind
  for neighbor in 0..2 {
    tree = floor(at.x / 0.7 - 0.5).to_int_clamped(-999, 999) + neighbor
    crown = vec2((F32(tree) + 0.5) * 0.7, 1.95 + random(tree +% 50) * 0.48)
    outward = (at - crown) / 0.52
    edge = outward.length() - 0.86 - foliage * 0.3
    turning = srgb(0xd09a30).mix(srgb(0xb0502a), random(tree))
    green = srgb(0x44703a).mix(srgb(0x71903c), random(tree +% 9))
    leaves = green.mix(turning, day.during(25, 39, 5)).mix(srgb(0x7a6f7c), day.winter())
    sunny = smoothstep(0.1, 1.2, outward.dot(vec2(-0.55, 0.6)) + foliage - 0.35)
    bareness = day.winter() * (1 - bare_twigs(outward) * smoothstep(0.1, -0.5, edge))
    color = color.mix(
      day.lit(leaves, sunny).mix(air, haze),
      smoothstep(0.02, -0.02, edge) * saturate(1 - bareness),
    )
  }

  color
}

// How much of the sky a leafless crown hides. Its twigs spread from low on its trunk.
fn bare_twigs(outward: Vec2) -> F32 {
  angle = outward.x.atan2(outward.y + 0.3) + noise(outward * 6) * 0.12
  0.45 + smoothstep(0.5, 0.8, noise(vec2(angle * 42, outward.length() * 3)))
}

fn coping(day: Day, at: Vec2, sun: F32) -> Rgb {
  seam = smoothstep(0.012, 0.003, (fract(at.x / 0.72 + 0.2) - 0.5).abs() * 0.72)
  stone = srgb(0xc9c0ac) * (0.7 + mottle(at * 16) * 0.45) * (1 - seam * 0.5)
  mossy = stone.mix(srgb(0x7f8a45), smoothstep(0.55, 0.75, mottle(at * vec2(4, 12))) * 0.7)
  snowline = coping_top + 0.01 - day.snow() * (0.02 + noise(vec2(at.x * 9, 5)) * 0.04)
  color = mossy.mix(rgb(1.15, 1.08, 0.98), day.coverage(snowline - at.y))
  day.lit(color, sun * (0.45 + 0.6 * smoothstep(wall_height, coping_top, at.y)))
}

// Old soft brick, with what's left of a coat of limewash.
fn wall(day: Day, at: Vec2, sun: F32) -> Rgb {
  worn = at + vec2(noise(at * 31) - 0.5, noise(at * 27 + vec2(5, 5)) - 0.5) * 0.005
  row = floor(worn.y / brick_size.y)
  along = worn.x / brick_size.x + row * 0.5
  within = (vec2(fract(along), fract(worn.y / brick_size.y)) - vec2(0.5, 0.5)) * brick_size
  corner = (within.abs() - brick_size * 0.5 + vec2(0.012, 0.012)).max(Vec2.zero())
  is_brick = day.coverage(corner.length() - 0.0075)

  grain = mottle(at * 38)
  clay = brick_color(floor(along).to_int_clamped(-999, 999) * 61 + row.to_int_clamped(0, 60))
  bare = srgb(0xcdb89c).mix(clay, is_brick) * (0.86 + grain * 0.28)
  limewash = smoothstep(0.3, 0.85, mottle(at * 1.1) + (grain - 0.5) * 0.35)
  washed = bare.mix(srgb(0xe0ceb4), 0.1 + limewash * 0.42)
  damp = smoothstep(0.45, 0, at.y - mottle(at * vec2(3, 1.5)) * 0.3)
  stained = washed.mix(washed * rgb(0.48, 0.55, 0.5), damp * 0.8)

  // Each brick shades the mortar below it, and the coping shades the top of the wall.
  recess = (1 - is_brick) * smoothstep(0, 0.01, within.y) * 0.15
    + (1 - is_brick) * smoothstep(0, -0.01, within.y) * 0.55
  eaves = smoothstep(wall_height - 0.1, wall_height - 0.06, at.y)
  day.lit(stained, sun * (1 - recess) * (1 - eaves * 0.9))
}

fn brick_color(brick: Int) -> Rgb {
  red = srgb(0xb06c50).mix(srgb(0xc48a66), random(brick))
  red.mix(srgb(0x966858), smoothstep(0.8, 1, random(brick +% 7001)))
}

// A bed of soil, and then a lawn.
fn ground(day: Day, at: Vec2) -> Rgb {
  clods = mottle(at * vec2(26, 60))
  soil = srgb(0x4e382a) * (0.45 + clods) * (0.6 + 0.4 * smoothstep(0, -0.08, at.y))
  blades = noise(at * vec2(110, 16)) * 0.5 + mottle(at * vec2(2, 7)) * 0.7
  green = srgb(0x5c7f3e).mix(srgb(0x8a9040), day.autumn() * 0.7).mix(srgb(0x66785a), day.winter())
  verge = -0.21 + noise(vec2(at.x * 90, 1)) * 0.035
  bare = soil.mix(green * (0.4 + blades * 0.75), day.coverage(at.y - verge))

  drifts = mottle(at * vec2(3, 12))
  snow = rgb(0.74, 0.76, 0.8).mix(rgb(1.22, 1.12, 0.98), drifts)
  day.lit(bare.mix(snow, smoothstep(0, 0.15, day.snow() * 1.15 - drifts * 0.8 - clods * 0.2)), 0.8)
}
