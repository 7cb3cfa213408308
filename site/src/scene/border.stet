// The flowers at the foot of the wall, which tell the time of year. They're only scenery.
import shading { Camera2d, Rgb, Vec2, floor, random, smoothstep, srgb, vec2 }
import ../rules/geometry { direction }
import ./blossom { Flower }
import ./cast { Cast }
import ./day { Day }
import ./leaves { Leaf }

const spacing: F32 = 0.31

const dark_strap = srgb(0x3e7440)
const pale_strap = srgb(0x7aa85c)
const dark_sage = srgb(0x4c6e50)
const pale_sage = srgb(0x93ad8c)
const frost = srgb(0xe8eef8)
const deep_lavender = srgb(0x6a4cb8)
const pale_lavender = srgb(0xb09ae8)

pub fn add_to(edit cast: Cast, day: Day, camera: Camera2d) {
  half_width = camera.top_left.x.abs() + camera.size.x
  plants_a_side = (half_width / spacing).to_int_clamped(0, 24)
  for k in -plants_a_side..=plants_a_side {
    seed = k * 1000 + 50_000
    foot = vec2((F32(k) + random(seed) * 0.5 - 0.25) * spacing, -0.04 - random(seed + 1) * 0.1)

    // The ground is kept clear round the trunk, and tall plants stand beyond the wires.
    if k.abs() < 2 { continue }
    if k.abs() > 7 and k % 3 != 0 { add_hollyhock(edit cast, foot, seed, day) }
    if k % 2 == 0 {
      add_daffodils(edit cast, foot, seed, day)
    } else {
      add_lavender(edit cast, foot, seed, day)
    }
  }
}

fn blade(base: Vec2, span: Vec2, width: F32, color: Rgb) -> Leaf {
  Leaf { base, span, width, color, veins: 0 }
}

fn add_daffodils(edit cast: Cast, foot: Vec2, seed: Int, day: Day) {
  (grown, open) = (day.during(45, 63, 3.5), day.during(47, 57, 1.5))
  if grown == 0 { return }
  for k in 0..13 {
    luck = random(seed + 10 + k)
    base = foot + vec2(F32(k - 6) * 0.009, 0)
    span = direction(F32(k - 6) * 5 + luck * 10 - 5 + day.breeze(base) * 3) * (0.15 + luck * 0.14)
      * grown
    cast.leaves.push(blade(base, span, 0.07, dark_strap.mix(pale_strap, random(seed + 30 + k))))
    if k % 3 == 0 and open > 0 {
      (petals, heart) = (srgb(0xffe450), srgb(0xf08c14))
      cast.flowers.push(Flower {
        at: base + span,
        radius: 0.032 * open,
        turn: luck * 6,
        petals,
        heart,
      })
    }
  }
}

fn add_lavender(edit cast: Cast, foot: Vec2, seed: Int, day: Day) {
  (tall, bloom) = (day.during(7, 38, 6), day.during(12, 33, 4))
  size = 0.8 + random(seed + 2) * 0.4
  for k in 0..30 {
    luck = random(seed + 10 + k)
    way = direction((random(seed + 50 + k) - 0.5) * 130 + day.breeze(foot) * (2 + tall * 3))
    base = foot + vec2(way.x * 0.07, 0)
    color = dark_sage.mix(pale_sage, luck).mix(frost, day.snow() * luck)
    cast.leaves.push(blade(base, way * (0.1 + luck * 0.06 + tall * 0.04) * size, 0.13, color))
    if bloom == 0 { continue }

    stalk = (way + vec2(0, 0.5)).normalize_or_zero() * (0.14 + luck * 0.13) * size * tall
    cast.leaves.push(blade(base, stalk, 0.025, color))
    cast.leaves.push(
      blade(base + stalk * 0.9, stalk * 0.3 * bloom, 0.3, deep_lavender.mix(pale_lavender, luck))
    )
  }
}

fn add_hollyhock(edit cast: Cast, foot: Vec2, seed: Int, day: Day) {
  grown = day.during(4, 39, 9)
  if grown == 0 { return }
  tip = foot
    + direction(random(seed + 3) * 10 - 5 + day.breeze(foot) * 0.9) * (1 + random(seed + 4) * 0.7)
      * grown
  green = srgb(0x3c7034).mix(srgb(0x96903c), day.autumn())
  petals = srgb(0xd84878).mix(srgb(0xffe4e0), floor(random(seed + 5) * 3) / 2)
  cast.leaves.push(blade(foot, tip - foot, 0.014, green))
  for k in 0..26 {
    (height, luck) = (F32(k) / 26, random(seed + 100 + k))
    (at, side) = (foot.mix(tip, height), F32(k % 2 * 2 - 1))
    span = direction(side * (50 + luck * 45) + day.breeze(at) * 6)
      * (0.22 * (1 - height).powi(2) + 0.03) * grown
    cast.leaves.push(Leaf { base: at, span, width: 0.7, color: green * (0.7 + luck * 0.8) })

    // The flowers open from the bottom of the spike to the top.
    open = day.during(10 + height * 6, 28 + height * 5, 2) * smoothstep(0.3, 0.4, height)
    if open > 0 {
      radius = (0.07 - height * 0.045) * open
      cast.flowers.push(Flower {
        at: at + vec2(side * luck * 0.05, 0),
        radius,
        turn: luck * 6,
        petals,
        heart: srgb(0xf0d060),
      })
    }
  }
}
