// Everything that's drawn as a round rod: wood, buds, twine and wire.
import graphics { Fragment }
import shading { Quad, Rgb, Rgba, Vec2, mix, noise, saturate, smoothstep, sqrt, srgb, vec2, white }
import ../rules/wire { Wire }
import ./day { Day }
import ./pose { Twig }

// `roughness` runs from 0 for a smooth skin to 1 for furrowed bark. A rooted stem goes into the
// soil.
pub data Stem {
  from: Vec2,
  to: Vec2,
  radii: Vec2,
  color: Rgb,
  roughness: F32 = 0,
  opacity: F32 = 1,
  is_rooted: Bool = false,
}

const soft_green = srgb(0x93b83e)
const young_bark = srgb(0x5e3a26)
const old_bark = srgb(0x51443a)
const fresh_cut = srgb(0xf2dfb0)
const notch_orange = srgb(0xff7018)
const fruit_bud_rose = srgb(0xe0508c)
const twine = srgb(0xf0dc9c)
const iron = srgb(0x30343a)

pub fn add_wire(edit stems: List<Stem>, wire: Wire) {
  stems.push(Stem { from: wire.from, to: wire.to, radii: vec2(0.0035, 0.0035), color: iron })
  eyes = (wire.length() / 0.7).ceil().to_int_clamped(1, 9)
  for k in 1..=eyes {
    at = wire.from.mix(wire.to, F32(k) / F32(eyes))
    stems.push(Stem { from: at, to: at, radii: vec2(0.011, 0.011), color: iron * 1.6 })
  }
}

pub fn add_wood(edit stems: List<Stem>, twig: Twig, opacity: F32) {
  look = twig.look
  roughness = smoothstep(0.012, 0.03, look.radius)
  color = soft_green.mix(young_bark.mix(old_bark, roughness), look.hardness)
  radii = vec2(twig.base_radius, look.radius)
  stems.push(Stem {
    from: twig.from,
    to: twig.to,
    radii,
    color,
    roughness,
    opacity,
    is_rooted: twig.height == 0,
  })
}

// The small things on a joint, which go over all the wood.
pub fn add_details(edit stems: List<Stem>, twig: Twig, opacity: F32) {
  (limb, look) = (twig.limb, twig.look)
  if limb.side is :closed {
    stems.push(
      knob(twig.bud(), twig.outward() + twig.direction(), 0.009, young_bark, opacity * look.grown)
    )
  }

  if limb.side is :tip(sap) {
    size = 0.022 + F32(sap) * 0.0002
    stems.push(knob(twig.bud(), twig.outward() + twig.direction(), size, soft_green * 1.3, opacity))
  }

  if limb.ahead is :tip(_) {
    stems.push(
      knob(
        twig.to,
        twig.direction(),
        0.02,
        (soft_green * 1.3).mix(young_bark * 1.8, look.hardness),
        opacity,
      )
    )
  }

  if limb.wood.spur is not :bare {
    radii = vec2(0.006, 0.009)
    stems.push(Stem { from: twig.to, to: spur_end(twig), radii, color: young_bark, opacity })
  }

  if limb.wood.has_fruit_bud {
    radii = vec2(0.013, 0.007)
    stems.push(Stem {
      from: twig.bud() + twig.outward() * 0.006,
      to: spur_end(twig),
      radii,
      color: fruit_bud_rose,
      opacity,
    })
  }

  if limb.wood.is_notched { stems.push(notch(twig, opacity)) }

  if limb.ahead is :closed and limb.side is not :joint {
    stems.push(band(twig, twig.to + twig.direction() * look.radius * 0.7, 0.6, fresh_cut, opacity))
  }

  if limb.wood.tie is not none and twig.height % 4 == 3 {
    stems.push(band(twig, twig.from.mix(twig.to, 0.5), 1.05, twine, opacity * look.grown))
  }
}

// A spur stands up from its branch, and carries the blossom and the fruit.
pub fn spur_end(twig: Twig) -> Vec2 {
  twig.to + twig.outward() * (twig.look.radius + 0.022) * twig.look.hardness
}

// A wedge out of the bark, just beyond the bud.
pub fn notch(twig: Twig, opacity: F32) -> Stem {
  (middle, edge) = (twig.to + twig.direction() * 0.024, twig.outward() * twig.look.radius)
  Stem {
    from: middle + edge * 0.7,
    to: middle - edge * 0.6,
    radii: vec2(0.011, 0.003),
    color: notch_orange,
    opacity,
  }
}

fn knob(at: Vec2, way: Vec2, length: F32, color: Rgb, opacity: F32) -> Stem {
  radii = vec2(0.003 + length * 0.25, 0.002)
  Stem { from: at, to: at + way.normalize_or_zero() * length, radii, color, opacity }
}

// A strip across the wood, which is `width` times as wide as the wood is.
fn band(twig: Twig, at: Vec2, width: F32, color: Rgb, opacity: F32) -> Stem {
  half = twig.outward() * twig.look.radius * width
  Stem { from: at - half, to: at + half, radii: vec2(0.0042, 0.0042), color, opacity }
}

// The rectangle around a rod, which may have no length.
pub fn rod_quad(from: Vec2, to: Vec2, radius: F32) -> Quad {
  Quad.stroke(from, to + vec2(0, 0.00001), radius)
}

// How far along a rod the nearest point to `at` is, from 0 to 1.
pub fn along_rod(from: Vec2, to: Vec2, at: Vec2) -> F32 {
  saturate((at - from).dot(to - from) / max((to - from).length_squared(), 1e-10))
}

pub fn Stem.quad(self, day: Day) -> Quad {
  rod_quad(@from, @to, max(@radii.x, @radii.y) * 1.1 + day.pixel * 2)
}

pub fn Stem.color_at(self, pixel: Fragment, day: Day) -> Rgba {
  at = pixel.position_2d()
  along = along_rod(@from, @to, at)
  radius = max(mix(@radii.x, @radii.y, along), day.pixel * 0.55)
  way = (@to - @from + vec2(0, 0.00001)).normalize_or_zero()

  // It's shaded by the distance across it alone, so that one joint runs smoothly into the next.
  across = ((at - @from).dot(way.perpendicular()) / radius).clamp(-1, 1)
  facing =
    way.perpendicular().dot(vec2(-0.6, 0.7)) * across + 0.5 * sqrt(saturate(1 - across * across))
  furrows = noise(vec2(across * 3.5 + noise(at * 22) * 1.5, (at.x + at.y * 1.3) * 11))
  color = @color * (1 + (furrows - 0.5) * @roughness * 1.3)
  snow =
    day.snow() * smoothstep(0.35, 0.6, way.perpendicular().y * across + noise(at * 17) * 0.3 - 0.2)

  edge = (at - @from.mix(@to, along)).length()
    - radius * (1 + (noise(at * 35) - 0.5) * @roughness * 0.16)
  buried = if @is_rooted { day.snow() * 0.03 - 0.03 + at.x * at.x * 3 - at.y } else { edge }
  day.lit(color.mix(white, snow), saturate(facing) * 1.5)
    .with_alpha(day.coverage(max(edge, buried)) * @opacity)
}
