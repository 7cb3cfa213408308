// Five-petaled flowers. Each spur carries a cluster of them in April.
import graphics { Fragment }
import shading { Quad, Rgb, Rgba, Vec2, cos, direction, random, smoothstep, srgb, vec2 }
import ./day { Day }
import ./leaves { Leaf }
import ./pose { Twig }
import ./stems

pub data Flower { at: Vec2, radius: F32, turn: F32, petals: Rgb, heart: Rgb, opacity: F32 = 1 }

const flowers_per_spur = 5
const petal_white = srgb(0xfffaf4)
const bud_pink = srgb(0xf2a0b0)
const heart_green = srgb(0xb8c050)

// The flowers open from pink buds. When they're over, petals drift down among the `leaves`.
pub fn add_blossom(
  edit flowers: List<Flower>,
  edit leaves: List<Leaf>,
  twig: Twig,
  day: Day,
  opacity: F32,
) {
  if twig.limb.wood.spur is :bare or day.week > 14 { return }
  for k in 0..flowers_per_spur {
    seed = twig.id() *% 40 +% k * 8
    opens = 2 + random(seed) * 2
    drops = 8 + random(seed +% 1) * 2
    open = smoothstep(opens, opens + 1.5, day.week)
    outward = direction(F32(k) * 1.57 + random(twig.id()) * 6)

    // The last flower sits in the middle of the others.
    spread = if k == flowers_per_spur - 1 {
      0.006
    } else {
      0.012 + open * (0.024 + random(seed +% 2) * 0.03)
    }

    at = stems.spur_end(twig) + outward * spread + vec2(day.breeze(twig.to) * 0.003, 0.01)
    radius =
      (0.011 * smoothstep(0, 2, day.week) + 0.021 * open) * smoothstep(drops + 0.6, drops, day.week)
    if radius > 0 {
      petals = bud_pink.mix(petal_white, open)
      flowers.push(Flower {
        at,
        radius,
        turn: random(seed +% 3) * 6,
        petals,
        heart: petals.mix(heart_green, open),
        opacity,
      })
    }

    if day.week > drops {
      petal = Leaf { base: at, span: outward * 0.028, width: 0.8, color: petal_white, veins: 0 }

      leaves.push(Leaf {
        ..petal.falling(day.week - drops, seed),
        opacity: opacity * smoothstep(14, 12.5, day.week),
      })
    }
  }
}

pub fn Flower.quad(self) -> Quad { Quad.square(@at, @radius * 1.15) }

pub fn Flower.color_at(self, pixel: Fragment, day: Day) -> Rgba {
  offset = (pixel.position_2d() - @at) / @radius
  (distance, angle) = (offset.length(), offset.y.atan2(offset.x + 0.0001) + @turn)
  lobe = cos(angle * 2.5).abs()
  stamens = smoothstep(0.1, 0.03, (distance - 0.36).abs()) * smoothstep(0, 0.7, cos(angle * 9))
  color = @heart.mix(@petals, smoothstep(0.12, 0.3, distance)).mix(srgb(0xb0405c), stamens * 0.75)
  cover = day.coverage((distance - 0.55 - 0.45 * lobe.sqrt()) * @radius)
  day.lit(color, 0.5 + lobe * 0.2 + offset.dot(vec2(-0.1, 0.14))).with_alpha(cover * @opacity)
}
