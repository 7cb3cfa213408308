// Leaves, petals and blades of grass. They have no state, since the week says where each one is.
import graphics { Fragment }
import shading { Quad, Rgb, Rgba, Vec2, random, saturate, sin, smoothstep, srgb, vec2 }
import ../rules/geometry { direction }
import ../rules/growth
import ./day { Day }
import ./pose { Twig }

// `span` goes from the base to the tip, and `width` is a fraction of that. `veins` runs from 0
// to 1.
pub data Leaf { base: Vec2, span: Vec2, width: F32, color: Rgb, opacity: F32 = 1, veins: F32 = 1 }

const fresh_green = srgb(0xb4cc50)
const deep_green = srgb(0x2c6428)
const bright_green = srgb(0x5c9632)
const autumn_gold = srgb(0xeab428)
const autumn_red = srgb(0xc03c1c)
const dead_brown = srgb(0x7a4e2a)

// A new joint has a leaf on each side, and an older one has a small rosette.
pub fn add_leaves(edit leaves: List<Leaf>, twig: Twig, day: Day, opacity: F32) {
  is_old = twig.look.age > day.week
  if is_old and twig.look.radius > 0.036 { return }
  for k in 0..(if is_old { 4 } else { 2 }) {
    seed = twig.id() *% 40 +% k * 8
    unfurled = if is_old {
      smoothstep(2.5, 8 + random(seed) * 4, day.week)
    } else {
      smoothstep(-0.6, 3.5, twig.look.age)
    }

    if unfurled == 0 { continue }

    side = F32(growth.bud_side(twig.limb.wood) * (1 - k % 2 * 2))
    base = twig.to.mix(twig.from, F32(k) * (if is_old { 0.25 } else { 0.5 }))
    spread = if is_old {
      35 + random(seed +% 1) * 95
    } else {
      15 + unfurled * (25 + random(seed +% 1) * 35)
    }

    angle = twig.look.angle + side * spread + day.breeze(base + vec2(random(seed), 0)) * 7
    leaf = Leaf {
      base,
      span: direction(angle) * (0.095 + random(seed +% 2) * 0.055) * unfurled,
      width: 0.42 + random(seed +% 3) * 0.16,
      color: leaf_color(seed, unfurled, is_old, day),
      opacity,
    }

    fallen = leaf.falling(day.week - 31.5 - random(seed +% 4) * 5.5, seed)
    if day.week < 42 {
      leaves.push(Leaf { ..fallen, opacity: opacity * smoothstep(42, 39.5, day.week) })
    }
  }
}

fn leaf_color(seed: Int, unfurled: F32, is_old: Bool, day: Day) -> Rgb {
  shade = random(seed +% 5)
  mature = deep_green.mix(bright_green, if is_old { shade } else { 0.6 + shade * 0.6 })
  green = fresh_green.mix(mature, unfurled * unfurled)
  turned = autumn_gold.mix(autumn_red, random(seed +% 6).powi(2))
  turning = 28.5 + random(seed +% 7) * 3.5
  green
    .mix(turned, smoothstep(turning, turning + 2, day.week))
    .mix(dead_brown, smoothstep(35, 41, day.week))
}

// Where it is `weeks` after letting go. It flutters down, and then lies on the ground.
pub fn Leaf.falling(self, weeks: F32, seed: Int) -> Leaf {
  if weeks <= 0 { return self }
  luck = random(seed +% 3)
  speed = 0.55 + luck * 0.3
  aloft = min(weeks, (@base.y + 0.04 + random(seed +% 2).powi(2) * 0.42) / speed)
  swing = sin(aloft * (3 + luck * 2))
  Leaf {
    ..self,
    base: @base + vec2(swing * 0.09 + aloft * (random(seed) - 0.3) * 0.25, -aloft * speed),
    span: @span.rotate(shading.direction(swing + aloft * (luck - 0.5) * 4))
      * vec2(1, if aloft < weeks { 0.5 } else { 1 }),
    width: @width * (0.7 + 0.3 * (aloft * 6).cos()),
  }
}

pub fn Leaf.quad(self) -> Quad {
  half = @span * 0.5
  Quad { center: @base + half, across: half, down: half.perpendicular() * @width * 1.15 }
}

// A pear's leaf is a pointed oval on a long stalk, folded a little along its midrib.
pub fn Leaf.color_at(self, pixel: Fragment, day: Day) -> Rgba {
  across = (pixel.uv.y * 2 - 1) * 1.15
  along = saturate((pixel.uv.x - 0.2 * @veins) / (1 - 0.2 * @veins))
  outline = max(sin(along.pow(0.72) * 3.14), 0.07 * (1 - along))
  half_width = max(@span.length() * @width * 0.5, 0.0001)
  cover = day.coverage((across.abs() - outline) * half_width) * smoothstep(1, 0.96, pixel.uv.x)

  sunward = @span.normalize_or_zero().perpendicular().dot(vec2(-0.6, 0.8))
  fold = smoothstep(-0.12, 0.12, across) * 2 - 1
  ribs = smoothstep(0.75, 1, sin(along * 30 - across.abs() * 7)) * 0.14
    + smoothstep(0.14, 0, across.abs()) * 0.5
  rim = smoothstep(0.55, 1, across.abs() / max(outline, 0.01))
  color = @color * (1 + (ribs - rim * 0.25) * @veins)
  day.lit(color, 0.55 + fold * sunward * 0.32 + along * 0.25).with_alpha(cover * @opacity)
}
