// Pears, which swell with the sap that they're given, and the basket that they're picked into.
import graphics { Fragment }
import shading {
  Quad, Rgba, Vec2, direction, noise, random, saturate, sin, smoothstep, sqrt, srgb, vec2,
}
import ../rules/calendar
import ../rules/garden { Crop, least_pear }
import ../rules/wood { Id }
import ./day { Day }
import ./pose { Twig }
import ./stems { Stem }

// It hangs from `stalk`, and is `size` meters long. `swing` is in radians, and `ripeness` runs from
// 0 to 1.
pub data Pear { stalk: Vec2, size: F32, swing: F32, ripeness: F32, opacity: F32 }

const basket_middle = vec2(2.1, -0.1)

// The basket is brought out for the harvest, and taken in before the snow.
fn basket_opacity(day: Day) -> F32 { day.during(26.5, 39.5, 1) }

// The pear that hangs from the joint `id`, whose spur ends `at` some place.
fn Pear.new(id: Id, sap: F32, at: Vec2, day: Day, opacity: F32) -> Pear {
  luck = random(id *% 40 +% 7)
  Pear {
    stalk: at + vec2((luck - 0.5) * 0.02, -0.02),
    size: 0.025 + 0.0145 * sqrt(sap),
    swing: (luck - 0.5) * 0.35 + day.breeze(at) * 0.06,
    ripeness: smoothstep(15 + luck * 3, 25 + luck * 3, day.week),
    opacity: opacity * saturate(sap / 4),
  }
}

// This goes from 0 to 1 in the week that a joint's pear is picked.
fn picking(id: Id, day: Day) -> F32 { saturate(day.week - F32(calendar.harvest) - random(id) * 2) }

// From the harvest on, a twig only has a pear that's shriveling. The rest belong to the crop.
pub fn add_pear(edit pears: List<Pear>, twig: Twig, day: Day, opacity: F32) {
  is_in_crop = day.week >= F32(calendar.harvest) and twig.look.pear.round() >= F32(least_pear)
  if twig.look.pear == 0 or is_in_crop or day.week > 40 { return }
  left = 1 - picking(twig.id(), day)
  pears.push(Pear(twig.id(), twig.look.pear, stems.spur_end(twig), day, opacity * left))
}

// A pear that was seen to grow on one of `twigs` is picked from it. Any other is in the basket.
pub fn add_crop(edit pears: List<Pear>, crop: Crop, twigs: [Twig], day: Day, opacity: F32) {
  if day.week < F32(calendar.harvest) or day.week > 40 { return }
  spurs =
    Map.of(twigs.filter(twig => twig.look.pear > 0), twig => (twig.id(), stems.spur_end(twig)))
  for fruit in crop.pears {
    pear = Pear(fruit.id, F32(fruit.sap), spurs.get(fruit.id) else basket_middle, day, opacity)
    flight = if spurs.has(fruit.id) { picking(fruit.id, day) } else { 1 }
    pears.push(if flight == 0 { pear } else { pear.tossed(flight, fruit.id, day) })
  }
}

// A picked pear arcs over to its own place in the heap, as `flight` goes from 0 to 1.
fn Pear.tossed(self, flight: F32, seed: Int, day: Day) -> Pear {
  across = random(seed +% 77) * 2 - 1
  heap =
    basket_middle + vec2(across * 0.17, 0.07 + random(seed +% 78) * 0.13 * (1 - across * across))
  swing = (random(seed +% 79) - 0.5) * 2.4
  landing = heap + vec2(0, @size * 0.6).rotate(direction(swing))
  Pear {
    ..self,
    stalk: @stalk.mix(landing, smoothstep(0, 1, flight)) + vec2(0, flight * (1 - flight) * 1.3),
    swing: @swing + (swing - @swing) * flight,
    opacity: @opacity * basket_opacity(day),
  }
}

// The basket is woven from short rods, which go in front of the pears.
pub fn add_basket(edit rods: List<Stem>, day: Day) {
  opacity = basket_opacity(day)
  if opacity == 0 { return }
  for row in 0..9 {
    half_width = 0.2 + 0.075 * sqrt(F32(row) / 8)
    for k in 0..8 {
      tilt: F32 = if (row + k) % 2 == 0 { 0.005 } else { -0.005 }
      y = F32(row) * 0.026 - 0.18
      from = basket_middle + vec2((F32(k) / 4 - 1) * half_width, y + tilt)
      to = basket_middle + vec2((F32(k + 1) / 4 - 1) * half_width, y - tilt)
      color = srgb(0xa87840) * (0.6 + random(row * 8 + k) * 0.3 + F32(row) * 0.05)
      rods.push(Stem { from, to, radii: vec2(0.016, 0.016), color, opacity })
    }
  }
}

pub fn Pear.quad(self) -> Quad {
  down = vec2(0, -0.55 * @size).rotate(direction(@swing))
  Quad { center: @stalk + down * 0.95, across: down.perpendicular() * 0.65, down }
}

// A pear is a large ball and a small one, melted together. Lengths here are in pears.
pub fn Pear.color_at(self, pixel: Fragment, day: Day) -> Rgba {
  at = (pixel.position_2d() - @stalk).rotate(direction(-@swing)) / @size
  (from_belly, from_neck) = (at - vec2(0, -0.72), at - vec2(0, -0.33))
  (belly, neck) = (from_belly.length() - 0.28, from_neck.length() - 0.125)
  blend = saturate(0.5 + (belly - neck) / 0.4)
  edge = belly + (neck - belly) * blend - 0.2 * blend * (1 - blend)
  if edge > day.pixel / @size {
    stalk = max((at.x - sin(at.y * 9) * 0.015).abs() - 0.02, -0.3 - at.y)
    return day.lit(srgb(0x4a3220), 0.5).with_alpha(day.coverage(stalk * @size) * @opacity)
  }

  slope = (from_belly / 0.3).mix(from_neck * vec2(5.5, 3), blend)
  facing = saturate(0.55 + slope.dot(vec2(-0.45, 0.4)))
  skin = srgb(0x86aa38).mix(srgb(0xe8c438), @ripeness)
  blush = @ripeness * smoothstep(0.9, 0, (from_belly - vec2(0.2, 0.02)).length() * 2.4)
  color = skin.mix(srgb(0xd8502a), blush * 0.8) * (0.9 + noise(at * 28) * 0.2)
    * (0.7 + 0.3 * smoothstep(0, -0.06, edge))
  shine = smoothstep(0.12, 0, (from_belly - vec2(-0.11, 0.11)).length()) * 0.3
  (day.lit(color, facing * 1.2) + day.sunlight() * shine).with_alpha(
    day.coverage(edge * @size) * @opacity
  )
}
