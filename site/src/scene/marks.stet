// The lights that are drawn over the garden, to show the signal and what a move would do.
import graphics { Fragment }
import shading { Quad, Rgb, Rgba, Vec2, exp, fract, saturate, sin, smoothstep, srgb, vec2, white }
import ../aim { Aim }
import ../rules/geometry { direction }
import ../rules/growth
import ../rules/limbs { Limb }
import ../rules/wire { Wire }
import ./day { Day }
import ./pose { Twig }
import ./stems { along_rod, rod_quad }

pub type Shape = glow | ring | beads

// A mark lies along a line, which may have no length. Beads run from `to` down to `from`, and
// `phase` keeps them in step from one joint to the next.
pub data Mark {
  shape: Shape,
  from: Vec2,
  to: Vec2,
  radius: F32,
  color: Rgb,
  opacity: F32,
  phase: F32 = 0,
}

const signal_gold = srgb(0xffb830)
const sleeping_blue = srgb(0x58a0ff)
const waking_green = srgb(0x70ff70)
const fruiting_pink = srgb(0xff80c0)
const doomed_red = srgb(0xff3c30)

pub fn spot(shape: Shape, at: Vec2, radius: F32, color: Rgb, opacity: F32) -> Mark {
  Mark { shape, from: at, to: at, radius, color, opacity }
}

// Shows the signal as it would be in `limbs`, on those of the twigs that are still there.
pub fn add_signal(edit marks: List<Mark>, twigs: [Twig], limbs: [Limb], opacity: F32) {
  places = Map.of(twigs, twig => (twig.id(), twig))
  for limb in limbs {
    twig = places.get(limb.wood.id) else continue
    strength = saturate(F32(limb.passes_down) / 1200)
    marks.push(Mark {
      shape: :beads,
      from: twig.from,
      to: twig.to,
      radius: 0.003 + 0.009 * strength,
      color: signal_gold,
      opacity: opacity * saturate(strength * 3),
      phase: F32(twig.height),
    })

    if limb.ahead is :tip(_) {
      marks.push(spot(:glow, twig.to, 0.018, signal_gold, opacity))
    }

    if limb.side is :tip(_) {
      marks.push(spot(:glow, twig.bud(), 0.012, waking_green, opacity))
    }

    if limb.side is :closed { marks.push(sleeping_bud(twig, limb, opacity)) }
  }
}

// A bud looks larger and paler the nearer it is to waking.
fn sleeping_bud(twig: Twig, limb: Limb, opacity: F32) -> Mark {
  stirring = (F32(limb.wood.threshold) / F32(max(limb.heard(), 1))).powi(3)
  at = twig.bud() + twig.outward() * 0.012
  spot(
    :glow,
    at,
    0.005 + stirring * 0.007,
    sleeping_blue.mix(white, stirring * 0.4),
    opacity * twig.look.grown,
  )
}

pub fn add_aim(edit marks: List<Mark>, twigs: [Twig], aim: Aim, day: Day) {
  for wire in aim.reachable { marks.push(lit_wire(wire, white, 0.4)) }
  if aim.intent is :tie(wire) { marks.push(lit_wire(wire, waking_green, 0.55)) }
  if aim.intent is :notch | :refused(_) and aim.woken.is_empty() {
    marks.push(
      spot(:ring, twigs[aim.place].bud(), 0.032, white, if aim.move is none { 0.4 } else { 1 })
    )
  }

  if aim.intent is :cut {
    for twig in twigs[aim.place..aim.place + twigs[aim.place].limb.load] {
      radius = twig.look.radius * 0.7
      marks.push(Mark {
        shape: :glow,
        from: twig.from,
        to: twig.to,
        radius,
        color: doomed_red,
        opacity: 0.6,
      })
    }
  }

  for twig in twigs {
    if aim.woken.has(twig.id()) { add_waking_bud(edit marks, twig, aim, day) }
    if aim.budded.has(twig.id()) { marks.push(spot(:ring, twig.bud(), 0.042, fruiting_pink, 1)) }
  }
}

pub fn lit_wire(wire: Wire, color: Rgb, opacity: F32) -> Mark {
  Mark { shape: :glow, from: wire.from, to: wire.to, radius: 0.004, color, opacity }
}

// A ring round the bud, and the ghost of the shoot that it would make.
fn add_waking_bud(edit marks: List<Mark>, twig: Twig, aim: Aim, day: Day) {
  is_at_cut = aim.after.any(limb => limb.wood.id == twig.id() and limb.ahead is :closed)
  way = direction(F32(growth.heading_aside(twig.limb.wood, is_at_cut)))
  tip = twig.bud() + way * (0.11 + sin(day.seconds * 5) * 0.012)
  marks.push(Mark {
    shape: :glow,
    from: twig.bud(),
    to: tip,
    radius: 0.005,
    color: waking_green,
    opacity: 0.85,
  })

  marks.push(spot(:glow, twig.bud(), 0.013, waking_green, 1))
  marks.push(spot(:ring, twig.bud(), 0.032, waking_green, 1))
}

// A ring that spreads from a bud in the second after it has woken.
pub fn ripple(at: Vec2, seconds: F32) -> Mark {
  spot(:ring, at, 0.02 + seconds.sqrt() * 0.09, waking_green, 1 - seconds)
}

pub fn Mark.quad(self, day: Day) -> Quad { rod_quad(@from, @to, @radius * 3.5 + day.pixel * 6) }

pub fn Mark.color_at(self, pixel: Fragment, day: Day) -> Rgba {
  at = pixel.position_2d()
  along = along_rod(@from, @to, at)
  distance = (at - @from.mix(@to, along)).length()
  pulse = fract((@phase + along) / 2 + day.seconds * 1.3)
  radius = match @shape {
    :glow => max(@radius, day.pixel * 0.8)
    :ring => max(0.003, day.pixel * 0.9)
    :beads => @radius * (0.08 + smoothstep(0, 0.1, pulse) * (1 - pulse).powi(3) * 1.6)
  }

  outside = (if @shape is :ring { (distance - @radius).abs() } else { distance }) - radius
  core = day.coverage(outside)
  halo = exp(-max(outside, 0) / (radius * 0.8 + day.pixel * 0.5)) * 0.4
  @color.mix(white, core * 0.12).with_alpha(max(core, halo) * @opacity)
}
