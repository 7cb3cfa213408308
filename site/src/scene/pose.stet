// The tree as it's drawn. The rules move in whole weeks and whole joints, and this follows them
// smoothly, so that shoots creep out, spring onto their wires and sway.
import shading { Vec2, mix, saturate, sqrt }
import ../rules/geometry { direction, joint_length }
import ../rules/growth
import ../rules/limbs { Limb }
import ../rules/wood { Id }
import ./day { Day }

// `angle` is in degrees, and `spin` is how fast it's changing. `grown` and `hardness` run from 0 to
// 1. `age` is in weeks. `pear` is the sap in the joint's latest pear, and outlasts the harvest.
pub data Look {
  angle: F32,
  spin: F32 = 0,
  grown: F32 = 0,
  radius: F32 = 0.004,
  hardness: F32 = 0,
  age: F32 = 0,
  pear: F32 = 0,
}

// `height` is how many joints lie between this one and the ground.
pub data Twig { limb: Limb, look: Look, from: Vec2, to: Vec2, base_radius: F32, height: Int }

// How much time a frame has taken, by the clock and by the calendar.
pub data Elapsed { seconds: F32, weeks: F32 }

// The pose of a tree that has been standing here all along.
pub fn settled(limbs: [Limb], day: Day) -> List<Twig> {
  place(limbs, day, none, limb => Look {
    angle: F32(limb.wood.heading),
    grown: 1,
    radius: full_radius(limb),
    hardness: if limb.wood.is_hard { 1 } else { 0 },
    age: if limb.wood.is_hard { 99 } else { day.week / 2 },
    pear: if limb.wood.spur is :pear(sap) { F32(sap) } else { 0 },
  })
}

// The pose a moment after `before`, for a tree that's now `limbs`. `held` is where a shoot
// starts that the visitor is holding still.
pub fn follow(
  before: [Twig],
  limbs: [Limb],
  day: Day,
  elapsed: Elapsed,
  held: Int? = none,
) -> List<Twig> {
  looks = Map.of(before, twig => (twig.limb.wood.id, twig.look))
  place(limbs, day, held, limb => {
    look = looks.get(limb.wood.id) else Look { angle: F32(limb.wood.heading) }
    look.toward(limb, day, elapsed)
  })
}

fn Look.toward(self, limb: Limb, day: Day, elapsed: Elapsed) -> Look {
  // A spring that's stepped too far at once would fly apart.
  moment = min(elapsed.seconds, 0.04)
  spin = @spin + ((F32(limb.wood.heading) - @angle) * 130 - @spin * 15) * moment
  pace = F32(growth.vigor(limb.wood.heading)) / F32(growth.joint_cost)
  pear = if limb.wood.spur is :pear(sap) {
    mix(@pear, F32(sap), saturate(elapsed.weeks))
  } else {
    @pear
  }

  Look {
    angle: @angle + spin * moment,
    spin,
    grown: min(@grown + elapsed.weeks * pace, 1),
    radius: max(@radius, mix(@radius, full_radius(limb), saturate(elapsed.weeks * 0.3))),
    hardness: if limb.wood.is_hard { min(@hardness + elapsed.weeks, 1) } else { 0 },
    age: @age + elapsed.weeks,
    pear: if day.week < 2 { 0 } else { pear },
  }
}

// Wood is as thick as a bundle of pipes, one for each joint that it carries.
fn full_radius(limb: Limb) -> F32 {
  if limb.wood.is_hard {
    0.006 + 0.0027 * sqrt(F32(limb.load))
  } else {
    0.005 + 0.0014 * sqrt(F32(limb.load))
  }
}

fn place(limbs: [Limb], day: Day, held: Int?, look_of: fn(Limb) -> Look) -> List<Twig> {
  var twigs = List<Twig>()
  for k, limb in limbs {
    look = look_of(limb)

    // A joint tapers from its parent's thickness, and the trunk flares at the ground.
    var from = Vec2.zero(), base_radius = look.radius * 1.3, height = 0
    if limb.parent is some(below) {
      from = twigs[below].to
      base_radius = min(base_radius, twigs[below].look.radius)
      height = twigs[below].height + 1
    }

    // Only soft wood that isn't tied or held can sway, and it does so most toward its tip.
    is_loose = not limb.wood.is_hard and limb.wood.tie is none and limb.shoot != held
    sway = if is_loose { day.breeze(from) * min(F32(k - limb.shoot), 8) * 0.45 } else { 0 }
    to = from + direction(look.angle + sway) * joint_length * look.grown
    twigs.push(Twig { limb, look, from, to, base_radius, height })
  }

  twigs
}

pub fn Twig.id(self) -> Id { @limb.wood.id }

pub fn Twig.direction(self) -> Vec2 { direction(@look.angle) }

// The way that this joint's bud points, straight out from the wood.
pub fn Twig.outward(self) -> Vec2 {
  direction(@look.angle + 90 * F32(growth.bud_side(@limb.wood)))
}

pub fn Twig.bud(self) -> Vec2 { @to + @outward() * @look.radius }
