import shading { vec2 }
import ./rules/gardens { limb_of, neglected, run_weeks, shoot_base, shoot_near, tended, tied_down }
import ./rules/pattern { Pattern }

// A maiden in May, whose soft leader runs from 0.88 m to about 1.35 m.
fn garden_in_may() -> Garden { neglected(:ladder, 0, 11) }

fn drag(id: Id, x: F32, y: F32) -> Aim {
  garden = garden_in_may()
  of_drag(garden, lay_out(garden.tree.trunk), id, vec2(x, y)) else panic("there's no such joint")
}

test "the nearest joint is picked, but not from afar, and never the one in the ground" {
  limbs = lay_out(Garden(:ladder, 0).tree.trunk)
  expect joint_at(limbs, vec2(0.04, 0.69), 0.06) == 8
  expect joint_at(limbs, vec2(0.07, 0.69), 0.06) is none
  expect joint_at(limbs, vec2(0, 0.04), 0.06) == 1
}

// Whether two joints run between the same places.
fn is_on(limb: Limb, other: Limb) -> Bool {
  (limb.from - other.from).length() + (limb.to - other.to).length() < 0.00001
}

test "of joints that lie exactly on each other, the one that carries least is picked" (
  pattern: Pattern,
  seed: u16,
  years: u8,
) {
  set_time_limit(10m)
  var garden = tended(pattern, seed, Int(years % 8) * 48)
  run_weeks(edit garden, 20)

  // A side shoot that's tied to its parent's wire runs along the wood that's there already.
  grown = lay_out(garden.tree.trunk)
  for limb in grown.filter(limb => limb.is_fork) {
    garden.make(:tie(limb.wood.id, grown[limb.parent else continue].wood.tie else continue))
  }

  limbs = lay_out(garden.tree.trunk)
  for limb in limbs[1..].filter(one => limbs.count(other => is_on(one, other)) > 1) {
    for tool in Tool.all {
      id = tool.target(limbs, none, limb.middle(), 0.1) else panic("no wood is there")
      picked = limb_of(garden, id)
      expect limbs[1..].all(other => not is_on(other, picked) or other.load >= picked.load)
    }
  }
}

test "dragging any joint of a soft shoot onto a wire ties the whole shoot to it" {
  wires = garden_in_may().wires
  expect drag(14, 0.6, 1.1).move == some(:tie(11, wires[3]))
  expect drag(12, -0.6, 1.0).move == some(:tie(11, wires[4]))
}

test "a shoot follows the hand between wires, or to one that's out of reach, but isn't tied" {
  aim = drag(14, 0.8, each(0.8, 2.0))
  expect aim.intent is :pull and aim.move is none
  expect aim.after[16].to.x > 0.2 and aim.pulled_shoot() == 11
  expect aim.after.map(limb => limb.wood.tie)
    == lay_out(garden_in_may().tree.trunk).map(limb => limb.wood.tie)
}

test "hardened wood doesn't follow the hand at all" {
  aim = drag(8, 0.6, 0.56)
  expect aim.intent is :strain and aim.move is none
  expect aim.after == lay_out(garden_in_may().tree.trunk)
}

test "wherever a joint is dragged, it's only tied to a wire that its shoot can reach" (
  pattern: Pattern,
  weeks: u8,
  joint: u8,
) {
  var garden = tended(pattern, 0, weeks / 48 * 48)
  run_weeks(edit garden, 6 + weeks % 24)
  limbs = lay_out(garden.tree.trunk)
  soft = limbs.filter(limb => not limb.wood.is_hard)
  if soft.is_empty() { return }
  held = soft[joint % soft.size]
  (base, joints) = (limbs[held.shoot], limbs.count(limb => limb.shoot == held.shoot))
  for wire in garden.wires {
    aim = of_drag(garden, limbs, held.wood.id, wire.point(wire.length() - 0.03))
      else panic("there's no such joint")
    in_reach =
      garden.wires.filter(other => other.distance(base.from) < 0.2 + F32(joints) * 0.08 * 0.6)
    expect aim.reachable == in_reach
    if aim.move is some(:tie(id, chosen)) {
      expect id == base.wood.id and in_reach.has(chosen)
    } else {
      expect not in_reach.has(wire)
      expect (aim.move is some(:untie(_))) == (held.wood.tie is not none)
    }
  }
}

test "a shoot that's held over the bare wall isn't shown to wake a bud" {
  garden = neglected(:ladder, 0, 8)
  aim = of_drag(garden, lay_out(garden.tree.trunk), 11, vec2(1, 0.8)) else panic("no aim")
  expect aim.move is none and aim.woken.is_empty()
}

test "a tied shoot is untied from its base, over the bare wall or a wire that's out of reach" {
  garden = tied_down(20)
  (shoot, at) = (shoot_near(garden, shoot_base), each(vec2(1.5, 1.76), vec2(1.5, 0.56)))
  aim = of_drag(garden, lay_out(garden.tree.trunk), shoot[each(0..7)].wood.id, at)
  expect aim?.intent == some(:untie) and aim?.move == some(:untie(shoot[0].wood.id))
  expect aim?.reachable.map(wire => wire.id) == some([3, 5, 7])
}

test "the knife picks the bud that's pointed at from either side, and the one in the ground too" {
  limbs = lay_out(Garden(:ladder, 0).tree.trunk)
  expect [0.6, 0.64, 0.66].all(y => bud_at(limbs, vec2(0.01, F32(y)), 0.06) == 7)
  expect bud_at(limbs, vec2(0, 0.68), 0.06) == 8 and bud_at(limbs, vec2(0, 0.01), 0.06) == 0
  expect bud_at(limbs, vec2(0.07, 0.64), 0.06) is none
}
