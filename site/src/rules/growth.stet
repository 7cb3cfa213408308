// How thirsty a tip is, and which way it grows.
import shading { Vec2, vec2 }
import ./geometry { Heading, heading_of, lean }
import ./wire { Wire }
import ./wood { Id, Wood, luck }

// These are all in drops of sap. A thirst is for one week.
pub const joint_cost = 100
pub const woken_bud_thirst = 60
const pear_thirst = 5

// Upright shoots race away, at more than twice the pace of level ones.
pub fn vigor(heading: Heading) -> Size { 72 - lean(heading) * 42 / 90 }

pub proof fn leaning_slows_a_shoot(upright: Heading, leaning: Heading) {
  claim if upright.abs() <= leaning.abs() { vigor(upright) >= vigor(leaning) > 0 }
  claim vigor(0) > 2 * vigor(90)
}

// A tip stops at the end of its wire, or once it has left the shelter of the wall. It still sends
// its signal.
pub fn is_resting(wood: Wood, end: Vec2) -> Bool {
  if wood.tie is some(wire) and wire.is_finished_at(end) { return true }
  is_unsheltered(end)
}

pub fn is_unsheltered(at: Vec2) -> Bool { at.x.abs() > 2.5 or at.y > 2.75 or at.y < 0.04 }

pub fn tip_thirst(wood: Wood, end: Vec2) -> Size {
  if is_resting(wood, end) { 0 } else { vigor(wood.heading) }
}

pub fn fruit_thirst(wood: Wood) -> Size {
  if wood.spur is :pear(_) { pear_thirst } else { 0 }
}

// A shoot wanders a little, and curls up toward the light.
pub fn heading_ahead(wood: Wood) -> Heading {
  heading_of(wood.heading * 82 / 100 + luck(wood.id, 1, 11) - 5)
}

// Buds face left (-1) or right (1) by turns, except that on a leaning branch they face up.
pub fn bud_side(wood: Wood) -> Int {
  if wood.heading > 40 { return -1 }
  if wood.heading < -40 { return 1 }
  if wood.id.floor_mod(2) == 0 { -1 } else { 1 }
}

// A side shoot breaks at a wide angle, unless it's at a cut end and takes over as the leader.
pub fn heading_aside(wood: Wood, is_at_cut: Bool) -> Heading {
  spread = if is_at_cut { 14 } else { 50 + luck(wood.id, 2, 20) }
  heading_of(wood.heading + bud_side(wood) * spread)
}

// A tie guides a shoot for the rest of that summer. The next year's growth is free again.
pub fn wood_ahead(parent: Wood, end: Vec2, id: Id) -> Wood {
  free = Wood(id, heading_ahead(parent))
  wire = parent.tie else return free
  if parent.is_hard { free } else { tied(free, wire, wire.steer(end, parent.heading, false)) }
}

// Even tied wood is never quite straight.
pub fn tied(wood: Wood, wire: Wire, heading: Heading) -> Wood {
  wood.tied(wire, heading_of(heading + luck(wood.id, 4, 11) - 5))
}

pub fn wood_aside(parent: Wood, id: Id, is_at_cut: Bool) -> Wood {
  Wood(id, heading_aside(parent, is_at_cut))
}

test "a tip rests above the wall, beyond either end of it, and on the ground" {
  (wood, x) = (Wood(0, 0), F32(each(-1, 1)))
  expect tip_thirst(wood, vec2(x * 2.45, 2.7)) > 0 and tip_thirst(wood, vec2(x, 0.05)) > 0
  expect tip_thirst(wood, vec2(x * 2.55, 1)) == 0
  expect tip_thirst(wood, vec2(x, 2.8)) == 0 and tip_thirst(wood, vec2(x, 0.03)) == 0
}
