// The three patterns, as wires on the wall.
import shading { Vec2, vec2 }
import ./geometry { direction, joint_length }
import ./limbs { Limb }
import ./wire { Wire }

pub table Pattern | title: Str | about: Str {
  ladder          | "Ladder"   | "Four level tiers. The simplest, and it crops early."
  fan             | "Fan"      | "Ribs that spread from a short trunk. Quick to fill."
  lattice         | "Lattice"  | "Diagonals that cross in diamonds. For the patient."
}

// The trunk's wire comes first, and every other starts on an earlier one.
pub fn Pattern.wires(self) -> List<Wire> {
  (height, right_half) = match self {
    :ladder => (2.2, ladder_half())
    :fan => (2.28, fan_half())
    :lattice => (0.6, lattice_half())
  }

  var wires: List<Wire> = [Wire { id: 0, from: Vec2.zero(), to: vec2(0, F32(height)) }]
  for (from, to) in right_half {
    wires.push(Wire { id: wires.size, from, to })
    wires.push(Wire { id: wires.size, from: mirrored(from), to: mirrored(to) })
  }

  wires
}

fn mirrored(at: Vec2) -> Vec2 { vec2(-at.x, at.y) }

fn ladder_half() -> List<(Vec2, Vec2)> {
  List.filled_by(4, tier => {
    height = 0.56 + 0.48 * F32(tier)
    (vec2(0, height), vec2(2, height))
  })
}

// A main rib leaves the trunk, and a pair of lesser ribs leaves that in two places.
fn fan_half() -> List<(Vec2, Vec2)> {
  hub = vec2(0, 0.4)
  (first_fork, second_fork) = (hub + direction(54) * 0.4, hub + direction(54) * 0.96)
  [
    (hub, hub + direction(54) * 2.28),
    (first_fork, vec2(2.1, 0.62)),
    (first_fork, vec2(0.7, 2.22)),
    (second_fork, vec2(2.06, 1.2)),
    (second_fork, vec2(1.34, 2.06)),
  ]
}

// A low arm carries diagonals that lean both ways.
fn lattice_half() -> List<(Vec2, Vec2)> {
  [
    (vec2(0, 0.4), vec2(2.16, 0.4)),
    (vec2(0.4, 0.4), vec2(2.16, 2.16)),
    (vec2(0.4, 0.4), vec2(-1.36, 2.16)),
    (vec2(1.2, 0.4), vec2(2.16, 1.36)),
    (vec2(1.2, 0.4), vec2(-0.56, 2.16)),
    (vec2(2, 0.4), vec2(0.24, 2.16)),
  ]
}

// The places along a wire that should have wood. A shoot takes a joint or two to sweep onto its
// wire, so those aren't asked for.
pub fn spots(wire: Wire) -> List<Vec2> {
  joints = (wire.length() / joint_length).round().to_int_clamped(2, 100)
  List.filled_by(joints - 2, k => wire.point(F32(k + 2) * joint_length))
}

pub fn fills(limb: Limb, wire: Wire, spot: Vec2) -> Bool {
  limb.is_tied_to(wire) and limb.distance(spot) < 0.1
}

// The percentage of the wire that has wood tied along it, rounded down.
pub fn percent_filled(wires: [Wire], limbs: [Limb]) -> Int {
  var wanted = 0, filled = 0
  for wire in wires {
    tied = limbs.filter(limb => limb.is_tied_to(wire))
    for spot in spots(wire) {
      wanted += 1
      if tied.any(limb => fills(limb, wire, spot)) { filled += 1 }
    }
  }

  filled * 100 / max(wanted, 1)
}

test "every wire but the trunk's starts on an earlier one" (pattern: Pattern) {
  wires = pattern.wires()
  for k, wire in wires {
    expect wire.id == k
    expect k == 0 or wires[..k].any(earlier => earlier.distance(wire.from) < 0.001)
  }
}
