// What the gardener's hand is about to do, and what would come of it.
import shading { Vec2 }
import ./rules/garden { Garden }
import ./rules/geometry { joint_length }
import ./rules/limbs { Limb, Refusal, can_reach, first_to_untie, lay_out, shoot_of }
import ./rules/preview
import ./rules/tree { Move }
import ./rules/wire { Wire }
import ./rules/wood { Id }

// `pull` is a free shoot that's being bent, but isn't over any wire that it can reach. `strain` is
// a pull on hardened wood. `refused` is a notch that can't be made.
pub type Intent = cut | tie(Wire) | untie | pull | strain | notch | refused(Refusal)

// What a click, a tap or X does to wood.
pub type Tool = secateurs | knife

pub fn Tool.move_at(self, id: Id) -> Move {
  if self is :knife { :notch(id) } else { :cut(id) }
}

// `place` is where the joint in hand is among the tree's limbs. `after` has the limbs as they would
// be, `woken` has the joints whose buds would wake, and `budded` any that would get a fruit bud.
pub data Aim {
  intent: Intent,
  place: Int,
  move: Move?,
  after: List<Limb>,
  woken: List<Id> = [],
  budded: List<Id> = [],
  reachable: List<Wire> = [],
}

// An aim that has a move shows just what that move's preview has. One with no move shows every bud
// as it is.
pub spec fn is_faithful(aim: Aim, garden: Garden, limbs: [Limb]) -> Bool {
  move = aim.move
    else return aim.woken.is_empty()
      and aim.budded.is_empty()
      and aim.after.size == limbs.size
      and every k in 0..limbs.size {
        aim.after[k].side == limbs[k].side and aim.after[k].signal == limbs[k].signal
      }

  outcome = preview.of(garden.tree, move, garden.date)
  aim.woken == outcome.woken
    and aim.budded == outcome.budded
    and identical(aim.after, lay_out(outcome.tree.trunk))
}

// The joint nearest to a place, if any is within `reach`. The one in the ground can't be taken.
pub fn joint_at(limbs: [Limb], at: Vec2, reach: F32) -> Id? {
  nearest = try limbs[1..].min_by(limb => limb.distance(at))
  if nearest.distance(at) < reach { nearest.wood.id } else { none }
}

// A bud is at the end of its joint, so the start of the next hardened joint counts for it too. The
// one in the ground has a bud like any other.
pub fn bud_at(limbs: [Limb], at: Vec2, reach: F32) -> Id? {
  nearest = try limbs.min_by(limb => limb.distance(at))
  if nearest.distance(at) >= reach { return none }
  is_at_start = (at - nearest.from).dot(nearest.to - nearest.from) < joint_length * joint_length / 3
  if is_at_start and nearest.wood.is_hard and nearest.parent is some(below) {
    limbs[below].wood.id
  } else {
    nearest.wood.id
  }
}

pub fn Tool.target(self, limbs: [Limb], at: Vec2, reach: F32) -> Id? {
  if self is :knife { bud_at(limbs, at, reach) } else { joint_at(limbs, at, reach) }
}

pub fn of_move(garden: Garden, limbs: [Limb], move: Move) -> Aim? {
  claim if result is some(aim) {
    is_faithful(aim, garden, limbs)
      and (identical(aim.move, some(move)) or (move is :notch(_) and aim.move is none))
  }

  (id, intent) = match move {
    :cut(id) => (id, Intent.cut)
    :tie(id, wire) => (id, Intent.tie(wire))
    :untie(id) => (id, Intent.untie)
    :notch(id) => (id, Intent.notch)
  }

  place = try limbs.find_where(limb => limb.wood.id == id)
  if intent is :notch and limbs[place].notch_refusal() is some(why) {
    return Aim { intent: :refused(why), place, move: none, after: limbs }
  }

  outcome = preview.of(garden.tree, move, garden.date)
  Aim {
    intent,
    place,
    move,
    after: lay_out(outcome.tree.trunk),
    woken: outcome.woken,
    budded: outcome.budded,
  }
}

// A shoot snaps to a wire that's this near to the hand.
const snap: F32 = 0.16

// The aim of a hand that has taken hold of the joint `id`, and has moved to `at`.
pub fn of_drag(garden: Garden, limbs: [Limb], id: Id, at: Vec2) -> Aim? {
  claim if result is some(aim) { is_faithful(aim, garden, limbs) }
  claim result?.move is not some(:cut(_) | :notch(_))

  // Only green, tied wood is offered for untying, so any other springs back or stays put.
  claim if result?.move is some(:untie(_)) {
    limbs.any(limb => limb.wood.id == id and not limb.wood.is_hard and limb.wood.tie is not none)
  }

  place = try limbs.find_where(limb => limb.wood.id == id)
  if limbs[place].wood.is_hard {
    return Aim { intent: :strain, place, move: none, after: limbs }
  }

  shoot = shoot_of(limbs, place)
  reachable = garden.wires.filter(wire => can_reach(shoot, wire))
  if reachable.min_by(wire => wire.distance(at)) is some(wire) and wire.distance(at) < snap {
    return Aim { ..try of_move(garden, limbs, :tie(shoot[0].wood.id, wire)), reachable }
  }

  if first_to_untie(limbs, place) is some(first) {
    return Aim { ..try of_move(garden, limbs, :untie(first)), reachable }
  }

  // It's bent as if along a wire to the hand, but there's no move to make, so it will spring back.
  to_hand = Wire { id: -1, from: shoot[0].from, to: at }
  bent = lay_out(preview.of(garden.tree, :tie(shoot[0].wood.id, to_hand), garden.date).tree.trunk)
  after = List.filled_by(limbs.size, k => {
    Limb { ..limbs[k], wood: bent[k].wood, from: bent[k].from, to: bent[k].to }
  })

  Aim { intent: :pull, place, move: none, after, reachable }
}
