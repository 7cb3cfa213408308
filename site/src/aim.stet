// What the gardener's hand is about to do, and what would come of it.
import shading { Vec2 }
import ./rules/garden { Garden }
import ./rules/geometry { joint_length }
import ./rules/job { Job }
import ./rules/limbs { Limb, Refusal, can_reach, find, first_to_untie, lay_out, shoot_of }
import ./rules/preview
import ./rules/tree { Move }
import ./rules/wire { Wire }
import ./rules/wood { Id }

// `pull` is a free shoot that's being bent, but isn't over any wire that it can reach. `strain` is
// a pull on hardened wood. `refused` is a notch that can't be made.
pub type Intent = cut | tie(Wire) | untie | pull | strain | notch | refused(Refusal)

// What a click, a tap or X does to wood.
pub type Tool = secateurs | knife

pub fn Tool.move_at(self, id: Id) -> Move {
  if self is :knife { :notch(id) } else { :cut(id) }
}

// `place` is where the joint in hand is among the tree's limbs. `after` has the limbs as they would
// be, `woken` has the joints whose buds would wake, and `budded` any that would get a fruit bud.
pub data Aim {
  intent: Intent,
  place: Int,
  move: Move?,
  after: List<Limb>,
  woken: List<Id> = [],
  budded: List<Id> = [],
  reachable: List<Wire> = [],
}

// Where the free shoot that's being pulled starts, among the limbs.
pub fn Aim.pulled_shoot(self) -> Int? {
  if @intent is :pull { @after[@place].shoot } else { none }
}

// An aim that has a move shows just what that move's preview has. One with no move shows every bud
// as it is.
pub spec fn is_faithful(aim: Aim, garden: Garden, limbs: [Limb]) -> Bool {
  move = aim.move
    else return aim.woken.is_empty()
      and aim.budded.is_empty()
      and aim.after.size == limbs.size
      and every k in 0..limbs.size {
        aim.after[k].side == limbs[k].side and aim.after[k].signal == limbs[k].signal
      }

  outcome = preview.of(garden.tree, move, garden.date)
  aim.woken == outcome.woken
    and aim.budded == outcome.budded
    and identical(aim.after, lay_out(outcome.tree.trunk))
}

// The middle of the ring is the inner half of it. That's wider than a phone's pixel, and leaves
// the next joint along to be chosen as usual.
const ring_middle: F32 = 0.03

// Wood that's no farther apart than this differs only by rounding.
const hair: F32 = 0.0001

// The nearest joint, if any is within `reach`. Of several that lie exactly on each other there,
// it's the ringed one, or else the one that carries least.
fn nearest_of(limbs: [Limb], at: Vec2, reach: F32, ringed: Id?) -> Limb? {
  nearest = try limbs.min_by(limb => limb.distance(at))
  if nearest.distance(at) >= reach { return none }
  place = nearest.nearest(at)
  limbs
    .filter(limb => (limb.wood.heading - nearest.wood.heading) % 180 == 0)
    .filter(limb => limb.distance(place) < hair)
    .min_by(limb => (limb.wood.id != ringed, limb.load))
}

// The joint in the ground can't be taken.
fn joint_at(limbs: [Limb], at: Vec2, reach: F32, ringed: Id? = none) -> Id? {
  nearest_of(limbs[1..], at, reach, ringed)?.wood.id
}

// A bud is at the end of its joint, so the start of the next hardened joint counts for it too. The
// one in the ground has a bud like any other.
fn bud_at(limbs: [Limb], at: Vec2, reach: F32, ringed: Id? = none) -> Id? {
  nearest = try nearest_of(limbs, at, reach, ringed)
  is_at_start = (at - nearest.from).dot(nearest.to - nearest.from) < joint_length * joint_length / 3
  if is_at_start and nearest.wood.is_hard and nearest.parent is some(below) {
    limbs[below].wood.id
  } else {
    nearest.wood.id
  }
}

// The joint that a job's ring is on, if this tool can do the job. Either can drag a shoot.
fn Tool.ringed(self, limbs: [Limb], job: Job) -> Id? {
  match job.move {
    :cut(id) if self is :secateurs => id
    :notch(id) if self is :knife => id
    :tie(id, _) =>
      shoot_of(limbs, try find(limbs, id)).min_by(limb => limb.distance(job.at))?.wood.id
    else => none
  }
}

pub fn is_at_ring(job: Job?, at: Vec2) -> Bool {
  job is some(next) and (at - next.at).length() < ring_middle
}

// The joint that this tool takes at a place, while `job` is the one that's pointed out.
pub fn Tool.target(self, limbs: [Limb], job: Job?, at: Vec2, reach: F32) -> Id? {
  // However the wood lies, a job's own tool does just that job at the middle of its ring.
  claim if is_at_ring(job, at) {
    match (job?.move, self) {
      (some(:cut(id)), :secateurs) | (some(:notch(id)), :knife) => result == id
      else => true
    }
  }

  ringed = if job is some(next) { @ringed(limbs, next) } else { none }
  if ringed is not none and is_at_ring(job, at) { return ringed }
  if self is :knife { bud_at(limbs, at, reach, ringed) } else { joint_at(limbs, at, reach, ringed) }
}

pub fn of_move(garden: Garden, limbs: [Limb], move: Move) -> Aim? {
  claim if result is some(aim) {
    is_faithful(aim, garden, limbs)
      and (identical(aim.move, some(move)) or (move is :notch(_) and aim.move is none))
  }

  (id, intent) = match move {
    :cut(id) => (id, Intent.cut)
    :tie(id, wire) => (id, Intent.tie(wire))
    :untie(id) => (id, Intent.untie)
    :notch(id) => (id, Intent.notch)
  }

  place = try find(limbs, id)
  if intent is :notch and limbs[place].notch_refusal() is some(why) {
    return Aim { intent: :refused(why), place, move: none, after: limbs }
  }

  outcome = preview.of(garden.tree, move, garden.date)
  Aim {
    intent,
    place,
    move,
    after: lay_out(outcome.tree.trunk),
    woken: outcome.woken,
    budded: outcome.budded,
  }
}

// A shoot snaps to a wire that's this near to the hand.
const snap: F32 = 0.16

// The aim of a hand that has taken hold of the joint `id`, and has moved to `at`.
pub fn of_drag(garden: Garden, limbs: [Limb], id: Id, at: Vec2, job: Job? = none) -> Aim? {
  claim if result is some(aim) { is_faithful(aim, garden, limbs) }
  claim result?.move is not some(:cut(_) | :notch(_))

  // Only green, tied wood is offered for untying, so any other springs back or stays put.
  claim if result?.move is some(:untie(_)) {
    limbs.any(limb => limb.wood.id == id and not limb.wood.is_hard and limb.wood.tie is not none)
  }

  place = try find(limbs, id)
  if limbs[place].wood.is_hard {
    return Aim { intent: :strain, place, move: none, after: limbs }
  }

  shoot = shoot_of(limbs, place)
  reachable = garden.wires.filter(wire => can_reach(shoot, wire))

  // Where wires fork or cross, the ringed shoot goes to the one that its job is for.
  best = reachable.min_by(wire => {
    is_on_advised =
      job?.move == some(:tie(shoot[0].wood.id, wire)) and wire.distance(at) < ring_middle
    (not is_on_advised, wire.distance(at))
  })

  if best is some(wire) and wire.distance(at) < snap {
    return Aim { ..try of_move(garden, limbs, :tie(shoot[0].wood.id, wire)), reachable }
  }

  if first_to_untie(limbs, place) is some(first) {
    return Aim { ..try of_move(garden, limbs, :untie(first)), reachable }
  }

  after = bent_toward(garden, limbs, limbs[place].shoot, at)
  Aim { intent: :pull, place, move: none, after, reachable }
}

// The limbs as they lie while the shoot that starts at `first` is pulled toward `at`. It takes the
// shape that one more wire would give it, but only that shape is kept, and the shoot stays free.
fn bent_toward(garden: Garden, limbs: [Limb], first: Int, at: Vec2) -> List<Limb> {
  to_hand = Wire { id: garden.wires.size, from: limbs[first].from, to: at }
  tied = preview.of(garden.tree, :tie(limbs[first].wood.id, to_hand), garden.date)
  bent = lay_out(tied.tree.trunk)
  List.filled_by(limbs.size, k => {
    wood = bent[k].wood
    Limb {
      ..limbs[k],
      wood: if limbs[k].shoot == first { wood.untied(wood.heading) } else { wood },
      from: bent[k].from,
      to: bent[k].to,
    }
  })
}
