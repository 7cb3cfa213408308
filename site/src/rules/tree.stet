// A pear tree. Other modules can only change one through these methods.
import shading { Vec2 }
import ./calendar { Date }
import ./joint { Footing, Joint, Outlet }
import ./laws
import ./sap { Ration }
import ./wire { Wire }
import ./wood { Id, Season, Wood }

const maiden_joints = 11
const ground = Footing { base: Vec2.zero(), parent: 0, is_fork: false }

pub type Tree { pub readonly trunk: Joint, pub readonly next_id: Id }
  // A number names just one joint, so a move can't act in two places.
  claim every method {
    if laws.is_numbered_apart(old @trunk, old @next_id) { laws.is_numbered_apart(@trunk, @next_id) }
  }
  claim every method except [make, cut] { laws.keeps_all_wood(old @trunk, @trunk) }
  claim every method { laws.wood_stays_put(old @trunk, @trunk) }
  claim every method { laws.buds_wake_by_signal(old @trunk, @trunk) }
  claim every method { laws.tips_live_on(old @trunk, @trunk) }
  claim every method except [pass] { laws.keeps_thresholds(old @trunk, @trunk) }
  claim every method except [pass] { laws.nothing_hardens(old @trunk, @trunk) }
  claim every method except [pass] { laws.keeps_spurs(old @trunk, @trunk) }

// A maiden, as it comes from the nursery: one straight stem, a year old. Its joints are numbered up
// from `first_id`, and since a joint's luck goes by its number, that makes each tree different.
pub fn Tree.new(first_id: Id, stake: Wire? = none) -> Tree {
  claim laws.is_numbered_apart(result.trunk, result.next_id) and laws.is_all_hard(result.trunk)

  var above: Outlet = :tip(0)
  for k in reverse 1..maiden_joints {
    invariant if above is :joint(joint) { laws.is_all_hard(joint) }
    invariant every id: Id {
      (if above is :joint(joint) { laws.numbered(joint, id) } else { 0 })
        == (if first_id + k <= id < first_id + maiden_joints { 1 } else { 0 })
    }

    above = :joint(Joint(maiden_wood(first_id + k, stake), above, :closed))
  }

  Tree {
    trunk: Joint(maiden_wood(first_id, stake), above, :closed),
    next_id: first_id + maiden_joints,
  }
}

fn maiden_wood(id: Id, stake: Wire?) -> Wood {
  soft = if stake is some(wire) { Wood(id, 0).tied(wire, 0) } else { Wood(id, 0) }
  soft.after(:autumn)
}

// A tree as it was kept, unless two joints have one number, or will have once it grows.
pub fn Tree.restore(take trunk: Joint, next_id: Id) -> Tree? {
  claim if result is some(tree) { laws.is_numbered_apart(tree.trunk, tree.next_id) }

  var taken = Set<Id>()
  if not take_numbers(trunk, next_id, edit taken) { return none }
  Tree { trunk, next_id }
}

// Adds the numbers of a joint and all that it carries. Returns false if one of them isn't free.
fn take_numbers(joint: Joint, next_id: Id, edit taken: Set<Id>) -> Bool {
  claim if result {
    every id: Id {
      laws.numbered(joint, id) + (if (old taken).has(id) { 1 } else { 0 })
          == (if taken.has(id) { 1 } else { 0 })
        and (id < next_id or laws.numbered(joint, id) == 0)
    }
  }

  if joint.wood.id >= next_id or taken.has(joint.wood.id) { return false }
  taken.add(joint.wood.id)
  if joint.ahead is :joint(next) and not take_numbers(next, next_id, edit taken) { return false }
  if joint.side is :joint(first) { take_numbers(first, next_id, edit taken) } else { true }
}

// All that a gardener can do to a tree.
pub type Move = cut(Id) | tie(Id, Wire) | untie(Id) | notch(Id)

pub fn Tree.make(edit self, move: Move, date: Date) {
  claim laws.is_made(old @trunk, @trunk, move, date)

  match move {
    :cut(id) => @cut(id, date)
    :tie(id, wire) => @tie(id, wire)
    :untie(id) => @untie(id)
    :notch(id) => @notch(id)
  }
}

// Cuts off a joint and all that it carries. The one that stands in the ground can't be cut.
fn Tree.cut(edit self, id: Id, date: Date) { @trunk = @trunk.without(id, date.is_high_summer()) }

// Bends a soft joint and those straight ahead of it onto a wire. It does nothing to a hard one.
fn Tree.tie(edit self, id: Id, wire: Wire) { @trunk = @trunk.tied(id, wire, ground, false) }

// Frees a soft, tied joint and the rest of its branch. It does nothing to any other.
fn Tree.untie(edit self, id: Id) { @trunk = @trunk.untied(id, ground, 0, none) }

// Notches a joint's bud. It does nothing to one that isn't asleep on hardened wood.
fn Tree.notch(edit self, id: Id) { @trunk = @trunk.notched(id) }

pub fn Tree.thirst(self) -> Size { @trunk.thirst(Vec2.zero()) }

pub fn Tree.drink(edit self, edit ration: Ration) {
  @trunk = @trunk.fed(Vec2.zero(), edit ration, edit @next_id)
}

pub fn Tree.pass(edit self, season: Season) {
  claim season is :spring(_) or laws.keeps_thresholds(old @trunk, @trunk)
  claim if season is :autumn {
    laws.is_all_hard(@trunk)
  } else {
    laws.nothing_hardens(old @trunk, @trunk)
  }

  @trunk = @trunk.after(season)
}
