// A pear tree. Other modules can only change one through these methods.
import ./joint { Joint, Outlet }
import ./laws
import ./wood { Id, Wood }

const maiden_joints = 11

pub type Tree { pub readonly trunk: Joint, next_id: Id }
  claim every method { laws.wood_stays_put(old @trunk, @trunk) }
  claim every method { laws.buds_wake_by_signal(old @trunk, @trunk) }

// A maiden, as it comes from the nursery: one straight stem, a year old. Its joints are numbered up
// from `first_id`, and since a joint's luck goes by its number, that makes each tree different.
pub fn Tree.new(first_id: Id) -> Tree {
  var above: Outlet = :tip(0)
  for k in reverse 1..maiden_joints {
    above = :joint(Joint(maiden_wood(first_id + k), above, :closed))
  }

  Tree { trunk: Joint(maiden_wood(first_id), above, :closed), next_id: first_id + maiden_joints }
}

fn maiden_wood(id: Id) -> Wood { Wood { ..Wood(id, 0), is_hard: true } }

// Cuts off a joint and all that it carries. The one that stands in the ground can't be cut.
pub fn Tree.cut(edit self, id: Id) { @trunk = @trunk.without(id) }
