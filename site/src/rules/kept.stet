// A garden as the text that a browser keeps. That text may come back damaged, or changed by hand.
import json { Json }
import ./calendar { Date }
import ./garden { Crop, Garden, least_pear }
import ./geometry { Heading }
import ./growth { joint_cost }
import ./joint { Joint, Outlet }
import ./laws
import ./limbs { Limb, Opening, lay_out }
import ./pattern { Pattern }
import ./sap { Ledger }
import ./tree { Tree }
import ./wire { Wire }
import ./wood { Id, Spur, Threshold, Wood }

// Wires, places and signals all follow from the rest, so they aren't kept. The joints are listed as
// `lay_out` has them, since a long branch would nest more deeply than JSON can be read.
data Kept {
  pattern: Pattern,
  date: Date,
  sap: Ledger,
  last_crop: Crop,
  pears_picked: Int,
  next_id: Id,
  joints: List<KeptJoint>,
}

Kept is Json { is_saved = true }

// `wire` is the number of the one that it's tied to.
data KeptJoint {
  id: Id,
  heading: Heading,
  threshold: Threshold,
  is_hard: Bool,
  spur: Spur,
  wire: Int?,
  ahead: Opening,
  side: Opening,
  is_notched: Bool = false,
  has_fruit_bud: Bool = false,
}

pub fn write(garden: Garden) -> Text {
  json.encode(Kept {
    pattern: garden.pattern,
    date: garden.date,
    sap: garden.sap,
    last_crop: garden.last_crop,
    pears_picked: garden.pears_picked,
    next_id: garden.tree.next_id,
    joints: lay_out(garden.tree.trunk).map(kept_joint),
  })
}

fn kept_joint(limb: Limb) -> KeptJoint {
  KeptJoint {
    id: limb.wood.id,
    heading: limb.wood.heading,
    threshold: limb.wood.threshold,
    is_hard: limb.wood.is_hard,
    spur: limb.wood.spur,
    wire: limb.wood.tie?.id,
    ahead: limb.ahead,
    side: limb.side,
    is_notched: limb.wood.is_notched,
    has_fruit_bud: limb.wood.has_fruit_bud,
  }
}

// Nothing is mended, so this gives none for a garden that breaks a rule.
pub fn read(text: Str) -> Garden? {
  // The other rules are claims on the types, so no garden can be made that breaks them.
  claim if result is some(garden) {
    laws.is_numbered_apart(garden.tree.trunk, garden.tree.next_id)
  }

  kept = try json.try_decode<Kept>(text)
  if not kept.is_in_bounds() or not kept.is_planted() or not kept.is_in_season() { return none }
  tree = try Tree.restore(try trunk_of(kept.joints, kept.pattern.wires()), kept.next_id)
  Garden.restore(kept.pattern, tree, kept.sap, kept.date, kept.last_crop, kept.pears_picked)
}

// No tree comes near these, since a thicket starves itself at some 1,100 joints, and a year has
// under 38,000 drops. They stop text that was written by hand from hanging the page, or
// overflowing.
const most_joints = 2000
const most_sap = 100_000
const most_counted = 1_000_000_000_000

fn Kept.is_in_bounds(self) -> Bool {
  crop = @last_crop
  1 <= @date.year <= most_counted
    and crop.pears.size <= @pears_picked <= most_counted
    and @next_id <= most_counted
    and @sap.total <= most_sap
    and @joints.size <= most_joints
    and @joints.all(joint => joint.id >= 0 and not joint.hoards_sap())
    and 0 <= crop.shriveled <= most_joints - crop.pears.size
    and crop.pears.all(pear => least_pear <= pear.sap <= most_sap)
}

// A tip spends its sap as soon as it has enough for a joint.
fn KeptJoint.hoards_sap(self) -> Bool {
  [@ahead, @side].any(opening => opening is :tip(sap) and sap >= joint_cost)
}

// Nothing can move or untie the joint in the ground.
fn Kept.is_planted(self) -> Bool {
  foot = @joints.first() else return false
  foot.is_hard and foot.heading == 0 and foot.wire == 0
}

// No sap is given out before it rises, and pears hang only in summer, with sap that was given them.
// Fruit buds last from July until November.
fn Kept.is_in_season(self) -> Bool {
  pears = @joints.filter_map(joint => if joint.spur is :pear(sap) { some(sap) } else { none })
  (@date.week > calendar.sap_starts or @sap.rising == @sap.total)
    and (pears.is_empty() or calendar.fruit_sets <= @date.week < calendar.harvest)
    and pears.sum(sap => i128(sap)) <= @sap.fruit
    and (calendar.july <= @date.week < calendar.wood_hardens
      or not @joints.any(joint => joint.has_fruit_bud))
}

// Each joint is listed before those that it carries, so this builds from the end of the list.
fn trunk_of(joints: [KeptJoint], wires: [Wire]) -> Joint? {
  var branches = List<Joint>()
  for kept in reverse joints {
    tie = if kept.wire is some(id) { some(try wires.get(id)) } else { none }
    wood = try Wood.restore(
      kept.id, kept.heading, kept.threshold, kept.is_hard, kept.spur, tie, kept.is_notched,
      kept.has_fruit_bud,
    )
    ahead = try outlet_of(kept.ahead, edit branches)
    side = try outlet_of(kept.side, edit branches)
    branches.push(try Joint.restore(wood, ahead, side))
  }

  if branches.size == 1 { branches.pop() } else { none }
}

fn outlet_of(opening: Opening, edit branches: List<Joint>) -> Outlet? {
  match opening {
    :closed => :closed
    :tip(sap) => :tip(sap)
    :joint => :joint(try branches.pop())
  }
}
