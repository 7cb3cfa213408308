// These play at random, and check the rules by the places on the wall, which no claim mentions.
import math
import shading { vec2 }
import ./calendar
import ./garden { Garden }
import ./gardens { tended }
import ./growth
import ./meddling { PlainSlip, Slip, meddle, meddled, move_of }
import ./pattern { Pattern }
import ./preview

// Each tree is tended until then, so that it has hard and soft wood, both tied and free.
const second_june = 60

// These tests take long lists of slips, so the weeks are kept few, and most cuts leave a tree.
fn gentle(slip: Slip) -> Slip {
  match slip {
    :cut(k) => :trim(k)
    :neglect(weeks) => :neglect(weeks % 16)
    :tend(weeks) => :tend(weeks % 16)
    else => slip
  }
}

test "hardened wood is always where it hardened" (
  pattern: Pattern,
  seed: u16,
  slips: List<PlainSlip>,
) {
  var garden = tended(pattern, seed, second_june), hardened = Map<Id, (Vec2, Vec2)>()
  for slip in slips {
    before = lay_out(garden.tree.trunk)
    meddle(edit garden, gentle(slip))
    limbs = lay_out(garden.tree.trunk)
    ids = Set.of(limbs.map(limb => limb.wood.id))
    expect ids.size == limbs.size
    if slip is not :cut(_) | :trim(_) | :tend(_) {
      expect before.all(limb => ids.has(limb.wood.id))
    }

    for limb in limbs.filter(limb => limb.wood.is_hard) {
      expect hardened.get_or_insert(limb.wood.id, (limb.from, limb.to)) == (limb.from, limb.to)
    }
  }
}

// Each joint's number, the number of the one that it stands on, and where it ends.
data Placed { id: Id, parent: Id?, x: F64, y: F64 }

fn model_places(joint: Joint, parent: Id?, x: F64, y: F64) -> List<Placed> {
  radians = F64(joint.wood.heading) * math.pi / 180
  end = Placed {
    id: joint.wood.id,
    parent,
    x: x + 0.08 * radians.sin(),
    y: y + 0.08 * radians.cos(),
  }

  var places: List<Placed> = [end]
  if joint.ahead is :joint(next) { places.append(model_places(next, end.id, end.x, end.y)) }
  if joint.side is :joint(first) { places.append(model_places(first, end.id, end.x, end.y)) }
  places
}

test "each joint is laid out where a plain model says" (
  pattern: Pattern,
  seed: u16,
  slips: List<PlainSlip>,
) {
  garden = meddled(tended(pattern, seed, second_june), slips.map(slip => gentle(slip)))
  (limbs, places) = (lay_out(garden.tree.trunk), model_places(garden.tree.trunk, none, 0, 0))
  expect limbs.map(limb => limb.wood.id) == places.map(placed => placed.id)
  for k, limb in limbs {
    expect limb.parent.map(below => limbs[below].wood.id) == places[k].parent
    expect limb.from == (limb.parent.map(below => limbs[below].to) else Vec2.zero())
    expect (limb.to - vec2(F32(places[k].x), F32(places[k].y))).length() < 0.0001
  }
}

test "a cut takes the joint and what it carries, and nothing else" (pattern: Pattern, k: u8) {
  var garden = tended(pattern, 0, second_june)
  limbs = lay_out(garden.tree.trunk)
  place = 1 + k % (limbs.size - 1)
  garden.make(:cut(limbs[place].wood.id))
  kept = limbs[..place] + limbs[place + limbs[place].load..]
  expect lay_out(garden.tree.trunk).map(limb => limb.wood.id) == kept.map(limb => limb.wood.id)
}

test "what a joint carries, and where its side shoot starts, agree with each joint's parent" (
  pattern: Pattern,
  seed: u16,
) {
  limbs = lay_out(tended(pattern, seed, second_june).tree.trunk)
  for place in 0..limbs.size {
    var above: List<Int> = [place]
    for k, limb in limbs {
      if limb.parent is some(below) and above.has(below) { above.push(k) }
      expect carries(limbs, place, k) == above.has(k)
    }

    expect carried(limbs, place) == above.map(k => limbs[k])
    expect side_shoot(limbs, place)
      == limbs.find_where(limb => limb.is_fork and limb.parent == place)
  }
}

test "a tie takes the whole of a soft shoot, and bends no other wood that's free" (
  pattern: Pattern,
  seed: u16,
  slips: List<PlainSlip>,
) {
  var garden = tended(pattern, seed, second_june)
  for slip in slips {
    (before, move) = (lay_out(garden.tree.trunk), move_of(garden, slip))
    meddle(edit garden, gentle(slip))
    some(:tie(id, wire)) = move else continue
    for k, limb in lay_out(garden.tree.trunk) {
      was = before[k].wood
      if before[before[k].shoot].wood.id == id and not was.is_hard {
        expect limb.wood.tie == wire
      } else {
        expect limb.wood.tie == was.tie
        expect limb.wood == was or (was.tie is not none and not was.is_hard)
      }
    }
  }
}

// The green joints that run on from one another along a wire, with the one at `place` among them.
fn model_branch(limbs: [Limb], place: Int) -> List<Int> {
  wire = limbs[place].wood.tie else return []
  var run = List<Int>()
  for k, limb in limbs {
    is_green_on_wire = not limb.wood.is_hard and limb.is_tied_to(wire)

    // Whatever carries a joint on is next in the list, unless that's a side shoot beside a tip.
    carries_on = k > 0 and limb.parent == k - 1 and limbs[k - 1].ahead is not :tip(_)
    if not (is_green_on_wire and carries_on) {
      if run.has(place) { break }
      run.clear()
    }

    if is_green_on_wire { run.push(k) }
  }

  if run.has(place) { run } else { [] }
}

test "wherever it's held, the green part of a branch comes off whole, in a free shoot's shape" (
  pattern: Pattern,
  seed: u16,
  slips: List<PlainSlip>,
) {
  garden = meddled(tended(pattern, seed, second_june), slips.map(slip => gentle(slip)))
  before = lay_out(garden.tree.trunk)
  for held in 0..before.size {
    (branch, first) = (model_branch(before, held), first_to_untie(before, held))
    expect first == branch.first().map(k => before[k].wood.id)
    after = lay_out(preview.of(garden.tree, :untie(first else continue), garden.date).tree.trunk)
    for k, limb in after {
      was = before[k].wood
      if branch.has(k) {
        parent = after[limb.parent else panic("it stands in the ground")]
        grown = if limb.is_fork {
          growth.wood_aside(parent.wood, was.id, parent.ahead is :closed)
        } else {
          growth.wood_ahead(parent.wood, parent.to, was.id)
        }

        expect limb.wood.tie is none and limb.wood.heading == grown.heading
        expect limb.wood.threshold == was.threshold
      } else {
        is_carried = branch[0] < k < branch[0] + before[branch[0]].load
        expect limb.wood.tie == was.tie
        expect (limb.wood == was and (is_carried or limb.to == before[k].to))
          or (is_carried and was.tie is not none)
      }
    }
  }
}

test "the buds that wake are those in the preview" (
  pattern: Pattern,
  seed: u16,
  slips: List<PlainSlip>,
) {
  var garden = tended(pattern, seed, second_june)
  for slip in slips {
    move = move_of(garden, slip) else {
      meddle(edit garden, gentle(slip))
      continue
    }

    (were_awake, shown) = (awake_buds(garden), preview.of(garden.tree, move, garden.date).woken)
    garden.make(move)
    expect awake_buds(garden).filter(id => not were_awake.has(id)).sorted() == shown.sorted()
  }
}

fn awake_buds(garden: Garden) -> List<Id> {
  lay_out(garden.tree.trunk).filter(limb => limb.side is :tip(_)).map(limb => limb.wood.id)
}

test "a soft shoot reaches farther as it grows, and a hard one reaches nothing" {
  var garden = Garden(:ladder, 0)
  wire = Wire { id: 9, from: vec2(0.5, 0.88), to: vec2(2, 0.88) }
  for _ in 0..8 { garden.pass_week() }
  expect not can_reach(shoot_of(lay_out(garden.tree.trunk), 11), wire)

  for _ in 0..8 { garden.pass_week() }
  expect can_reach(shoot_of(lay_out(garden.tree.trunk), 11), wire)
  expect not can_reach(shoot_of(lay_out(garden.tree.trunk), 10), garden.wires[0])
}

// What the tips, the woken buds and the pears would like in a week, as (shoots, fruit).
fn model_thirst(limbs: [Limb]) -> (Int, Int) {
  tips = limbs.filter(limb => limb.ahead is :tip(_) and not growth.is_resting(limb.wood, limb.to))
  (
    tips.sum(limb => 72 - min(limb.wood.heading.abs(), 90) * 42 / 90)
      + 60 * limbs.count(limb => limb.side is :tip(_)),
    5 * limbs.count(limb => limb.wood.spur is :pear(_)),
  )
}

// The ledger would balance even if all the sap went to the reserve, so no claim covers this.
test "each week the tree drinks all that it wants, or else nine tenths of what rises, by thirst" (
  pattern: Pattern,
  seed: u16,
  slips: List<PlainSlip>,
) {
  var garden = tended(pattern, seed, second_june)
  for slip in slips {
    meddle(edit garden, gentle(slip))
    if not garden.date.is_growing() { continue }
    (limbs, was) = (lay_out(garden.tree.trunk), garden.sap)
    (for_shoots, for_fruit) = model_thirst(limbs)
    garden.pass_week()

    risen = was.rising - garden.sap.rising
    (shoots, fruit) = (garden.sap.shoots - was.shoots, garden.sap.fruit - was.fruit)
    expect risen == was.rising / (calendar.sap_ends - (garden.date.week - 1))
    expect shoots + fruit == min(for_shoots + for_fruit, risen - risen / 10)
    expect shoots <= for_shoots and fruit <= for_fruit

    // Rounding can move a drop from each drinker to those that come after it.
    fair = (shoots + fruit) * for_fruit / max(for_shoots + for_fruit, 1)
    drinkers = limbs.count(limb => limb.ahead is :tip(_))
      + limbs.count(limb => limb.side is :tip(_))
      + for_fruit / 5
    expect (fruit - fair).abs() <= drinkers
  }
}

// The signal at each bud, worked out slowly from the tips down, with none of the joints' own sums.
fn model_signals(limbs: [Limb]) -> List<Int> {
  var heard = List.filled(limbs.size, 0), from_side = List.filled(limbs.size, 0)
  for k, limb in reverse limbs {
    if limb.ahead is :tip(_) { heard[k] = 850 - 3 * min(limb.wood.heading.abs(), 90) }
    if limb.side is :tip(_) { from_side[k] = 150 }
    from_spur = if limb.wood.spur is :bare { 0 } else { 40 }
    passed = (heard[k] + from_side[k] + from_spur) * 95 / 100
    below = limb.parent else continue
    if limb.is_fork { from_side[below] = passed } else { heard[below] = passed }
  }

  heard
}

test "each bud hears what a plain model says" (
  pattern: Pattern,
  seed: u16,
  slips: List<PlainSlip>,
) {
  var garden = tended(pattern, seed, second_june)
  for slip in slips {
    meddle(edit garden, gentle(slip))
    limbs = lay_out(garden.tree.trunk)
    expect limbs.map(limb => limb.signal) == model_signals(limbs)
    for limb in limbs {
      heard = if limb.wood.is_notched { limb.signal / 20 } else { limb.signal }
      expect limb.heard() == heard and (limb.side is not :closed or heard >= limb.wood.threshold)
    }
  }
}

test "a notch is made on just the buds that aren't refused" (
  pattern: Pattern,
  seed: u16,
  slips: List<PlainSlip>,
) {
  garden = meddled(tended(pattern, seed, second_june), slips.map(slip => gentle(slip)))
  for limb in lay_out(garden.tree.trunk) {
    is_made = preview.of(garden.tree, :notch(limb.wood.id), garden.date).tree != garden.tree
    expect is_made == (limb.notch_refusal() is none)
  }
}
