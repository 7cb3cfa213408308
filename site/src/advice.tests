// Whatever has been done to a tree, these follow the advice as a player would, and judge it by what
// the line below says and what comes to be on the wall. They use none of the gardener's reasoning.
import shading { Vec2 }
import ./rules/calendar { weeks_per_year }
import ./rules/garden { Garden }
import ./rules/gardener { Job, next_job }
import ./rules/limbs { Limb, can_reach, find, lay_out, shoot_of }
import ./rules/pattern { Pattern, percent_filled }
import ./rules/wire { Wire }
import ./words

// A slip's numbers choose a joint, a wire or a length of time. `tangle` is a run of weeks in each
// of which some shoots are tied to whatever they can reach.
type Slip = cut(u16) | cut_by_fork(u8) | tie(u8, u8) | neglect(u8) | tangle(u8) | tend(u8)

type Slips = List<Slip> where it.size <= 12

// How many jobs the player gets through in a week.
table Diligence | jobs: Int {
  leisurely     | 1
  steady        | 2
  eager         | 100
}

fn slip_up(edit garden: Garden, slip: Slip) {
  limbs = lay_out(garden.tree.trunk).filter(limb => limb.parent is not none)
  match slip {
    :cut(k) => cut_one(edit garden, limbs, k)
    :cut_by_fork(k) => {
      near = limbs.filter(limb => garden.wires.any(wire => limb.distance(wire.from) < 0.2))
      cut_one(edit garden, near, k)
    }
    :tie(k, w) => tie_one(edit garden, k, w)
    :neglect(weeks) => for _ in 0..Int(weeks) * 2 { garden.pass_week() }
    :tangle(weeks) => for week in 0..Int(weeks) {
      for k in 0..3 { tie_one(edit garden, week * 7 + k * 5, week + k) }
      garden.pass_week()
    }
    :tend(weeks) => gardener.tend(edit garden, weeks)
  }
}

fn cut_one(edit garden: Garden, limbs: [Limb], k: Int) {
  if not limbs.is_empty() { garden.make(:cut(limbs[k % limbs.size].wood.id)) }
}

fn tie_one(edit garden: Garden, k: Int, w: Int) {
  shoots = soft_shoots(lay_out(garden.tree.trunk))
  if shoots.is_empty() { return }
  shoot = shoots[k % shoots.size]
  wires = garden.wires.filter(wire => can_reach(shoot, wire))
  if not wires.is_empty() { garden.make(:tie(shoot[0].wood.id, wires[w % wires.size])) }
}

fn soft_shoots(limbs: [Limb]) -> List<List<Limb>> {
  var shoots = List<List<Limb>>()
  for k, limb in limbs {
    if limb.shoot == k and not limb.wood.is_hard { shoots.push(shoot_of(limbs, k)) }
  }

  shoots
}

fn filled(garden: Garden) -> Int { percent_filled(garden.wires, lay_out(garden.tree.trunk)) }

fn has_wood(limbs: [Limb], wire: Wire, at: Vec2) -> Bool {
  limbs.any(limb => limb.is_tied_to(wire) and limb.distance(at) < 0.1)
}

// The first bare place on a wire that the tree has come to, if nothing near it is growing.
fn dead_end(limbs: [Limb], wire: Wire) -> Vec2? {
  spots = List.filled_by((wire.length() / 0.08).round().to_int_clamped(2, 99) - 2, k => {
    wire.point(F32(k + 2) * 0.08)
  })

  bare = try spots.first_where(spot => not has_wood(limbs, wire, spot))
  is_reached = bare != spots[0]
    or limbs.any(limb => limb.wood.tie is not none and limb.distance(wire.from) < 0.05)
  is_growing = limbs.any(limb => {
    limb.distance(bare) < 0.5
      and (not limb.wood.is_hard or limb.ahead is :tip(_) or limb.side is :tip(_))
  })

  if is_reached and not is_growing { bare } else { none }
}

// Whether a shoot among the prunings could have been tied over a place that's left a dead end.
fn wastes_a_shoot(before: Garden, after: Garden) -> Bool {
  left = lay_out(after.tree.trunk)
  pruned = soft_shoots(lay_out(before.tree.trunk)).filter(s => find(left, s[0].wood.id) is none)
  before.wires.any(wire => {
    bare = dead_end(left, wire) else return false
    pruned.any(shoot => {
      var tied = copy before
      tied.make(:tie(shoot[0].wood.id, wire))
      can_reach(shoot, wire) and has_wood(lay_out(tied.tree.trunk), wire, bare)
    })
  })
}

fn do_job(edit garden: Garden, job: Job) {
  (before, limbs) = (garden, lay_out(garden.tree.trunk))
  garden.make(job.move)
  expect garden != before
  match job.move {
    :tie(id, wire) => {
      shoot = shoot_of(limbs, find(limbs, id) else panic("there's no such joint"))
      expect shoot[0].wood.id == id and can_reach(shoot, wire) and before.wires.has(wire)
    }
    :cut(id) => {
      place = find(limbs, id) else panic("there's no such joint")
      is_trained = limbs[place..place + limbs[place].load].any(limb => limb.wood.tie is not none)
      if is_trained { expect filled(before) < 100 }
      if words.why(job.reason).contains("No wire needs it") {
        expect not is_trained and not wastes_a_shoot(before, garden)
      }
    }
  }
}

// The pattern must be full after twenty years, and at every moment from when it first is.
fn follow_advice(take garden: Garden, diligence: Diligence) {
  var weeks_full = 0
  for week in 0..23 * weeks_per_year {
    for _ in 0..diligence.jobs {
      do_job(edit garden, next_job(garden) else break)
      expect weeks_full == 0 or filled(garden) == 100
    }

    if diligence is :eager { expect next_job(garden) is none }
    garden.pass_week()
    if filled(garden) == 100 { weeks_full += 1 } else { expect weeks_full == 0 }
    expect weeks_full > 0 or week + 1 < 20 * weeks_per_year
    if weeks_full == 3 * weeks_per_year { return }
  }
}

test "whatever came before, the advice fills every wire within twenty years, for good" (
  pattern: Pattern,
  seed: u16,
  slips: Slips,
  diligence: Diligence,
) {
  set_time_limit(10m)
  var garden = Garden(pattern, seed)
  for slip in slips { slip_up(edit garden, slip) }
  follow_advice(garden, diligence)
}

// The second has so many branches that stop short that they starve the rest, until they're cut out.
test "a lattice that was tangled for years is sorted out" {
  var garden = Garden(:lattice, 0)
  tangles: List<u8> = each([106], [242, 249])
  for weeks in tangles { slip_up(edit garden, :tangle(weeks)) }
  follow_advice(garden, each(Diligence.leisurely, Diligence.eager))
}
