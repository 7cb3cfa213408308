import shading { vec2 }
import ./calendar { weeks_per_year }
import ./garden { Garden }
import ./gardener { advise, next_job, tend }
import ./gardens {
  filled, trained_wood, ladder_without_an_arm, neglected, opening_tree, run_weeks, scar_buds,
  scarred_tier, tended, tied_to,
}
import ./pattern { Pattern }
import ./wire { Wire }

fn cut_trunk(edit garden: Garden, height: F32) {
  trunk = tied_to(garden, garden.wires[0])
  limb = trunk.min_by(limb => limb.distance(vec2(0, height))) else panic("there's no trunk")
  garden.make(:cut(limb.wood.id))
}

fn tie_top_shoot(edit garden: Garden, wire: Wire) {
  limbs = lay_out(garden.tree.trunk)
  soft = limbs.filter(limb => not limb.wood.is_hard)
  top = soft.max_by(limb => limbs[limb.shoot].from.y) else panic("nothing is soft")
  expect can_reach(shoot_of(limbs, top.shoot), wire)
  garden.make(:tie(limbs[top.shoot].wood.id, wire))
}

fn is_filled_within(take garden: Garden, years: Int) -> Bool {
  for _ in 0..years {
    tend(edit garden, weeks_per_year)
    if filled(garden) == 100 { return true }
  }

  false
}

const june = 12

test "a trunk that's cut above the lowest tier grows back, with pears in every year" {
  var garden = opening_tree()
  cut_trunk(edit garden, 0.6)
  expect filled(garden) == 25
  for _ in 0..20 {
    tend(edit garden, weeks_per_year)
    expect garden.last_crop.pears.size > 0
  }

  expect filled(garden) == 100
}

test "a shoot that comes up beside the bare trunk wire is tied in as the new leader" {
  var garden = opening_tree()
  cut_trunk(edit garden, 0.6)
  for _ in 0..5 * weeks_per_year {
    garden.pass_week()
    limbs = lay_out(garden.tree.trunk)
    shoot = limbs.first_where(limb => {
      not limb.wood.is_hard and limb.load >= 5 and (limb.from - vec2(0, 0.56)).length() < 0.25
    }) else continue

    tend(edit garden, 1)
    leader = tied_to(garden, garden.wires[0])
    expect leader.any(limb => limb.wood.id == shoot.wood.id)
    return
  }

  panic("no shoot came up")
}

test "the opening tree recovers from any one cut" {
  set_time_limit(10m)
  whole = opening_tree()
  for limb in lay_out(whole.tree.trunk)[1..] {
    var garden = copy whole
    garden.make(:cut(limb.wood.id))
    expect is_filled_within(garden, 20)
  }
}

test "a ladder recovers when its new leader is tied to the lowest wire" (seed: u16) {
  var garden = Garden(:ladder, seed)
  garden.make(next_job(garden)?.move else panic("there's no advice"))
  run_weeks(edit garden, june)
  tie_top_shoot(edit garden, garden.wires[1])
  expect is_filled_within(garden, 20)
}

test "a ladder recovers when its uncut leader is tied to the second wire" (seed: u16) {
  var garden = neglected(:ladder, seed, june)
  leader = lay_out(garden.tree.trunk)[11]
  garden.make(:tie(leader.wood.id, garden.wires[3]))
  expect is_filled_within(garden, 20)
}

test "a fan or a lattice recovers from a first cut that's too high" (seed: u16) {
  set_time_limit(10m)
  var garden = Garden(each(Pattern.fan, Pattern.lattice), seed)
  cut_trunk(edit garden, 0.76)
  expect garden.tree.trunk.count() == 9
  expect is_filled_within(garden, 20)
}

test "a fan recovers from a year's neglect" (seed: u16) {
  garden = neglected(:fan, seed, weeks_per_year)
  expect is_filled_within(garden, 20)
}

fn cut_to_the_ground(pattern: Pattern, seed: u16) -> Garden {
  var garden = tended(pattern, seed, 10 * weeks_per_year)
  for limb in lay_out(garden.tree.trunk).filter(limb => limb.parent == 0) {
    garden.make(:cut(limb.wood.id))
  }

  expect garden.tree.trunk.count() == 1
  garden
}

test "a tree that's cut to the ground fills again in eleven years" (pattern: Pattern, seed: u16) {
  set_time_limit(10m)
  expect is_filled_within(cut_to_the_ground(pattern, seed), 11)
}

// On this one, the same arm would be renewed four times running.
test "an old lattice doesn't lose years to a run of bad luck" {
  expect is_filled_within(cut_to_the_ground(:lattice, 1100), 11)
}

// With no slip at all, a tier's shoot can start so high that it sweeps over the start of its wire.
test "a tier that misses the start of its wire is mended" {
  expect is_filled_within(Garden(:ladder, each(380, 434, 1440, 2745, 4938)), 9)
}

// The arm's tip comes to rest before there's enough wood past the last fork for the usual cut.
test "the last diagonal of a lattice is started even where its arm ends short" {
  var garden = Garden(:lattice, 14)
  cut_trunk(edit garden, 0.76)
  expect is_filled_within(garden, 12)
}

// The wires that lose any hardened wood while the head gardener fills the pattern.
fn wires_cut_back(take garden: Garden) -> List<Int> {
  before = trained_wood(garden)
  tend(edit garden, 20 * weeks_per_year)
  expect filled(garden) == 100
  kept = Set.of(trained_wood(garden).map(limb => limb.wood.id))
  lost = before.filter(limb => not kept.has(limb.wood.id))
  garden.wires.filter(wire => lost.any(limb => limb.is_tied_to(wire))).map(wire => wire.id)
}

test "a trunk that's cut at a tier costs at most one more branch" {
  var garden = opening_tree()
  cut_trunk(edit garden, F32(each(0.52, 0.6, 1.0, 1.08, 1.48, 1.56, 1.96, 2.04)))
  expect wires_cut_back(garden).size <= 1
}

test "a leader that was tied to the wrong wire is moved back while it's soft" {
  var garden = tended(:ladder, 0, june)
  leader = lay_out(garden.tree.trunk).first_where(limb => limb.parent == 7) else panic("no leader")
  tend(edit garden, 1)
  garden.make(:tie(leader.wood.id, garden.wires[3]))
  job = next_job(garden) else panic("there's no advice")
  expect job.reason == :retie and job.move == :tie(leader.wood.id, garden.wires[0])
}

test "a bud that's soon to wake by itself is waited for, and no trained wood is lost" {
  var garden = opening_tree()
  cut_trunk(edit garden, 0.6)
  scar_buds(edit garden, vec2(0, 0.6))
  expect advise(garden) is some(:await_bud(Forecast { year: 8, is_sure: true, .. }))
  expect wires_cut_back(garden).is_empty()
}

// In year 7 a stray comes up farther along the tier, and its signal is gone again by year 8.
test "a summer's strays don't make the head gardener give up on a bud" {
  var garden = opening_tree()
  cut_trunk(edit garden, 0.52)
  expect wires_cut_back(garden).is_empty()
}

test "a trained branch is given up at once if no notch would do, and no bud is due for years" {
  (wire, reason, lost) = each((4, Reason.renew, 3), (7, Reason.borrow_bud, 0))
  garden = scarred_tier(wire)
  expect next_job(garden)?.reason == reason
  expect wires_cut_back(garden) == [lost]
}

// ## Notching for a wire

test "a lost arm is replaced by way of a notch, by the end of year 9, for no trained wood" {
  var garden = ladder_without_an_arm(), notched_in = List<Int>()
  while garden.date.year <= 9 {
    for _ in 0..2 {
      job = next_job(garden) else break
      expect not job.costs_trained_wood(lay_out(garden.tree.trunk))
      if job.move is :notch(_) { notched_in.push(garden.date.year) }
      garden.make(job.move)
    }

    garden.pass_week()
  }

  expect notched_in.first() == 6 and filled(garden) == 100
}

test "whichever tier is lost, a notch spares the rest" {
  var garden = opening_tree()
  wire = garden.wires[each(1..9)]
  garden.make(:cut(tied_to(garden, wire)[0].wood.id))
  expect wires_cut_back(garden).is_empty()
}

test "a bud that a notch would wake isn't waited for" {
  var garden = opening_tree()
  cut_trunk(edit garden, 0.6)
  expect next_job(garden)?.reason == :notch_for_wire
}
