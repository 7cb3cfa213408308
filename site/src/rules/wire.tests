import ./calendar
import ./garden { Garden }
import ./gardens {
  bud_behind, bud_near, july_ladder, limb_of, run_until, run_weeks, shoot_base, shoot_near, tended,
  tied_down, tied_to, untying, upright_leader,
}
import ./limbs { Limb, can_reach, find, first_to_untie, lay_out }
import ./preview

const level_wire = Wire { id: 1, from: vec2(0, 0.4), to: vec2(2, 0.4) }
const upright_wire = Wire { id: 2, from: vec2(0, 0), to: vec2(0, 2.4) }

// A maiden that was cut back in March, and has three new shoots by the end of April. The first
// joint of the middle one is returned too.
fn headed_back() -> (Garden, Int) {
  var garden = Garden(:ladder, 0)
  garden.make(:cut(6))
  run_weeks(edit garden, 8)
  middle = lay_out(garden.tree.trunk).first_where(limb => limb.parent == 4 and limb.is_fork)
  (garden, (middle else panic("the bud didn't grow")).wood.id)
}

test "a tied shoot follows its wire all summer, and curls away from it the next" {
  var (garden, shoot) = headed_back()
  garden.make(:tie(shoot, level_wire))
  run_weeks(edit garden, 40)
  arm = tied_to(garden, level_wire)
  expect arm.size == 8 and arm[1..].all(limb => level_wire.distance(limb.to) < 0.02)
  expect level_wire.distance(arm[0].to) < 0.03  // This one is still sweeping onto the wire.

  run_weeks(edit garden, 26)
  expect tied_to(garden, level_wire).size == 8
  laid = lay_out(garden.tree.trunk)
  last = find(laid, arm[7].wood.id) else panic("the arm is gone")
  expect limbs.shoot_of(laid, last + 1).any(limb => limb.to.y > 0.8)
}

// Both are on one tree, so that they share its sap, and only their headings differ.
test "a level shoot sets fruit, while an upright one grows twice as far and sets none" {
  var (garden, shoot) = headed_back()
  leader = lay_out(garden.tree.trunk).first_where(limb => limb.parent == 5) else panic("no leader")
  garden.make(:tie(shoot, level_wire))
  garden.make(:tie(leader.wood.id, upright_wire))
  (level_was, upright_was) = (tied_to(garden, level_wire).size, tied_to(garden, upright_wire).size)

  run_weeks(edit garden, calendar.weeks_per_year + 4)
  (level, upright) = (tied_to(garden, level_wire), tied_to(garden, upright_wire))
  expect level.count(limb => limb.wood.spur is :pear(_)) >= 2
  expect upright.all(limb => limb.wood.spur is :bare)
  expect upright.size - upright_was >= 2 * (level.size - level_was)
}

test "a shoot can be tied until November, and not after" {
  var (garden, shoot) = headed_back()
  run_weeks(edit garden, calendar.wood_hardens - 9)
  var in_october = copy garden
  in_october.make(:tie(shoot, level_wire))
  expect not tied_to(in_october, level_wire).is_empty()

  garden.pass_week()
  before = garden
  garden.make(:tie(shoot, level_wire))
  expect garden == before
}

test "a tip rests at the end of its wire" {
  short = Wire { ..level_wire, to: vec2(0.5, 0.4) }
  var (garden, shoot) = headed_back()
  garden.make(:tie(shoot, short))
  run_weeks(edit garden, 2 * calendar.weeks_per_year)
  end = tied_to(garden, short).last() else panic("nothing is tied")
  expect end.ahead is :tip(_) and 0.42 < end.to.x <= 0.5
}

// ## Untying

test "a shoot that's untied in the week it was tied is as if it had never been touched" {
  var garden = tied_down()
  expect bud_near(july_ladder(), bud_behind).heard() == 1053
  expect bud_near(garden, bud_behind).heard() == 902

  move = untying(garden, shoot_near(garden, shoot_base)[3])
  expect preview.of(garden.tree, move, garden.date).woken.is_empty()
  garden.make(move)
  expect shoot_near(garden, shoot_base).map(limb => limb.wood.heading) == [26, 20, 20, 20, 16, 18]
  expect garden == july_ladder()

  run_until(edit garden, calendar.harvest)
  expect garden.last_crop.pears.size == 78 and (garden.last_crop.grams() + 50) / 100 == 109
}

test "what grew along the wire springs free too, wherever it's held, and can be tied again" {
  var garden = tied_down(calendar.july + 4)
  garden.make(untying(garden, shoot_near(garden, shoot_base)[each(0..7)]))
  shoot = shoot_near(garden, shoot_base)
  expect shoot.map(limb => limb.wood.heading) == [26, 20, 20, 20, 16, 18, 18]
  expect shoot.all(limb => limb.wood.tie is none) and can_reach(shoot, garden.wires[3])

  var left_free = copy garden
  run_weeks(edit left_free, 4)
  grown = shoot_near(left_free, shoot_base)
  expect grown.size > 7 and grown.all(limb => limb.wood.tie is none)

  garden.make(:tie(shoot[0].wood.id, garden.wires[3]))
  expect garden == tied_down(calendar.july + 4)
}

test "untying can weaken a tip's signal, and then wakes the bud that its preview shows" {
  var (garden, move) = upright_leader()
  [bud] = preview.of(garden.tree, move, garden.date).woken else panic("just one bud should wake")
  expect limb_of(garden, bud).side is :closed
  garden.make(move)
  expect limb_of(garden, bud).side is :tip(0)
}

test "only this year's growth comes off an older arm, and none once it has hardened" {
  var garden = tended(:ladder, 0, calendar.weeks_per_year + calendar.july)
  arm = tied_to(garden, garden.wires[1])
  hardened = arm.filter(limb => limb.wood.is_hard)
  expect 0 < hardened.size < arm.size

  before = garden
  garden.make(:untie(arm[0].wood.id))
  expect garden == before
  garden.make(untying(garden, arm[arm.size - 1]))
  expect tied_to(garden, garden.wires[1]).map(limb => (limb.wood, limb.to))
    == hardened.map(limb => (limb.wood, limb.to))

  in_november = lay_out(tied_down(calendar.wood_hardens).tree.trunk)
  expect List.filled_by(in_november.size, k => first_to_untie(in_november, k)).all(id => id is none)
}

// A leader that was tied upright and cut short while it was green, with the first joints of the
// three shoots that then grew from it. The first of those has taken over at the cut.
fn forked_leader() -> (Garden, List<Int>) {
  var garden = Garden(:ladder, 0)
  run_weeks(edit garden, 10)
  garden.make(:tie(11, garden.wires[0]))
  garden.make(:cut(tied_to(garden, garden.wires[0])[15].wood.id))
  run_weeks(edit garden, 12)
  forks = lay_out(garden.tree.trunk).filter(limb => limb.is_fork and limb.from.y > 0.9)
  (garden, forks.map(limb => limb.wood.id))
}

test "side shoots move with an untied branch, and keep their own ties, even to the same wire" {
  var (garden, forks) = forked_leader()
  wire = garden.wires[each(0, 3)]
  garden.make(:tie(forks[1], wire))
  (free, tied) = (limb_of(garden, forks[2]), limb_of(garden, forks[1]))
  garden.make(untying(garden, limb_of(garden, 11)))

  expect limb_of(garden, 11).wood.tie is none
  expect limb_of(garden, forks[2]).wood == free.wood and limb_of(garden, forks[2]).to != free.to
  expect limb_of(garden, forks[1]).is_tied_to(wire) and limb_of(garden, forks[1]).from != tied.from
  shoot = limbs.shoot_of(lay_out(garden.tree.trunk), tied.shoot)
  expect shoot.size >= 3 and wire.distance(shoot[shoot.size - 1].to) < 0.05
}

test "a shoot that took over at a cut end comes off with its branch, unless it's on another wire" {
  var (garden, forks) = forked_leader()
  (wire, held) = (garden.wires[each(0, 3)], each(11, forks[0]))
  garden.make(:tie(forks[0], wire))
  garden.make(untying(garden, limb_of(garden, held)))
  for id in [11, forks[0]] {
    expect (limb_of(garden, id).wood.tie is none) == (wire.id == 0 or id == held)
  }
}
