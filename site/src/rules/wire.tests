import ./calendar
import ./garden { Garden }
import ./gardens { run_weeks, tied_to }
import ./limbs { find, lay_out }

const level_wire = Wire { id: 1, from: vec2(0, 0.4), to: vec2(2, 0.4) }
const upright_wire = Wire { id: 2, from: vec2(0, 0), to: vec2(0, 2.4) }

// A maiden that was cut back in March, and has three new shoots by the end of April. The first
// joint of the middle one is returned too.
fn headed_back() -> (Garden, Int) {
  var garden = Garden(:ladder, 0)
  garden.make(:cut(6))
  run_weeks(edit garden, 8)
  middle = lay_out(garden.tree.trunk).first_where(limb => limb.parent == 4 and limb.is_fork)
  (garden, (middle else panic("the bud didn't grow")).wood.id)
}

test "a tied shoot follows its wire all summer, and curls away from it the next" {
  var (garden, shoot) = headed_back()
  garden.make(:tie(shoot, level_wire))
  run_weeks(edit garden, 40)
  arm = tied_to(garden, level_wire)
  expect arm.size == 8 and arm[1..].all(limb => level_wire.distance(limb.to) < 0.02)
  expect level_wire.distance(arm[0].to) < 0.03  // This one is still sweeping onto the wire.

  run_weeks(edit garden, 26)
  expect tied_to(garden, level_wire).size == 8
  laid = lay_out(garden.tree.trunk)
  last = find(laid, arm[7].wood.id) else panic("the arm is gone")
  expect limbs.shoot_of(laid, last + 1).any(limb => limb.to.y > 0.8)
}

// Both are on one tree, so that they share its sap, and only their headings differ.
test "a level shoot sets fruit, while an upright one grows twice as far and sets none" {
  var (garden, shoot) = headed_back()
  leader = lay_out(garden.tree.trunk).first_where(limb => limb.parent == 5) else panic("no leader")
  garden.make(:tie(shoot, level_wire))
  garden.make(:tie(leader.wood.id, upright_wire))
  (level_was, upright_was) = (tied_to(garden, level_wire).size, tied_to(garden, upright_wire).size)

  run_weeks(edit garden, calendar.weeks_per_year + 4)
  (level, upright) = (tied_to(garden, level_wire), tied_to(garden, upright_wire))
  expect level.count(limb => limb.wood.spur is :pear(_)) >= 2
  expect upright.all(limb => limb.wood.spur is :bare)
  expect upright.size - upright_was >= 2 * (level.size - level_was)
}

test "a shoot can be tied until November, and not after" {
  var (garden, shoot) = headed_back()
  run_weeks(edit garden, calendar.wood_hardens - 9)
  var in_october = copy garden
  in_october.make(:tie(shoot, level_wire))
  expect not tied_to(in_october, level_wire).is_empty()

  garden.pass_week()
  before = garden
  garden.make(:tie(shoot, level_wire))
  expect garden == before
}

test "a tip rests at the end of its wire" {
  short = Wire { ..level_wire, to: vec2(0.5, 0.4) }
  var (garden, shoot) = headed_back()
  garden.make(:tie(shoot, short))
  run_weeks(edit garden, 2 * calendar.weeks_per_year)
  end = tied_to(garden, short).last() else panic("nothing is tied")
  expect end.ahead is :tip(_) and 0.42 < end.to.x <= 0.5
}
