import ./calendar
import ./garden { Garden }
import ./gardens {
  bud_behind, bud_near, july_ladder, limb_of, neglected, run_until, run_weeks, shoot_base,
  shoot_near, tended, tied_down, tied_to, untying, upright_leader,
}
import ./limbs { can_reach, first_to_untie, lay_out }
import ./preview

test "a shoot that's untied in the week it was tied is as if it had never been touched" {
  var garden = tied_down()
  expect bud_near(july_ladder(), bud_behind).heard() == 1053
  expect bud_near(garden, bud_behind).heard() == 902

  move = untying(garden, shoot_near(garden, shoot_base)[3])
  expect preview.of(garden.tree, move, garden.date).woken.is_empty()
  garden.make(move)
  expect shoot_near(garden, shoot_base).map(limb => limb.wood.heading) == [26, 20, 20, 20, 16, 18]
  expect garden == july_ladder()

  run_until(edit garden, calendar.harvest)
  expect garden.last_crop.pears.size == 78 and (garden.last_crop.grams() + 50) / 100 == 109
}

test "wood that grew along its wire springs free, wherever it's held, and can be tied again" {
  var garden = tied_down(calendar.july + 4)
  garden.make(untying(garden, shoot_near(garden, shoot_base)[each(0..7)]))
  shoot = shoot_near(garden, shoot_base)
  expect shoot.map(limb => limb.wood.heading) == [26, 20, 20, 20, 16, 18, 18]
  expect shoot.all(limb => limb.wood.tie is none) and can_reach(shoot, garden.wires[3])

  var left_free = copy garden
  run_weeks(edit left_free, 4)
  grown = shoot_near(left_free, shoot_base)
  expect grown.size > 7 and grown.all(limb => limb.wood.tie is none)

  garden.make(:tie(shoot[0].wood.id, garden.wires[3]))
  expect garden == tied_down(calendar.july + 4)
}

test "untying can weaken a tip's signal, and then wakes the bud that its preview shows" {
  var (garden, move) = upright_leader()
  [bud] = preview.of(garden.tree, move, garden.date).woken else panic("just one bud should wake")
  expect limb_of(garden, bud).side is :closed
  garden.make(move)
  expect limb_of(garden, bud).side is :tip(0)
}

test "only this year's growth comes off an older arm, and none once it has hardened" {
  var garden = tended(:ladder, 0, calendar.weeks_per_year + calendar.july)
  arm = tied_to(garden, garden.wires[1])
  hardened = arm.filter(limb => limb.wood.is_hard)
  expect 0 < hardened.size < arm.size

  before = garden
  garden.make(:untie(arm[0].wood.id))
  expect garden == before
  garden.make(untying(garden, arm[arm.size - 1]))
  expect tied_to(garden, garden.wires[1]).map(limb => (limb.wood, limb.to))
    == hardened.map(limb => (limb.wood, limb.to))

  in_november = lay_out(tied_down(calendar.wood_hardens).tree.trunk)
  expect List.filled_by(in_november.size, k => first_to_untie(in_november, k)).all(id => id is none)
}

// A leader that was tied upright and cut short while it was green, with the first joints of the
// three shoots that then grew from it. The first of those has taken over at the cut.
fn forked_leader() -> (Garden, List<Int>) {
  var garden = neglected(:ladder, 0, 10)
  garden.make(:tie(11, garden.wires[0]))
  garden.make(:cut(tied_to(garden, garden.wires[0])[15].wood.id))
  run_weeks(edit garden, 12)
  forks = lay_out(garden.tree.trunk).filter(limb => limb.is_fork and limb.from.y > 0.9)
  (garden, forks.map(limb => limb.wood.id))
}

test "side shoots move with an untied branch, and keep their own ties, even to the same wire" {
  var (garden, forks) = forked_leader()
  wire = garden.wires[each(0, 3)]
  garden.make(:tie(forks[1], wire))
  (free, tied) = (limb_of(garden, forks[2]), limb_of(garden, forks[1]))
  garden.make(untying(garden, limb_of(garden, 11)))

  expect limb_of(garden, 11).wood.tie is none
  expect limb_of(garden, forks[2]).wood == free.wood and limb_of(garden, forks[2]).to != free.to
  expect limb_of(garden, forks[1]).is_tied_to(wire) and limb_of(garden, forks[1]).from != tied.from
  shoot = limbs.shoot_of(lay_out(garden.tree.trunk), tied.shoot)
  expect shoot.size >= 3 and wire.distance(shoot[shoot.size - 1].to) < 0.05
}

test "a shoot that took over at a cut end comes off with its branch, unless it's on another wire" {
  var (garden, forks) = forked_leader()
  (wire, held) = (garden.wires[each(0, 3)], each(11, forks[0]))
  garden.make(:tie(forks[0], wire))
  garden.make(untying(garden, limb_of(garden, held)))
  for id in [11, forks[0]] {
    expect (limb_of(garden, id).wood.tie is none) == (wire.id == 0 or id == held)
  }
}
