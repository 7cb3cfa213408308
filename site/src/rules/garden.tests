import shading { vec2 }
import ./gardens {
  bare_bud, bud_near, ladder_without_an_arm, limb_of, neglected, notched_ladder, old_ladder,
  run_until, run_weeks, shoot_near, spur_count,
}
import ./joint { Joint }
import ./limbs { Limb, lay_out }

fn height(joint: Joint) -> Int {
  if joint.ahead is :joint(next) { 1 + height(next) } else { 1 }
}

test "a maiden that's left alone races upward in its first summer, and banks what it can't use" {
  var garden = Garden(:ladder, 0)
  expect garden.sap.total == 3600 + 48 * 11
  run_weeks(edit garden, calendar.sap_ends)
  sap = garden.sap
  expect sap.rising == 0 and sap.fruit == 0 and sap.shoots + sap.reserve == 4128
  expect sap.reserve > 4128 / 10

  // The leader gets so far ahead that the lowest buds stop hearing it. They take a share of its
  // sap, so it makes 15 joints of the 17 that it could.
  expect height(garden.tree.trunk) == 11 + 15
  expect garden.tree.trunk.count() > height(garden.tree.trunk)
}

test "nothing grows between September and March" {
  var garden = neglected(:ladder, 0, calendar.sap_ends)
  in_september = garden.tree.trunk.count()
  run_weeks(edit garden, calendar.weeks_per_year - calendar.sap_ends + calendar.sap_starts)
  expect garden.tree.trunk.count() == in_september
}

test "half the reserve is carried into the next year" {
  var garden = neglected(:ladder, 0, calendar.weeks_per_year - 1)
  (reserve, joints) = (garden.sap.reserve, garden.tree.trunk.count())
  garden.pass_week()
  expect garden.date == Date { year: 2 }
  expect garden.sap == Ledger(3600 + 48 * joints + reserve / 2)
}

test "a tree that's never pruned stays a size that can be drawn" {
  garden = neglected(:ladder, each(0, 1, 2), 40 * calendar.weeks_per_year)
  expect 100 < garden.tree.trunk.count() < 1500
}

test "starved pears aren't counted in the crop" {
  set = [0, 14, 15, 90].map(sap => Fruit { id: sap, sap: Size(sap) })
  expect crop_of(set) == Crop { pears: set[2..], shriveled: 2 }
  expect crop_of(set).grams() == 37 + 225
  expect crop_of([]) == Crop {}
}

// ## Notching

test "a notch wakes its own bud alone, which then adds to the signal" {
  var garden = old_ladder()
  (bud, next, sap) = (bud_near(garden, bare_bud), bud_near(garden, vec2(0.94, 0.56)), garden.sap)
  expect bud.wood.spur is :bare and (bud.heard(), bud.wood.threshold) == (466, 196)
  expect next.heard() == 442
  expect preview.of(garden.tree, :notch(bud.wood.id), garden.date).woken == [bud.wood.id]

  garden.make(:notch(bud.wood.id))
  expect limb_of(garden, bud.wood.id).heard() == 23 and limb_of(garden, bud.wood.id).side is :tip(0)
  expect limb_of(garden, next.wood.id).heard() == 585
  expect spur_count(garden) == 89 and garden.sap == sap
}

test "a notch may wake nothing, can't be made twice, and heals as November begins" {
  var garden = ladder_without_an_arm()
  (scar, below) = (bud_near(garden, vec2(0, 0.48)), bud_near(garden, vec2(0, 0.4)))
  expect (scar.heard(), scar.wood.threshold) == (2878, 20)
  garden.make(:notch(scar.wood.id))
  notched = limb_of(garden, scar.wood.id)
  expect notched.heard() == 143 and notched.side is :closed and notched.notch_refusal() == :notched

  expect (limb_of(garden, below.wood.id).heard(), below.wood.threshold) == (2734, 180)
  garden.make(:notch(below.wood.id))
  expect limb_of(garden, below.wood.id).heard() == 136
  expect limb_of(garden, below.wood.id).side is :tip(0)

  run_until(edit garden, calendar.wood_hardens - 1)
  expect lay_out(garden.tree.trunk).count(limb => limb.wood.is_notched) == 2
  garden.pass_week()
  expect lay_out(garden.tree.trunk).count(limb => limb.wood.is_notched) == 0
}

test "a notch that's made in winter lasts into spring, and can wake its bud then" {
  var garden = ladder_without_an_arm()
  run_until(edit garden, calendar.wood_hardens)
  id = bud_near(garden, vec2(0, 0.48)).wood.id
  garden.make(:notch(id))
  run_until(edit garden, calendar.weeks_per_year - 1)
  expect limb_of(garden, id).side is :closed
  garden.pass_week()
  expect limb_of(garden, id).wood.is_notched and limb_of(garden, id).side is :tip(0)
}

// ## Summer pruning

// The joints that a cut leaves with fruit buds, which must be those that its preview promised.
fn budded_by(edit garden: Garden, limb: Limb) -> List<Int> {
  promised = preview.of(garden.tree, :cut(limb.wood.id), garden.date).budded
  garden.make(:cut(limb.wood.id))
  budded = lay_out(garden.tree.trunk).filter(left => left.wood.has_fruit_bud)
  expect budded.map(left => left.wood.id) == promised
  promised
}

test "a July cut leaves a silent fruit bud, which becomes a spur as November begins" {
  var garden = notched_ladder(bare_bud, calendar.july)
  (id, shoot) = (bud_near(garden, bare_bud).wood.id, shoot_near(garden, bare_bud))
  expect shoot.size * 8 == 40 and budded_by(edit garden, shoot[0]) == [id]
  stub = limb_of(garden, id)
  expect not stub.wood.is_notched and stub.passes_down == stub.signal * 95 / 100

  while garden.date.month() != "November" {
    expect spur_count(garden) == 89 and limb_of(garden, id).wood.has_fruit_bud
    garden.pass_week()
  }

  expect limb_of(garden, id).wood.spur is :flower and not limb_of(garden, id).wood.has_fruit_bud
  run_until(edit garden, 5)
  expect garden.date.year == 7 and limb_of(garden, id).wood.spur is :flower
}

test "cutting off a side shoot leaves a fruit bud in July and August, and in no other week" {
  var garden = notched_ladder(bare_bud, each(12..calendar.weeks_per_year))
  (shoot, month) = (shoot_near(garden, bare_bud), garden.date.month())
  expect shoot.size * 8 == 24 or (shoot.size > 3 and garden.date.week > 12)
  expect budded_by(edit garden, shoot[0]).is_empty() == (month is not "July" | "August")
}

test "a July cut leaves no fruit bud farther out, or unless it takes 24 cm" {
  var garden = notched_ladder(bare_bud, calendar.july)
  (shoot, left) = (shoot_near(garden, bare_bud), each(1, 2, 3))
  expect budded_by(edit garden, shoot[left]).is_empty()
  expect budded_by(edit garden, shoot[0]).is_empty() == (left < 3)
}

test "a July cut leaves no fruit bud on the trunk, or where there's a spur" {
  limbs = lay_out(old_ladder().tree.trunk)
  spur = limbs.first_where(limb => limb.wood.spur is :flower) else panic("there's no spur")
  at = each(vec2(0, 1.76), spur.to)
  var garden = notched_ladder(at, calendar.july)
  shoot = shoot_near(garden, at)
  expect shoot.size >= 3 and budded_by(edit garden, shoot[0]).is_empty()
}

test "a July cut of a side shoot that has hardened leaves no fruit bud" {
  var garden = notched_ladder(bare_bud, 0)
  run_until(edit garden, calendar.july)
  expect budded_by(edit garden, shoot_near(garden, bare_bud)[0]).is_empty()
}
