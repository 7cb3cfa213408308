import ./joint { Joint }

fn height(joint: Joint) -> Int {
  if joint.ahead is :joint(next) { 1 + height(next) } else { 1 }
}

pub fn run_weeks(edit garden: Garden, weeks: Int) {
  for _ in 0..weeks { garden.pass_week() }
}

test "a maiden that's left alone races upward in its first summer, and banks what it can't use" {
  var garden = Garden(:ladder, 0)
  expect garden.sap.total == 3600 + 48 * 11
  run_weeks(edit garden, calendar.sap_ends)
  sap = garden.sap
  expect sap.rising == 0 and sap.fruit == 0 and sap.shoots + sap.reserve == 4128
  expect sap.reserve > 4128 / 10

  // The leader gets so far ahead that the lowest buds stop hearing it. They take a share of its
  // sap, so it makes 15 joints of the 17 that it could.
  expect height(garden.tree.trunk) == 11 + 15
  expect garden.tree.trunk.count() > height(garden.tree.trunk)
}

test "nothing grows between September and March" {
  var garden = Garden(:ladder, 0)
  run_weeks(edit garden, calendar.sap_ends)
  in_september = garden.tree.trunk.count()
  run_weeks(edit garden, calendar.weeks_per_year - calendar.sap_ends + calendar.sap_starts)
  expect garden.tree.trunk.count() == in_september
}

test "half the reserve is carried into the next year" {
  var garden = Garden(:ladder, 0)
  run_weeks(edit garden, calendar.weeks_per_year - 1)
  (reserve, joints) = (garden.sap.reserve, garden.tree.trunk.count())
  garden.pass_week()
  expect garden.date == Date { year: 2 }
  expect garden.sap == Ledger(3600 + 48 * joints + reserve / 2)
}

test "a tree that's never pruned stays a size that can be drawn" {
  var garden = Garden(:ladder, each(0, 1, 2))
  run_weeks(edit garden, 40 * calendar.weeks_per_year)
  expect 100 < garden.tree.trunk.count() < 1500
}

test "starved pears aren't counted in the crop" {
  set = [0, 14, 15, 90].map(sap => Fruit { id: sap, sap: Size(sap) })
  expect crop_of(set) == Crop { pears: set[2..], shriveled: 2 }
  expect crop_of(set).grams() == 37 + 225
  expect crop_of([]) == Crop {}
}
