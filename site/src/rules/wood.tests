fn spurs_among_a_thousand(heading: Heading) -> Int {
  List.filled_by(1000, id => Wood(id, heading).after(:autumn)).count(wood => wood.spur is :flower)
}

test "wood makes spurs from a lean of 40 degrees, and more of them the nearer it is to level" {
  side = each(-1, 1)
  expect spurs_among_a_thousand(side * 39) == 0
  expect 200 < spurs_among_a_thousand(side * 40) < spurs_among_a_thousand(side * 90) < 500
}

test "young buds wake easily, most old ones don't, and each spring a few others are restless" {
  young = List.filled_by(1000, id => Wood(id, 0))
  expect young.all(wood => 300 <= wood.threshold < 360)

  (second, third) =
    (young.map(wood => wood.after(:spring(2))), young.map(wood => wood.after(:spring(3))))
  restless = second.filter(wood => wood.threshold >= 300)
  expect 50 < restless.size < 130
  expect restless.count(wood => third[wood.id].threshold >= 300) < restless.size / 4
}

test "a spur flowers again after its pear is picked, and the next pear starts from nothing" {
  spurs =
    List.filled_by(100, id => Wood(id, 90).after(:autumn)).filter(wood => wood.spur is :flower)
  pears = spurs.map(wood => wood.after(:fruit_set(2))).filter(wood => wood.spur is :pear(0))
  expect spurs.size / 2 < pears.size < spurs.size
  expect pears.all(wood => wood.with_pear_fed(50).after(:harvest).spur is :flower)
}

test "the bud at a scar sleeps more soundly than any other" (id: u16, year: u8) {
  wood = Wood(id, 0)
  expect wood.scarred().threshold < min(wood.threshold, wood.after(:spring(year)).threshold)
}
