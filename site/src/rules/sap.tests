test "when there's plenty, all drink their fill and the reserve gets the rest" {
  var ledger = Ledger.new(1000), ration = ledger.ration(4, 80)
  expect ration.pour(:shoot, 70) == 70
  expect ration.pour(:fruit, 10) == 10
  ledger.enter(ration)
  expect (ledger.rising, ledger.shoots, ledger.fruit, ledger.reserve) == (750, 70, 10, 170)
}

test "when it's scarce, it's shared by thirst and the reserve keeps its tenth" {
  var ledger = Ledger.new(100), ration = ledger.ration(1, 180)
  expect ration.pour(:shoot, 120) == 60
  expect ration.pour(:fruit, 20) == 10
  expect ration.pour(:shoot, 40) == 20
  ledger.enter(ration)
  expect (ledger.rising, ledger.shoots, ledger.fruit, ledger.reserve) == (0, 80, 10, 10)
}

test "rounding wastes nothing that the tree could drink" (total: u8, wants: List<u8>) {
  thirst = wants.sum(want => Int(want))
  var ration = Ledger.new(total).ration(1, thirst)
  for want in wants { _ = ration.pour(:shoot, want) }
  expect ration.shoots == min(thirst, total - total / 10)
}
