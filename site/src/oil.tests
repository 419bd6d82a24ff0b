test "oil is followed from the brush to the canvas and the air" {
  var ledger = Ledger.new(1, 2)
  ledger.pour(2, 1000)
  ledger.seep(2, 1, 300)
  ledger.seep(1, 0, 120)
  ledger.harden(2, 500)
  ledger.lose(2, 45)
  expect ledger.pools == [Pool { wet: 120 }, Pool { wet: 180 }, Pool { wet: 200, hard: 455 }]
  expect ledger.tally() == Tally { paint: 835, canvas: 120, air: 45, poured: 1000 }
}

expect Ledger.new(3, 9).tally() == Tally {}
