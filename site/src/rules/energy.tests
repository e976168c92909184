test "energy goes from the water through plankton and a squid, and back through its lamp" {
  var ledger = Ledger()
  ledger.bloom(7, 100)
  ledger.graze(3, 7, 60)
  ledger.digest(3, 25)
  ledger.shine(3, 500)

  expect ledger.patches[7] == 40
  expect ledger.squid[3] == Account { lamp: 1, gut: 35, reserve: 24 }
  expect ledger.dissolved == supply - 99
}

test "a squid with food in its gut but nothing in reserve goes dark" {
  var ledger = Ledger()
  ledger.hatch(0, 3)
  ledger.bloom(0, 100)
  ledger.graze(0, 0, 100)

  var lamps = List<Int>()
  for _ in 0..5 {
    ledger.shine(0, 500)
    lamps.push(ledger.squid[0].lamp)
  }

  expect lamps == [1, 2, 3, 0, 0]
}
