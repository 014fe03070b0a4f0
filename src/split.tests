fn cpu_use(micros: Quantity) -> Usage { Usage { cpu_micros: micros } }

test "equal campaigns pay the same, and overhead takes the odd cent" {
  third = Charge { cpu: 33, memory: 0 }
  expect split(pools(100, 100), [cpu_use(5), cpu_use(5), cpu_use(5)], cpu_use(15))
    == Split { charges: [third, third, third], overhead: Charge { cpu: 1, memory: 0 } }
}

test "the part for a resource that nobody used is overhead" {
  expect split(pools(1000, 70), [cpu_use(5)], cpu_use(5))
    == Split { charges: [Charge { cpu: 700, memory: 0 }], overhead: Charge { cpu: 0, memory: 300 } }
  expect split(pools(1000, 70), [], Usage {}).overhead.total() == 1000
}

test "the largest cost and use don't overflow" {
  most = Int.max_value()
  expect split(pools(most, 100), [cpu_use(most - 1)], cpu_use(most)).overhead.total() == 1
}

test "reversing the campaigns reverses their charges" (cost: u32, amounts: List<u8>) {
  uses = amounts.map(amount => Usage { cpu_micros: amount % 4, memory_kib_seconds: amount })
  var whole = Usage {}
  for used in uses { whole = whole.plus(used) }
  forward = split(pools(cost, 70), uses, whole)
  backward = split(pools(cost, 70), uses.reversed(), whole)
  expect backward == Split { ..forward, charges: forward.charges.reversed() }
}
