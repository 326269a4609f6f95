import ./samples { common }

test lengthened {
  0, 100          => 0
  1, 1            => 2
  6000, 0         => 6000
  6000, 5         => 6300
  46_686, 5       => 49_021
  60_000_000, 100 => 120_000_000
}

test may_drift {
  300, -1   => false
  300, 299  => true
  300, 300  => false
  3000, 600 => true
  3000, 601 => false
}

test "each time may reach its limit, but not a microsecond more" {
  double = Tolerance { drift: 0, slack: 100 }
  setup = Setup { ..common, step: 500_000, directory_delay: 30_000_000 }
  empty = File { name: "empty", size: 0, delay: 30_000_000 }
  expect double.suits(Machine { setup, files: [empty] })
  expect not double.suits(Machine { setup: Setup { ..setup, step: 500_001 }, files: [] })
  expect not double.suits(Machine {
    setup: Setup { ..setup, directory_delay: 30_000_001 },
    files: [],
  })

  expect not double.suits(Machine { setup, files: [empty, File { ..empty, delay: 30_000_001 }] })
}
