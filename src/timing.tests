import ./samples { at, common_drive }

test "a tick is a microsecond when that's exact, and shorter when it isn't" {
  expect common_drive
    == Timing { sectors: 16, ticks_per_micro: 1, sector_ticks: 12_500, step_ticks: 6000 }
  expect Timing.new(360, 26, 3000)
    == Timing { sectors: 26, ticks_per_micro: 39, sector_ticks: 250_000, step_ticks: 117_000 }
}

test "any delay at all costs a consecutive sector a whole revolution" {
  expect common_drive.gap(0, at(3, 4), at(3, 5)) == 0
  expect common_drive.gap(1, at(3, 4), at(3, 5)) == 16
  expect common_drive.hop_ticks(1, at(3, 4), at(3, 5)) == 212_500
}

test "a sector that begins just as the head is ready is caught" {
  expect common_drive.gap(25_000, at(3, 14), at(3, 1)) == 2
  expect common_drive.gap(25_001, at(3, 14), at(3, 1)) == 18
}

test "stepping comes after the delay, and takes as long in either direction" {
  expect common_drive.gap(13_000, at(3, 0), at(each(1, 5), 3)) == 2
  expect common_drive.gap(13_001, at(3, 0), at(each(1, 5), 3)) == 18
}

test "a delay can last for several revolutions" {
  expect common_drive.gap(500_000, at(0, 0), at(0, 0)) == 47
}
