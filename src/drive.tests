import ./timing { DelayMicros, Rpm, StepMicros }

test "a read, worked by hand" {
  var drive = Drive.new(Timing.new(300, 16, 6000), 20)
  drive.read(Address { track: 20, sector: 0 })
  expect drive.clock == 12_500

  // The head is ready at 54,500, during sector 4, so that one has to come around again.
  drive.wait(30_000)
  drive.read(Address { track: 18, sector: 4 })
  expect drive.clock == 262_500 and drive.track == 18
}

test "the drive takes the predicted time over any route" (
  rpm: Rpm,
  sectors: geometry.SectorCount,
  step: StepMicros,
  route: List<(DelayMicros, Address)>,
) {
  speeds = Timing.new(rpm, sectors, step)
  var last = Address { track: 0, sector: sectors - 1 }, drive = Drive.new(speeds, 0)
  for (delay, anywhere) in route {
    next = Address { ..anywhere, sector: anywhere.sector % sectors }
    predicted = drive.clock + speeds.hop_ticks(speeds.ticks(delay), last, next)
    drive.wait(speeds.ticks(delay))
    drive.read(next)
    expect drive.clock == predicted
    last = next
  }
}
