import ./samples { at, common_drive }
import ./timing { DelayMicros, Rpm, StepMicros }

test "a read, worked by hand" {
  var drive = Drive.new(common_drive, 20)
  drive.read(at(20, 0))
  expect drive.clock == 12_500

  // The head is ready at 54,500, during sector 4, so that one has to come around again.
  drive.wait(30_000)
  drive.read(at(18, 4))
  expect drive.clock == 262_500 and drive.track == 18
}

test "a route, worked by hand" {
  route = [Stop { address: at(20, 0), delay: 30_000 }, Stop { address: at(18, 5), delay: 700 }]

  expect run(common_drive, 20, route) == 75_700
  expect run(common_drive, 20, []) == 0
}

test "the drive takes the predicted time over any route" (
  rpm: Rpm,
  sectors: geometry.SectorCount,
  step: StepMicros,
  start: Track,
  visits: List<(Address, DelayMicros)>,
) {
  speeds = Timing.new(rpm, sectors, step)
  route = visits.map(((address, delay)) => Stop {
    address: Address { ..address, sector: address.sector % sectors },
    delay: speeds.ticks(delay),
  })

  expect run(speeds, start, route) == speeds.predict(start, route)
}
