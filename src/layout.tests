import ./catalog { File }
import ./loading
import ./model
import ./samples { Shape, SmallJob, WideJob, at, common }

test "a layout, worked by hand" {
  // The search of sector 0 and one step end within sector 1. Each delay then misses three sectors,
  // and leaves time for one step as well.
  machine = Machine { setup: common, files: [File { name: "game", size: 6 * 254, delay: 30_000 }] }
  layout = lay_out(machine, 20)
  expect layout.directory == [at(20, 0)]
  expect layout.chains == [[at(19, 2), at(19, 6), at(19, 10), at(19, 14), at(18, 2), at(18, 6)]]
  expect loading.predict(layout, machine) == [23 * 12_500 + 30_000]
}

test "an empty file has no sectors, and takes only the search of the directory" {
  machine = Machine { setup: common, files: [File { name: "empty", size: 0, delay: 30_000 }] }
  layout = lay_out(machine, 20)
  expect layout.chains == [[]] and loading.predict(layout, machine) == [12_500 + 5000]
}

fn compare_with_model(machine: Machine, track: Track) {
  expect machine.check_fit() succeeds
  layout = lay_out(machine, track)
  expected = model.lay_out(machine, track)
  expect layout.directory == expected.directory and layout.chains == expected.chains

  units_per_tick = model.units_per_micro(machine.setup) / machine.setup.timing().ticks_per_micro
  expect loading.predict(layout, machine).map(ticks => ticks * units_per_tick) == expected.units
  expect loading.simulate(layout, machine) == loading.predict(layout, machine)
}

test "the layout and its times are the model's" (job: SmallJob) {
  for track in 1..job.tracks { compare_with_model(job.machine(), track) }
}

test "they're the model's on any disk and drive" (job: WideJob) {
  compare_with_model(job.machine(), job.directory_track())
}

test "they're the model's on disks of evenly drawn shapes" (seed: u64) {
  job = WideJob.drawn(seed)
  compare_with_model(job.machine(), job.directory_track())
}

test "they're the model's on a full disk with a full directory" {
  shape = each(Shape.all)
  machine = shape.machine()
  expect machine.files.sum(file => machine.setup.sectors_for(file.size))
    == machine.setup.file_sectors()
  compare_with_model(machine, each(1, shape.tracks / 2, shape.tracks - 1))
}

test "they're the model's on the largest disk" {
  shape = geometry.Geometry { tracks: 255, sectors: 64, sector_size: 1024 }
  files = [
    File { name: "quick", size: 70 * 1022, delay: 0 },
    File { name: "slow", size: 9 * 1022 + 1, delay: 60_000_000 },
  ]

  setup = Setup { geometry: shape, rpm: 3599, step: each(0, 1_000_000), directory_delay: 777 }
  compare_with_model(Machine { setup, files }, each(1, 254))
}

test "no sector is given out twice, and none that's reserved" (job: SmallJob) {
  for track in 1..job.tracks {
    used = lay_out(job.machine(), track).chains.flat_map(chain => copy chain)
    expect Set.of(used).size == used.size
    expect used.all(address => address.track != track and address != at(0, 0))
  }
}
