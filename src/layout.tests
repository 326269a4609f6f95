import ./model
import ./samples { SmallJob, common }

fn at(track: Track, sector: geometry.Sector) -> Address { Address { track, sector } }

test "a layout, worked by hand" {
  // The search of sector 0 and one step end within sector 1. Each delay then misses three sectors,
  // and leaves time for one step as well.
  files = [File { name: "game", size: 6 * 254, delay: 30_000 }]
  layout = lay_out(common, files, 20)
  expect layout.directory == [at(20, 0)]
  expect layout.chains == [[at(19, 2), at(19, 6), at(19, 10), at(19, 14), at(18, 2), at(18, 6)]]
  expect layout.predict(common, files) == [23 * 12_500 + 30_000]
}

test "an empty file has no sectors, and takes only the search of the directory" {
  files = [File { name: "empty", size: 0, delay: 30_000 }]
  layout = lay_out(common, files, 20)
  expect layout.chains == [[]] and layout.predict(common, files) == [12_500 + 5000]
}

test "the layout and its times are the model's" (job: SmallJob) {
  (setup, files) = (job.setup(), job.files())
  expect setup.check_fit(files) succeeds
  for track in 1..job.tracks {
    layout = lay_out(setup, files, track)
    expected = model.lay_out(setup, files, track)
    expect layout.directory == expected.directory and layout.chains == expected.chains

    units_per_tick = model.units_per_micro(setup) / setup.timing().ticks_per_micro
    expect layout.predict(setup, files).map(ticks => ticks * units_per_tick) == expected.units
    expect layout.simulate(setup, files) == layout.predict(setup, files)
  }
}

test "no sector is given out twice, and none that's reserved" (job: SmallJob) {
  for track in 1..job.tracks {
    used = lay_out(job.setup(), job.files(), track).chains.flat_map(chain => copy chain)
    expect Set.of(used).size == used.size
    expect used.all(address => address.track != track and address != at(0, 0))
  }
}
