import ./catalog { File, Setup }
import ./loading
import ./samples { SmallJob, at, common }

test "each consecutive sector costs a slow computer a revolution" {
  // The first sector is missed too, since the search and a step come before it.
  machine = Machine { setup: common, files: [File { name: "game", size: 6 * 254, delay: 30_000 }] }
  expect loading.simulate(lay_out(machine, 20), machine) == [17 * 12_500 + 5 * 212_500 + 30_000]
}

test "files go on from the last track to the first, past the label" {
  setup = Setup {
    ..common,
    geometry: geometry.Geometry { tracks: 3, sectors: 2, sector_size: 128 },
  }

  files = [File { name: "a", size: 1, delay: 0 }, File { name: "b", size: 252, delay: 0 }]
  expect lay_out(Machine { setup, files }, 1).chains == [[at(2, 0)], [at(2, 1), at(0, 1)]]
}

test "whatever fits on a tuned disk fits on an untuned one" (job: SmallJob) {
  for track in 1..job.tracks {
    expect lay_out(job.machine(), track).chains.map(chain => chain.size)
      == job.files().map(file => file.size.ceil_div(126))
  }
}
