import ./catalog { File, Machine, Setup }
import ./samples { SmallJob, common }

test key_of {
  0   => "A"
  25  => "Z"
  26  => "AA"
  701 => "ZZ"
  702 => "AAA"
}

test "a small disk" {
  // A sector takes 25ms, so A skips two and B skips one.
  setup = Setup { ..common, geometry: Geometry { tracks: 3, sectors: 8, sector_size: 128 } }
  files = [
    File { name: "a", size: 600, delay: 45_000 },
    File { name: "b", size: 300, delay: 20_000 },
  ]
  expect draw(setup.geometry, layout.lay_out(Machine { setup, files }, 2)) == """
    A2 is file A's second sector, # the directory, - kept for it, * the label and . free
    Track |  0  1  2  3  4  5  6  7
        0 |  *  . B1  . B2  . B3  .
        1 | A3  . A1 A4  . A2 A5  .
        2 | #1  -  -  -  -  -  -  -

    """
}

test "a full disk is drawn with no free sector" {
  setup = Setup { ..common, geometry: Geometry { tracks: 2, sectors: 3, sector_size: 128 } }
  files = [File { name: "a", size: 2 * 126, delay: 0 }]
  plan = layout.lay_out(Machine { setup, files }, 1)
  expect not draw(setup.geometry, plan).lines().last_items(2).any(row => row.contains("."))
}

// Returns what's drawn for each sector of each track.
fn cells_of(shape: Geometry, plan: Layout) -> List<List<Text>> {
  draw(shape, plan).lines()[2..].map(line => {
    line.words().map(word => "{word}").last_items(shape.sectors).map(cell => cell)
  })
}

test "every sector of a chain is drawn where it is, and no other has a file's key" (job: SmallJob) {
  plan = layout.lay_out(job.machine(), 1)
  rows = cells_of(job.setup().geometry, plan)
  expect rows.size == job.tracks
  for position, address in plan.directory {
    expect rows[address.track][address.sector] == "#{position + 1}"
  }

  for index, chain in plan.chains {
    for position, address in chain {
      expect rows[address.track][address.sector] == "{key_of(index)}{position + 1}"
    }
  }

  expect rows.sum(row => row.count(cell => cell[0].is_letter()))
    == plan.chains.sum(chain => chain.size)
}

test "the sectors that are drawn as free are those that one more file could have" (job: SmallJob) {
  setup = job.setup()
  files = job.files().first_items(4 * job.sectors - 1)  // This leaves an entry for the filler.
  room = setup.file_sectors() - files.sum(file => setup.sectors_for(file.size))
  filler = File { name: "filler", size: room * setup.payload_size(), delay: 0 }
  filled = Machine { setup, files: files + [filler] }
  for directory_track in 1..job.tracks {
    rest = layout.lay_out(filled, directory_track).chains[files.size]
    for track, row in cells_of(
      setup.geometry,
      layout.lay_out(Machine { setup, files }, directory_track),
    ) {
      for sector, cell in row {
        expect (cell == ".") == rest.has(geometry.Address { track, sector })
      }
    }
  }
}
