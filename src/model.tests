// A slow formatter that's written from the spec's words, and calls none of the program's code. It
// keeps one clock for each load, in units of which a sector takes 60,000,000, and tries every free
// sector of the disk at each step.
import ./catalog { File, Setup }
import ./geometry { Address }

pub data Outcome { directory: List<Address>, chains: List<List<Address>>, units: List<Int> }

const sector_units = 60_000_000

pub fn units_per_micro(setup: Setup) -> Int { setup.rpm * setup.geometry.sectors }

data Head { track: Int, clock: Int }

fn arrival(setup: Setup, head: Head, address: Address) -> Int {
  ready = head.clock + (address.track - head.track).abs() * setup.step * units_per_micro(setup)
  revolution = sector_units * setup.geometry.sectors
  start = ready / revolution * revolution + address.sector * sector_units
  if start >= ready { start } else { start + revolution }
}

// Takes the free sector that arrives first, and then reads and processes it.
fn take_next(setup: Setup, edit free: List<Address>, edit head: Head, micros: Int) -> Address {
  best = free.find_min_by(address => {
    (arrival(setup, head, address), (address.track - head.track).abs(), address.track)
  }) else panic("the model's disk is full")

  address = free.remove(best)
  clock = arrival(setup, head, address) + sector_units + micros * units_per_micro(setup)
  head = Head { track: address.track, clock }
  address
}

pub fn lay_out(setup: Setup, files: [File], directory_track: Int) -> Outcome {
  var for_directory = List<Address>(), for_files = List<Address>()
  for track in 0..setup.geometry.tracks {
    for sector in 0..setup.geometry.sectors {
      if track == directory_track {
        for_directory.push(Address { track, sector })
      } else if track != 0 or sector != 0 {
        for_files.push(Address { track, sector })
      }
    }
  }

  payload = setup.geometry.sector_size - 2
  var outcome = Outcome { directory: [], chains: [], units: [] }
  var searching = Head { track: directory_track, clock: 0 }
  outcome.directory.push(
    take_next(setup, edit for_directory, edit searching, setup.directory_delay)
  )
  for index, file in files {
    if index == outcome.directory.size * (payload / 30) {
      outcome.directory.push(
        take_next(setup, edit for_directory, edit searching, setup.directory_delay)
      )
    }

    var head = Head { track: searching.track, clock: searching.clock }, chain = List<Address>()
    while chain.size * payload < file.size {
      chain.push(take_next(setup, edit for_files, edit head, file.delay))
    }

    outcome.chains.push(chain)
    outcome.units.push(head.clock)
  }

  outcome
}
