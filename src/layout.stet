// Decides which sectors the directory and each file get, and predicts the load times.
import ./catalog { File, Setup, label_address }
import ./free_map { FreeMap }
import ./geometry { Address, Track }
import ./timing { DelayTicks, Stop, Timing }

// `chains` has each file's sectors in the order that they're read, as `directory` has its own.
pub data Layout { directory_track: Track, directory: List<Address>, chains: List<List<Address>> }

// Lays out files that have passed `check_fit`, in order, around a directory on the given track.
pub fn lay_out(setup: Setup, files: [File], directory_track: Track) -> Layout {
  require label_address.track < directory_track < setup.geometry.tracks

  speeds = setup.timing()
  directory = lay_out_directory(setup, files.size, directory_track)
  var free = FreeMap.for_files(setup.geometry, directory_track), chains = List<List<Address>>()
  for index, file in files {
    // A file's first sector follows the sector of the directory that has its entry.
    entry = Stop {
      address: directory[index / setup.entries_per_sector()],
      delay: speeds.ticks(setup.directory_delay),
    }

    count = setup.sectors_for(file.size)
    chains.push(allocate(edit free, speeds, entry, count, speeds.ticks(file.delay)))
  }

  Layout { directory_track, directory, chains }
}

// The directory is a chain like any other, except that it stays on its track.
fn lay_out_directory(setup: Setup, file_count: Size, track: Track) -> List<Address> {
  var free = FreeMap.for_directory(setup.geometry, track)
  speeds = setup.timing()
  count = setup.directory_sectors(file_count)
  allocate(edit free, speeds, speeds.start(track), count, speeds.ticks(setup.directory_delay))
}

// Takes a chain of `count` sectors to be read after `start`, each of which takes `delay` to
// process.
fn allocate(
  edit free: FreeMap,
  speeds: Timing,
  start: Stop,
  count: Size,
  delay: DelayTicks,
) -> List<Address> {
  var chain = List<Address>(), last = start
  for _ in 0..count {
    address = free.soonest(speeds, last) else panic("check_fit leaves room for every chain")
    free.occupy(address)
    chain.push(address)
    last = Stop { address, delay }
  }

  chain
}

// Returns the ticks that each file takes to load. That's the time to search the directory as far as
// its entry, and then to read and process its own sectors.
pub fn Layout.predict(self, setup: Setup, files: [File]) -> List<Int> {
  speeds = setup.timing()
  var times = List<Int>(), route = List<Stop>()
  for index, file in files {
    route.clear()
    for address in @directory[..index / setup.entries_per_sector() + 1] {
      route.push(Stop { address, delay: speeds.ticks(setup.directory_delay) })
    }

    for address in @chains[index] {
      route.push(Stop { address, delay: speeds.ticks(file.delay) })
    }

    times.push(speeds.predict(@directory_track, route))
  }

  times
}
