// Decides which sectors the directory and each file get, and predicts the load times.
import ./catalog { File, Setup, label_address }
import ./drive
import ./free_map { FreeMap }
import ./geometry { Address, Track }
import ./timing { DelayTicks, Stop, Timing }

// `chains` has each file's sectors in the order that they're read, as `directory` has its own.
pub data Layout { directory_track: Track, directory: List<Address>, chains: List<List<Address>> }

// Lays out files that have passed `check_fit`, in order, around a directory on the given track.
pub fn lay_out(setup: Setup, files: [File], directory_track: Track) -> Layout {
  require label_address.track < directory_track < setup.geometry.tracks

  speeds = setup.timing()
  directory = lay_out_directory(setup, files.size, directory_track)
  var free = FreeMap.for_files(setup.geometry, directory_track), chains = List<List<Address>>()
  for index, file in files {
    // A file's first sector follows the sector of the directory that has its entry.
    entry = Stop {
      address: directory[index / setup.entries_per_sector()],
      delay: speeds.ticks(setup.directory_delay),
    }

    count = setup.sectors_for(file.size)
    chains.push(allocate(edit free, speeds, entry, count, speeds.ticks(file.delay)))
  }

  Layout { directory_track, directory, chains }
}

// The directory is a chain like any other, except that it stays on its track.
fn lay_out_directory(setup: Setup, file_count: Size, track: Track) -> List<Address> {
  var free = FreeMap.for_directory(setup.geometry, track)
  speeds = setup.timing()
  count = setup.directory_sectors(file_count)
  allocate(edit free, speeds, speeds.start(track), count, speeds.ticks(setup.directory_delay))
}

// Takes a chain of `count` sectors to be read after `start`, each of which takes `delay` to
// process.
fn allocate(
  edit free: FreeMap,
  speeds: Timing,
  start: Stop,
  count: Size,
  delay: DelayTicks,
) -> List<Address> {
  var chain = List<Address>(), last = start
  for _ in 0..count {
    address = free.soonest(speeds, last) else panic("check_fit leaves room for every chain")
    free.occupy(address)
    chain.push(address)
    last = Stop { address, delay }
  }

  chain
}

// Returns the sectors that are read to load a file: the directory as far as its entry, and then its
// own chain.
pub fn Layout.route(self, setup: Setup, files: [File], index: Size) -> List<Stop> {
  speeds = setup.timing()
  searched = @directory[..index / setup.entries_per_sector() + 1]
  searched.map(address => Stop { address, delay: speeds.ticks(setup.directory_delay) })
    + @chains[index].map(address => Stop { address, delay: speeds.ticks(files[index].delay) })
}

// Returns the ticks that each file takes to load, by the formula.
pub fn Layout.predict(self, setup: Setup, files: [File]) -> List<Int> {
  speeds = setup.timing()
  List.filled_by(files.size, index => speeds.predict(@directory_track, @route(setup, files, index)))
}

// Returns the ticks that each file takes to load on the simulated drive.
pub fn Layout.simulate(self, setup: Setup, files: [File]) -> List<Int> {
  claim if @predict(setup, files) returns predicted { result == predicted }

  speeds = setup.timing()
  List.filled_by(
    files.size,
    index => drive.run(speeds, @directory_track, @route(setup, files, index)),
  )
}
