// Decides which sectors the directory and each file get.
part proofs/layout

import ./catalog { Machine, Setup, fits_on_any_machine, label_address }
import ./free_map { FreeMap }
import ./geometry { Address, Track }
import ./timing { DelayTicks, Stop, Timing }

// `chains` has each file's sectors in the order that they're read, as `directory` has its own.
pub data Layout { directory_track: Track, directory: List<Address>, chains: List<List<Address>> }

// Lays out files that have passed `check_fit`, in order, around a directory on the given track. The
// layout is tuned for exactly this machine.
pub fn lay_out(machine: Machine, directory_track: Track) -> Layout {
  require label_address.track < directory_track < machine.setup.geometry.tracks
  proved require machine.fits()
  claim never panics
  claim terminates
  claim result.directory_track == directory_track
  claim result.is_sound(machine)
  claim is_directory_tuned(machine.setup, directory_track, result.directory)

  // When each sector was chosen, no sector that was still unused would have arrived sooner.
  claim every index in 0..machine.files.size {
    is_tuned(machine, directory_track, result.directory, result.chains, index)
  }

  Machine { setup, files } = machine
  speeds = setup.timing()
  directory = lay_out_directory(setup, files.size, directory_track)
  var free = FreeMap.for_files(setup.geometry, directory_track), chains = List<List<Address>>()
  for index, file in files {
    invariant chains.size == index and free.geometry == setup.geometry
    invariant free.room() >= setup.sectors_needed(files[index..])
    invariant every address: Address {
      free.is_free(address) == is_unused(setup, directory_track, chains, address)
    }

    invariant every done in 0..index { is_tuned(machine, directory_track, directory, chains, done) }

    // A file's first sector follows the sector of the directory that has its entry.
    entry = Stop {
      address: directory[setup.sectors_searched(index) - 1],
      delay: speeds.ticks(setup.directory_delay),
    }

    count = setup.sectors_for(file.size)
    chains.push(allocate(edit free, speeds, entry, count, speeds.ticks(file.delay)))
  }

  Layout { directory_track, directory, chains }
}

// The directory is a chain like any other, except that it stays on its track.
fn lay_out_directory(setup: Setup, file_count: Size, track: Track) -> List<Address> {
  require track < setup.geometry.tracks
  proved require file_count <= setup.geometry.sectors * setup.entries_per_sector()
  claim is_directory(setup, file_count, track, result)
  claim is_directory_tuned(setup, track, result)

  var free = FreeMap.for_directory(setup.geometry, track)
  speeds = setup.timing()
  count = setup.directory_sectors(file_count)
  delay = speeds.ticks(setup.directory_delay)
  chain = allocate(edit free, speeds, speeds.start(track), count, delay)

  // Sector 0 comes first, since it's arriving as the load begins.
  spec zero = Address { track, sector: 0 }
  prove speeds.gap(0, speeds.start(track).address, zero) == 0
  prove is_no_later(speeds, speeds.start(track), delay, chain, 0, zero)
  chain
}

// Takes a chain of `count` sectors to be read after `start`, each of which takes `delay` to
// process.
fn allocate(
  edit free: FreeMap,
  speeds: Timing,
  start: Stop,
  count: Size,
  delay: DelayTicks,
) -> List<Address> {
  proved require count <= free.room()
  proved require speeds.sectors == free.geometry.sectors
    and start.address.track < free.geometry.tracks
  claim never panics
  claim result.size == count and free.has_given(old free, result)
  claim every position in 0..count {
    every other: Address {
      if (old free).is_free(other) { is_no_later(speeds, start, delay, result, position, other) }
    }
  }

  var chain = List<Address>(), last = start
  for done in 0..count {
    invariant chain.size == done and free.has_given(old free, chain)
    invariant last == stop_before(start, delay, chain, done)
    invariant every position in 0..done {
      every other: Address {
        if (old free).is_free(other) { is_no_later(speeds, start, delay, chain, position, other) }
      }
    }

    address = free.soonest(speeds, last) else panic("check_fit leaves room for every chain")
    free.occupy(address)
    chain.push(address)
    last = Stop { address, delay }
  }

  chain
}

// These terms say that a layout is sound, which the reader checks too.

// Whether the files fit, and the layout has enough sectors of the disk for each, and for their
// entries. That's all that it takes to time them.
pub spec fn Layout.can_load(self, machine: Machine) -> Bool {
  machine.fits()
    and is_directory(machine.setup, machine.files.size, @directory_track, @directory)
    and @chains.size == machine.files.size
    and every index, chain in @chains {
      chain.size == machine.setup.sectors_for(machine.files[index].size)
        and every address in chain { machine.setup.geometry.has(address) }
    }
}

// Whether, besides that, no sector has two uses.
pub spec fn Layout.is_sound(self, machine: Machine) -> Bool {
  @can_load(machine)
    and @directory_track != label_address.track
    and share_nothing(machine.setup, @directory_track, @chains)
}

// Whether no sector is in two chains or twice in one, and none is the label or on the directory's
// track.
pub spec fn share_nothing(setup: Setup, directory_track: Track, chains: [List<Address>]) -> Bool {
  every index, chain in chains {
    every position, address in chain {
      is_unused(setup, directory_track, chains[..index], address)
        and not chain[..position].has(address)
    }
  }
}

// Whether the chain begins at sector 0 of the track, where a reader looks for it, stays on that
// track, has no sector twice, and is just long enough for the entries.
pub spec fn is_directory(setup: Setup, file_count: Size, track: Track, chain: [Address]) -> Bool {
  chain.size == setup.directory_sectors(file_count)
    and chain.first() == Address { track, sector: 0 }
    and every position, address in chain {
      setup.geometry.has(address) and address.track == track and not chain[..position].has(address)
    }
}

// Whether a file may have the sector, once the earlier files have their chains.
pub spec fn is_unused(
  setup: Setup,
  directory_track: Track,
  earlier: [List<Address>],
  address: Address,
) -> Bool {
  setup.geometry.has(address)
    and address != label_address
    and address.track != directory_track
    and every chain in earlier { not chain.has(address) }
}

// These say that it's tuned.

spec fn stop_before(start: Stop, delay: DelayTicks, chain: [Address], position: Int) -> Stop {
  if 0 < position <= chain.size { Stop { address: chain[position - 1], delay } } else { start }
}

// Whether the chain's sector at this position arrives no later than `other` would have, unless the
// chain had used that one already.
spec fn is_no_later(
  speeds: Timing,
  start: Stop,
  delay: DelayTicks,
  chain: [Address],
  position: Int,
  other: Address,
) -> Bool {
  last = stop_before(start, delay, chain, position)
  0 <= position < chain.size
    and (chain[..position].has(other)
      or speeds.gap(last.delay, last.address, chain[position])
        <= speeds.gap(last.delay, last.address, other))
}

// Whether each sector of the directory is the soonest that was left on its track.
spec fn is_directory_tuned(setup: Setup, track: Track, chain: [Address]) -> Bool {
  speeds = setup.timing()
  delay = speeds.ticks(setup.directory_delay)
  every position in 0..chain.size {
    every other: Address {
      if setup.geometry.has(other) and other.track == track {
        is_no_later(speeds, speeds.start(track), delay, chain, position, other)
      }
    }
  }
}

// Whether each sector of a file is the soonest that was left on the disk.
spec fn is_tuned(
  machine: Machine,
  directory_track: Track,
  directory: [Address],
  chains: [List<Address>],
  index: Int,
) -> Bool {
  Machine { setup, files } = machine
  if not 0 <= index < min(files.size, chains.size) { return false }
  speeds = setup.timing()
  searched = directory.get(setup.sectors_searched(index) - 1) else return false
  entry = Stop { address: searched, delay: speeds.ticks(setup.directory_delay) }
  every position in 0..chains[index].size {
    every other: Address {
      if is_unused(setup, directory_track, chains[..index], other) {
        is_no_later(speeds, entry, speeds.ticks(files[index].delay), chains[index], position, other)
      }
    }
  }
}
