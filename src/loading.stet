// Times the loads of files that have been laid out, by the formula and on the simulated drive.
part proofs/loading

import ./catalog { File, Setup }
import ./drive
import ./geometry { Address, max_sectors }
import ./layout { Layout }
import ./timing {
  DelayMicros, Stop, max_hop_ticks, max_sector_ticks, max_track_hop_ticks, route_limit,
}

// Returns the sectors that are read to load a file: the directory as far as its entry, and then its
// own chain.
pub fn route(plan: Layout, setup: Setup, files: [File], index: Size) -> List<Stop> {
  require index < files.size
  proved require plan.can_load(setup, files)
  claim never panics

  // The search stops at the sector that has the entry.
  spec search_size = result.size - plan.chains[index].size
  spec per_sector = setup.entries_per_sector()
  claim (search_size - 1) * per_sector <= index < search_size * per_sector
  claim search_size <= plan.directory.size
  claim every position, stop in result {
    if position < search_size {
      stop.address == plan.directory[position]
        and stop.delay == setup.timing().ticks(setup.directory_delay)
    } else {
      stop.address == plan.chains[index][position - search_size]
        and stop.delay == setup.timing().ticks(files[index].delay)
    }
  }

  speeds = setup.timing()
  searched = plan.directory[..setup.sectors_searched(index)]
  searched.map(address => Stop { address, delay: speeds.ticks(setup.directory_delay) })
    + plan.chains[index].map(address => Stop { address, delay: speeds.ticks(files[index].delay) })
}

// Returns the ticks that each file takes to load, by the formula.
pub fn predict(plan: Layout, setup: Setup, files: [File]) -> List<Int> {
  proved require plan.can_load(setup, files)
  claim never panics
  claim result.size == files.size
  claim every index, ticks in result {
    ticks == setup.timing().predict(plan.directory_track, route(plan, setup, files, index))
  }

  // Even the total is far from overflowing.
  claim every ticks in result { ticks >= 0 }
  claim result.sum() <= 1 << 62 by { total_limit(setup, files, result) }

  List.filled_by(files.size, index => predict_load(plan, setup, files, index))
}

fn predict_load(plan: Layout, setup: Setup, files: [File], index: Size) -> Int {
  require index < files.size
  proved require plan.can_load(setup, files)
  claim never panics
  claim result == setup.timing().predict(plan.directory_track, route(plan, setup, files, index))
  claim 0 <= result <= load_limit(setup, files[index])

  stops = route(plan, setup, files, index)
  prove plan.chains[index].size <= setup.sectors_needed(files)
  proof route_limit(
    setup.timing(),
    plan.directory_track,
    stops,
    stops.size - plan.chains[index].size,
  )
  setup.timing().predict(plan.directory_track, stops)
}

// Returns the ticks that each file takes to load on the simulated drive.
pub fn simulate(plan: Layout, setup: Setup, files: [File]) -> List<Int> {
  proved require plan.can_load(setup, files)
  claim never panics
  claim terminates
  claim result == predict(plan, setup, files)

  speeds = setup.timing()
  List.filled_by(
    files.size,
    index => drive.run(speeds, plan.directory_track, route(plan, setup, files, index)),
  )
}

// Returns how many sectors pass the head on the way to each one that's read to load a file.
pub fn hops(plan: Layout, setup: Setup, files: [File], index: Size) -> List<Int> {
  require index < files.size
  proved require plan.can_load(setup, files)
  claim never panics
  claim result.size == hop_count(setup, files[index], index)
  claim every position, passed in result {
    passed >= 1 and passed == hop(plan, setup, files[index], index, position)
  }

  // They stay within the load's limit on any drive, since a promise times them at another speed.
  // That leaves room for the last sector's delay.
  claim 0
      <= result.sum() * max_sector_ticks
      <= load_limit(setup, files[index]) - max_track_hop_ticks by {
    hops_limit(plan, setup, files, index, result)
  }

  // With the last sector's delay, they make up the whole load.
  claim predict(plan, setup, files)[index]
    == result.sum() * setup.timing().sector_ticks
      + setup.timing().ticks(setup.last_delay(files[index]))

  stops = route(plan, setup, files, index)
  prove setup.timing().last_stop(plan.directory_track, stops).delay
    == setup.timing().ticks(setup.last_delay(files[index]))
  prove predict(plan, setup, files)[index] == setup.timing().predict(plan.directory_track, stops)
  prove stops.size == hop_count(setup, files[index], index)
  prove every position, stop in stops { stop.address == address_at(plan, setup, index, position) }
  prove every position in 0..stops.size {
    setup.timing().last_stop(plan.directory_track, stops[..position]) == Stop {
      address: address_at(plan, setup, index, position - 1),
      delay: setup.timing().ticks(delay_before(setup, files[index], index, position)),
    }
  }

  setup.timing().hops(plan.directory_track, stops)
}

// The claims above are written in these terms.

// The sector that a file's load reads at this position. Before the first, it's where a load begins.
pub spec fn address_at(plan: Layout, setup: Setup, index: Size, position: Int) -> Address {
  searched = setup.sectors_searched(index)
  found = if position < searched {
    plan.directory.get(position)
  } else {
    plan.chains.get(index)?.get(position - searched)
  }

  found else Address { track: plan.directory_track, sector: setup.geometry.sectors - 1 }
}

// The time that it takes to process the sector before that one.
pub spec fn delay_before(setup: Setup, file: File, index: Size, position: Int) -> DelayMicros {
  if position == 0 { return 0 }
  if position <= setup.sectors_searched(index) { setup.directory_delay } else { file.delay }
}

pub spec fn hop(plan: Layout, setup: Setup, file: File, index: Size, position: Int) -> Int {
  setup.hop(
    delay_before(setup, file, index, position),
    address_at(plan, setup, index, position - 1),
    address_at(plan, setup, index, position),
  )
}

pub spec fn hop_count(setup: Setup, file: File, index: Size) -> Int {
  setup.sectors_searched(index) + setup.sectors_for(file.size)
}

// Whether no hop of a file's load is longer on the first machine than on the other.
pub spec fn keeps_up(
  plan: Layout,
  setup: Setup,
  file: File,
  other: Setup,
  other_file: File,
  index: Size,
) -> Bool {
  every position in 0..hop_count(setup, file, index) {
    hop(plan, setup, file, index, position) <= hop(plan, other, other_file, index, position)
  }
}
