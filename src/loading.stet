// Times the loads of files that have been laid out, by the formula and on the simulated drive. The
// machine needn't be the one that they were laid out for.
part proofs/loading

import ./catalog { File, Machine, Setup }
import ./drive
import ./geometry { Address, max_sectors }
import ./layout { Layout }
import ./timing {
  DelayMicros, Stop, max_hop_ticks, max_sector_ticks, max_track_hop_ticks, route_limit,
}

// Returns the sectors that are read to load a file: the directory as far as its entry, and then its
// own chain.
pub fn route(plan: Layout, machine: Machine, index: Size) -> List<Stop> {
  require index < machine.files.size
  proved require plan.can_load(machine)
  claim never panics

  // The search stops at the sector that has the entry.
  spec search_size = result.size - plan.chains[index].size
  spec per_sector = machine.setup.entries_per_sector()
  claim (search_size - 1) * per_sector <= index < search_size * per_sector
  claim search_size <= plan.directory.size
  claim every position, stop in result {
    if position < search_size {
      stop.address == plan.directory[position]
        and stop.delay == machine.setup.timing().ticks(machine.setup.directory_delay)
    } else {
      stop.address == plan.chains[index][position - search_size]
        and stop.delay == machine.setup.timing().ticks(machine.files[index].delay)
    }
  }

  Machine { setup, files } = machine

  // A route fits in memory, so proofs can rely on this call returning.
  prove plan.chains[index].size <= setup.sectors_needed(files)

  speeds = setup.timing()
  searched = plan.directory[..setup.sectors_searched(index)]
  searched.map(address => Stop { address, delay: speeds.ticks(setup.directory_delay) })
    + plan.chains[index].map(address => Stop { address, delay: speeds.ticks(files[index].delay) })
}

// Returns the ticks that each file takes to load, by the formula.
pub fn predict(plan: Layout, machine: Machine) -> List<Int> {
  proved require plan.can_load(machine)
  claim never panics
  claim result.size == machine.files.size
  claim every index, ticks in result {
    ticks == machine.setup.timing().predict(plan.directory_track, route(plan, machine, index))
  }

  // Even the total is far from overflowing.
  claim every ticks in result { ticks >= 0 }
  claim result.sum() <= 1 << 62 by { total_limit(machine.setup, machine.files, result) }

  List.filled_by(machine.files.size, index => predict_load(plan, machine, index))
}

fn predict_load(plan: Layout, machine: Machine, index: Size) -> Int {
  require index < machine.files.size
  proved require plan.can_load(machine)
  claim never panics
  claim result == machine.setup.timing().predict(plan.directory_track, route(plan, machine, index))
  claim 0 <= result <= load_limit(machine.setup, machine.files[index])

  stops = route(plan, machine, index)
  prove plan.chains[index].size <= machine.setup.sectors_needed(machine.files)
  proof route_limit(
    machine.setup.timing(),
    plan.directory_track,
    stops,
    stops.size - plan.chains[index].size,
  )
  machine.setup.timing().predict(plan.directory_track, stops)
}

// Returns the ticks that each file takes to load on the simulated drive.
pub fn simulate(plan: Layout, machine: Machine) -> List<Int> {
  proved require plan.can_load(machine)
  claim never panics
  claim terminates
  claim result == predict(plan, machine)

  List.filled_by(machine.files.size, index => simulate_load(plan, machine, index))
}

fn simulate_load(plan: Layout, machine: Machine, index: Size) -> Int {
  require index < machine.files.size
  proved require plan.can_load(machine)
  claim never panics
  claim terminates
  claim result == machine.setup.timing().predict(plan.directory_track, route(plan, machine, index))

  drive.run(machine.setup.timing(), plan.directory_track, route(plan, machine, index))
}

// Returns how many sectors pass the head on the way to each one that's read to load a file.
pub fn hops(plan: Layout, machine: Machine, index: Size) -> List<Int> {
  require index < machine.files.size
  proved require plan.can_load(machine)
  claim never panics
  claim result.size == hop_count(machine, index)
  claim every position, passed in result {
    passed >= 1 and passed == hop(plan, machine, index, position)
  }

  // They stay within the load's limit on any drive, since a promise times them at another speed.
  // That leaves room for the last sector's delay.
  spec most_ticks = result.sum() * max_sector_ticks
  claim 0
      <= most_ticks
      <= load_limit(machine.setup, machine.files[index]) - max_track_hop_ticks by {
    hops_limit(plan, machine, index, result)
  }

  // With the last sector's delay, they make up the whole load.
  claim predict(plan, machine)[index]
    == result.sum() * machine.setup.timing().sector_ticks
      + machine.setup.timing().ticks(machine.last_delay(index))

  speeds = machine.setup.timing()
  stops = route(plan, machine, index)
  prove predict(plan, machine)[index] == speeds.predict(plan.directory_track, stops)
  prove every position, stop in stops {
    stop.address == address_at(plan, machine.setup, index, position)
  }

  prove every position in 0..stops.size {
    speeds.last_stop(plan.directory_track, stops[..position]) == Stop {
      address: address_at(plan, machine.setup, index, position - 1),
      delay: speeds.ticks(delay_before(machine, index, position)),
    }
  }

  speeds.hops(plan.directory_track, stops)
}

// The claims above are written in these terms.

// The sector that a file's load reads at this position. Before the first, it's where a load begins.
pub spec fn address_at(plan: Layout, setup: Setup, index: Size, position: Int) -> Address {
  searched = setup.sectors_searched(index)
  found = if position < searched {
    plan.directory.get(position)
  } else {
    plan.chains.get(index)?.get(position - searched)
  }

  found else Address { track: plan.directory_track, sector: setup.geometry.sectors - 1 }
}

// The time that it takes to process the sector before that one.
pub spec fn delay_before(machine: Machine, index: Size, position: Int) -> DelayMicros {
  require index < machine.files.size

  if position == 0 { return 0 }
  if position <= machine.setup.sectors_searched(index) {
    machine.setup.directory_delay
  } else {
    machine.files[index].delay
  }
}

pub spec fn hop(plan: Layout, machine: Machine, index: Size, position: Int) -> Int {
  require index < machine.files.size

  machine.setup.hop(
    delay_before(machine, index, position),
    address_at(plan, machine.setup, index, position - 1),
    address_at(plan, machine.setup, index, position),
  )
}

pub spec fn hop_count(machine: Machine, index: Size) -> Int {
  require index < machine.files.size

  machine.setup.sectors_searched(index) + machine.setup.sectors_for(machine.files[index].size)
}

// Whether no hop of a file's load is longer on the other machine than on the hardest.
pub spec fn keeps_up(plan: Layout, other: Machine, hardest: Machine, index: Size) -> Bool {
  require index < other.files.size, index < hardest.files.size

  every position in 0..hop_count(other, index) {
    hop(plan, other, index, position) <= hop(plan, hardest, index, position)
  }
}
