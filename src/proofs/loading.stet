// Limits on the load times, to prove that their totals don't overflow.
part of loading

// A load searches at most a track of the directory, reads the file, and processes its last sector.
pub spec fn load_limit(setup: Setup, file: File) -> Int {
  (max_sectors + 1) * max_track_hop_ticks + setup.sectors_for(file.size) * max_hop_ticks
}

pub proof fn total_limit(setup: Setup, files: [File], times: [Int]) {
  require times.size == files.size
  require every index, ticks in times { ticks <= load_limit(setup, files[index]) }
  claim times.sum()
    <= files.size * (max_sectors + 1) * max_track_hop_ticks
      + setup.sectors_needed(files) * max_hop_ticks

  if files.size > 0 {
    total_limit(setup, files[..files.size - 1], times[..files.size - 1])
  }
}

// `hops` are the first of a load's hops.
proof fn hops_limit(plan: Layout, machine: Machine, index: Size, hops: [Int]) {
  require plan.can_load(machine), index < machine.files.size
  require every position, passed in hops { passed == hop(plan, machine, index, position) }

  spec searched = machine.setup.sectors_searched(index)
  claim 0
    <= hops.sum() * max_sector_ticks
    <= min(hops.size, searched) * max_track_hop_ticks + max(hops.size - searched, 0) * max_hop_ticks

  if hops.size > 0 {
    spec last = hops.size - 1
    hops_limit(plan, machine, index, hops[..last])
    catalog.hop_limit(
      machine.setup,
      delay_before(machine, index, last),
      address_at(plan, machine.setup, index, last - 1),
      address_at(plan, machine.setup, index, last),
    )
  }
}
