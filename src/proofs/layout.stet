// Limits on the load times and the sizes, to prove that their totals don't overflow.
part of layout

// A load searches at most a track of the directory, reads the file, and processes its last sector.
pub spec fn load_limit(setup: Setup, file: File) -> Int {
  (max_sectors + 1) * max_track_hop_ticks + setup.sectors_for(file.size) * max_hop_ticks
}

pub proof fn total_limit(setup: Setup, files: [File], times: [Int]) {
  require times.size == files.size
  require every index, ticks in times { ticks <= load_limit(setup, files[index]) }
  claim times.sum()
    <= files.size * (max_sectors + 1) * max_track_hop_ticks
      + setup.sectors_needed(files) * max_hop_ticks

  if files.size > 0 {
    total_limit(setup, files[..files.size - 1], times[..files.size - 1])
  }
}

// `hops` are the first of a load's hops.
proof fn hops_limit(plan: Layout, setup: Setup, files: [File], index: Size, hops: [Int]) {
  require plan.can_load(setup, files), index < files.size
  require every position, hop in hops { hop == plan.hop(setup, files[index], index, position) }

  spec searched = index / setup.entries_per_sector() + 1
  claim 0
    <= hops.sum() * 60_000_000
    <= min(hops.size, searched) * max_track_hop_ticks + max(hops.size - searched, 0) * max_hop_ticks

  if hops.size > 0 {
    spec last = hops.size - 1
    hops_limit(plan, setup, files, index, hops[..last])
    catalog.hop_limit(
      setup,
      delay_before(setup, files[index], index, last),
      plan.address_at(setup, index, last - 1),
      plan.address_at(setup, index, last),
    )
  }
}

pub proof fn sizes_are_limited(setup: Setup, files: [File], plan: Layout) {
  require plan.can_load(setup, files)
  claim plan.chains.sum(chain => chain.size) == setup.sectors_needed(files)
  claim files.sum(file => file.size) <= setup.sectors_needed(files) * 1024
}

pub proof fn is_sound_on_any_machine(
  plan: Layout,
  setup: Setup,
  files: [File],
  other: Setup,
  other_files: [File],
) {
  require plan.is_sound(setup, files), setup.is_same_disk(files, other, other_files)
  claim plan.is_sound(other, other_files)

  // The room that files take doesn't depend on any speed or time.
  fits_on_any_machine(setup, files, other, other_files)
}
