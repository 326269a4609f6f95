// Why a machine that's no harder than the hardest lets no more sectors pass.
part of promise

proof fn no_hop_is_longer(
  plan: Layout,
  setup: Setup,
  files: [File],
  hardest: Setup,
  hardest_files: [File],
  index: Size,
) {
  require plan.can_load(setup, files), plan.can_load(hardest, hardest_files), index < files.size
  require setup.geometry == hardest.geometry, setup.rpm <= hardest.rpm, setup.step <= hardest.step
  require setup.directory_delay <= hardest.directory_delay
  require files[index].delay <= hardest_files[index].delay

  spec hops = loading.hops(plan, setup, files, index)
  spec hardest_hops = loading.hops(plan, hardest, hardest_files, index)
  claim loading.keeps_up(plan, setup, files[index], hardest, hardest_files[index], index)
  claim hops.sum() <= hardest_hops.sum()

  prove every position in 0..loading.hop_count(setup, files[index], index) {
    loading.hop(plan, setup, files[index], index, position)
      <= loading.hop(plan, hardest, hardest_files[index], index, position)
  } by {
    catalog.hop_is_no_longer(
      setup,
      loading.delay_before(setup, files[index], index, position),
      hardest,
      loading.delay_before(hardest, hardest_files[index], index, position),
      loading.address_at(plan, setup, index, position - 1),
      loading.address_at(plan, setup, index, position),
    )
  }
}

// Fewer sectors at a higher speed, and then a shorter delay, take less real time.
proof fn takes_no_longer(
  setup: Setup,
  passed: Int,
  delay: DelayMicros,
  slowest: Setup,
  most_passed: Int,
  longest: DelayMicros,
) {
  require setup.geometry == slowest.geometry, setup.rpm >= slowest.rpm
  require 0 <= passed <= most_passed, delay <= longest

  spec fast = setup.timing()
  spec slow = slowest.timing()
  claim (passed * fast.sector_ticks + fast.ticks(delay)) * slow.ticks_per_micro
    <= (most_passed * slow.sector_ticks + slow.ticks(longest)) * fast.ticks_per_micro

  prove fast.sector_ticks * setup.geometry.sectors * setup.rpm == 60_000_000 * fast.ticks_per_micro
  prove slow.sector_ticks * setup.geometry.sectors * slowest.rpm
    == 60_000_000 * slow.ticks_per_micro
  prove fast.sector_ticks * slow.ticks_per_micro <= slow.sector_ticks * fast.ticks_per_micro
}
