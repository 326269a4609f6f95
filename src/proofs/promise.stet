// Why a machine that's no harder than the hardest lets no more sectors pass.
part of promise

proof fn no_hop_is_longer(plan: Layout, other: Machine, hardest: Machine, index: Size) {
  require plan.can_load(other), plan.can_load(hardest), index < other.files.size
  require other.setup.geometry == hardest.setup.geometry,
    other.setup.rpm <= hardest.setup.rpm,
    other.setup.step <= hardest.setup.step
  require other.setup.directory_delay <= hardest.setup.directory_delay
  require other.files[index].delay <= hardest.files[index].delay

  spec hops = loading.hops(plan, other, index)
  spec hardest_hops = loading.hops(plan, hardest, index)
  claim loading.keeps_up(plan, other, hardest, index)
  claim hops.sum() <= hardest_hops.sum()

  prove every position in 0..loading.hop_count(other, index) {
    loading.hop(plan, other, index, position) <= loading.hop(plan, hardest, index, position)
  } by {
    catalog.hop_is_no_longer(
      other.setup,
      loading.delay_before(other, index, position),
      hardest.setup,
      loading.delay_before(hardest, index, position),
      loading.address_at(plan, other.setup, index, position - 1),
      loading.address_at(plan, other.setup, index, position),
    )
  }
}

// Fewer sectors at a higher speed, and then a shorter delay, take less real time.
proof fn takes_no_longer(
  other: Setup,
  passed: Int,
  delay: DelayMicros,
  slowest: Setup,
  most_passed: Int,
  longest: DelayMicros,
) {
  require other.geometry == slowest.geometry, other.rpm >= slowest.rpm
  require 0 <= passed <= most_passed, delay <= longest

  spec fast = other.timing()
  spec slow = slowest.timing()
  claim (passed * fast.sector_ticks + fast.ticks(delay)) * slow.ticks_per_micro
    <= (most_passed * slow.sector_ticks + slow.ticks(longest)) * fast.ticks_per_micro

  prove fast.sector_ticks * other.geometry.sectors * other.rpm == 60_000_000 * fast.ticks_per_micro
  prove slow.sector_ticks * other.geometry.sectors * slowest.rpm
    == 60_000_000 * slow.ticks_per_micro
  prove fast.sector_ticks * slow.ticks_per_micro <= slow.sector_ticks * fast.ticks_per_micro
}
