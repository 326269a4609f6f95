// The longest that a load can take on any machine within a disk's tolerance.
part proofs/promise

import ./catalog { Machine, Setup }
import ./disk { Disk }
import ./layout { Layout, is_sound_on_any_machine }
import ./loading { load_limit, total_limit }
import ./timing { DelayMicros, Timing }
import ./trial

// Returns each file's promised time, in ticks of the slowest drive.
pub fn ticks(disk: Disk) -> List<Int> {
  proved require disk.is_sound()
  claim never panics
  claim result.size == disk.given.files.size
  claim every promised in result { promised >= 0 }
  claim result.sum() <= 1 << 62 by { total_limit(disk.given.setup, disk.given.files, result) }

  // It's the hardest machine's sectors at the slowest speed, and then the last one's longest delay.
  spec speeds = disk.tolerance.slowest(disk.given.setup).timing()
  claim every index, promised in result {
    promised
      == loading.hops(disk.layout, disk.hardest(), index).sum() * speeds.sector_ticks
        + speeds.ticks(disk.hardest().last_delay(index))
  }

  hardest = disk.hardest()
  proof is_sound_on_any_machine(disk.layout, disk.given, hardest)
  slowest = disk.tolerance.slowest(disk.given.setup).timing()
  List.filled_by(hardest.files.size, index => slowed_down(disk.layout, hardest, index, slowest))
}

// On any other machine within the disk's tolerance, no load loses a revolution or takes longer than
// promised.
pub proof fn is_kept(disk: Disk, other: Machine, index: Size) {
  require disk.is_sound(), disk.tolerance.covers(disk.given, other)
  require index < other.files.size
  claim disk.layout.can_load(other)
  claim if trial.lost_revolutions(disk, other) returns lost { lost[index] == 0 }

  // The two drives have different ticks, so this compares microseconds, without dividing.
  spec slowest = disk.tolerance.slowest(disk.given.setup)
  claim loading.simulate(disk.layout, other)[index] * slowest.timing().ticks_per_micro
    <= ticks(disk)[index] * other.setup.timing().ticks_per_micro

  spec hardest = disk.hardest()
  is_sound_on_any_machine(disk.layout, disk.given, other)
  is_sound_on_any_machine(disk.layout, disk.given, hardest)
  no_hop_is_longer(disk.layout, other, hardest, index)

  spec passed = loading.hops(disk.layout, other, index).sum()
  spec delay = other.last_delay(index)
  spec most_passed = loading.hops(disk.layout, hardest, index).sum()
  spec longest = hardest.last_delay(index)

  // The load's time is that of the sectors that pass, and then the last one's delay.
  prove loading.simulate(disk.layout, other)[index]
    == passed * other.setup.timing().sector_ticks + other.setup.timing().ticks(delay)

  // So is the promise, with the most sectors, the slowest drive and the longest delay.
  prove ticks(disk)[index]
    == most_passed * slowest.timing().sector_ticks + slowest.timing().ticks(longest)
  takes_no_longer(other.setup, passed, delay, slowest, most_passed, longest)
}

// Returns how long a load would take if the same sectors passed the head at the slowest speed.
fn slowed_down(plan: Layout, hardest: Machine, index: Size, slowest: Timing) -> Int {
  require index < hardest.files.size
  proved require plan.can_load(hardest)
  claim never panics
  claim 0 <= result <= load_limit(hardest.setup, hardest.files[index])

  passed = loading.hops(plan, hardest, index).sum()
  passed * slowest.sector_ticks + slowest.ticks(hardest.last_delay(index))
}
