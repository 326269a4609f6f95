// The longest that a load can take on any machine within a disk's tolerance.
part proofs/promise

import ./catalog { File, Setup }
import ./disk { Disk }
import ./layout { Layout, is_sound_on_any_machine }
import ./loading { load_limit, total_limit }
import ./timing { DelayMicros, Timing }
import ./trial

// Returns each file's promised time, in ticks of the slowest drive.
pub fn ticks(disk: Disk) -> List<Int> {
  proved require disk.is_sound()
  claim never panics
  claim result.size == disk.files.size
  claim every promised in result { promised >= 0 }
  claim result.sum() <= 1 << 62 by { total_limit(disk.setup, disk.files, result) }

  // It's the hardest machine's sectors at the slowest speed, and then the last one's longest delay.
  spec hardest = disk.tolerance.hardest(disk.setup, disk.files)
  spec speeds = disk.tolerance.slowest(disk.setup).timing()
  claim every index, promised in result {
    promised
      == loading.hops(disk.layout, hardest.0, hardest.1, index).sum() * speeds.sector_ticks
        + speeds.ticks(hardest.0.last_delay(hardest.1[index]))
  }

  (setup, files) = disk.tolerance.hardest(disk.setup, disk.files)
  proof is_sound_on_any_machine(disk.layout, disk.setup, disk.files, setup, files)
  slowest = disk.tolerance.slowest(disk.setup).timing()
  List.filled_by(files.size, index => slowed_down(disk.layout, setup, files, index, slowest))
}

// On any machine within the disk's tolerance, no load loses a revolution or takes longer than
// promised.
pub proof fn is_kept(disk: Disk, setup: Setup, files: [File], index: Size) {
  require disk.is_sound(), disk.tolerance.covers(disk.setup, disk.files, setup, files)
  require index < files.size
  claim disk.layout.can_load(setup, files)
  claim if trial.lost_revolutions(disk, setup, files) returns lost { lost[index] == 0 }

  // The two drives have different ticks, so this compares microseconds, without dividing.
  spec slowest = disk.tolerance.slowest(disk.setup)
  claim loading.simulate(disk.layout, setup, files)[index] * slowest.timing().ticks_per_micro
    <= ticks(disk)[index] * setup.timing().ticks_per_micro

  spec hardest = disk.tolerance.hardest(disk.setup, disk.files)
  is_sound_on_any_machine(disk.layout, disk.setup, disk.files, setup, files)
  is_sound_on_any_machine(disk.layout, disk.setup, disk.files, hardest.0, hardest.1)
  no_hop_is_longer(disk.layout, setup, files, hardest.0, hardest.1, index)

  spec passed = loading.hops(disk.layout, setup, files, index).sum()
  spec delay = setup.last_delay(files[index])
  spec most_passed = loading.hops(disk.layout, hardest.0, hardest.1, index).sum()
  spec longest = hardest.0.last_delay(hardest.1[index])
  prove loading.simulate(disk.layout, setup, files)[index]
    == passed * setup.timing().sector_ticks + setup.timing().ticks(delay)
  prove ticks(disk)[index]
    == most_passed * slowest.timing().sector_ticks + slowest.timing().ticks(longest)
  takes_no_longer(setup, passed, delay, slowest, most_passed, longest)
}

// Returns how long a load would take if the same sectors passed the head at the slowest speed.
fn slowed_down(plan: Layout, setup: Setup, files: [File], index: Size, slowest: Timing) -> Int {
  require index < files.size
  proved require plan.can_load(setup, files)
  claim never panics
  claim 0 <= result <= load_limit(setup, files[index])

  passed = loading.hops(plan, setup, files, index).sum()
  passed * slowest.sector_ticks + slowest.ticks(setup.last_delay(files[index]))
}
