// The longest that a load can take on any machine within a disk's tolerance.
import ./catalog { File, Setup }
import ./disk { Disk }
import ./layout { Layout, is_sound_on_any_machine, load_limit, total_limit }
import ./timing { Timing }

// Returns each file's promised time, in ticks of the slowest drive.
pub fn ticks(disk: Disk) -> List<Int> {
  proved require disk.is_sound()
  claim never panics
  claim result.size == disk.files.size
  claim every promised in result { promised >= 0 }
  claim result.sum() <= 1 << 62 by { total_limit(disk.setup, disk.files, result) }

  (setup, files) = disk.tolerance.hardest(disk.setup, disk.files)
  proof is_sound_on_any_machine(disk.layout, disk.setup, disk.files, setup, files)
  slowest = disk.tolerance.slowest(disk.setup).timing()
  List.filled_by(files.size, index => slowed_down(disk.layout, setup, files, index, slowest))
}

// Returns how long a load would take if the same sectors passed the head at the slowest speed.
fn slowed_down(plan: Layout, setup: Setup, files: [File], index: Size, slowest: Timing) -> Int {
  require index < files.size
  proved require plan.can_load(setup, files)
  claim never panics
  claim 0 <= result <= load_limit(setup, files[index])

  passed = plan.hops(setup, files, index).sum()
  passed * slowest.sector_ticks + slowest.ticks(setup.last_delay(files[index]))
}
