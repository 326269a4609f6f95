// The longest that a load can take on any machine within a disk's tolerance.
import ./catalog { File, Setup }
import ./disk { Disk }
import ./layout { Layout }
import ./timing { DelayMicros, Timing }

// Returns each file's promised time, in ticks of the slowest drive.
pub fn ticks(disk: Disk) -> List<Int> {
  proved require disk.is_sound()

  (setup, files) = disk.tolerance.hardest(disk.setup, disk.files)
  slowest = disk.tolerance.slowest(disk.setup).timing()
  List.filled_by(files.size, index => slowed_down(disk.layout, setup, files, index, slowest))
}

// Returns how long a load would take if the same sectors passed the head at the slowest speed.
fn slowed_down(plan: Layout, setup: Setup, files: [File], index: Size, slowest: Timing) -> Int {
  require index < files.size
  proved require plan.can_load(setup, files)

  passed = plan.hops(setup, files, index).sum()
  passed * slowest.sector_ticks + slowest.ticks(last_delay(setup, files[index]))
}

// An empty file's load ends with the search of the directory.
fn last_delay(setup: Setup, file: File) -> DelayMicros {
  if file.size == 0 { setup.directory_delay } else { file.delay }
}
