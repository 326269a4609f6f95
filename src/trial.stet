// Tries a disk on another machine than the one that it was tuned for.
import ./catalog { File, Setup }
import ./disk { Disk }
import ./geometry { SectorCount }

// Returns the revolutions that each file's load loses on the machine that `setup` and `files`
// describe. Each hop is compared with the hardest machine's, so that a gain never hides a loss.
pub fn lost_revolutions(disk: Disk, setup: Setup, files: [File]) -> List<Int> {
  proved require disk.is_sound() and disk.layout.can_load(setup, files)

  (hardest_setup, hardest_files) = disk.tolerance.hardest(disk.setup, disk.files)
  List.filled_by(files.size, index => {
    hops = disk.layout.hops(setup, files, index)
    tuned_hops = disk.layout.hops(hardest_setup, hardest_files, index)
    extra_revolutions(hops, tuned_hops, setup.geometry.sectors)
  })
}

// Two hops between the same sectors differ by whole revolutions.
fn extra_revolutions(hops: [Int], tuned_hops: [Int], sectors: SectorCount) -> Int {
  var lost = 0
  for position, hop in hops { lost += max(hop - tuned_hops[position], 0) / sectors }
  lost
}
