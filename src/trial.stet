// Tries a disk on another machine than the one that it was tuned for.
import ./catalog { File, Setup }
import ./disk { Disk }
import ./geometry { SectorCount }
import ./layout { is_sound_on_any_machine }
import ./loading { total_limit }

// Returns the revolutions that each file's load loses on the machine that `setup` and `files`
// describe. Each hop is compared with the hardest machine's, so that a gain never hides a loss.
pub fn lost_revolutions(disk: Disk, setup: Setup, files: [File]) -> List<Int> {
  proved require disk.is_sound() and disk.setup.is_same_disk(disk.files, setup, files)
  claim never panics
  claim result.size == files.size
  claim every lost in result { lost >= 0 }
  claim result.sum() <= 1 << 62 by { total_limit(setup, files, result) }

  // A load loses nothing exactly when none of its hops is longer than on the hardest machine.
  spec hardest = disk.tolerance.hardest(disk.setup, disk.files)
  claim every index, lost in result {
    (lost == 0)
      == loading.keeps_up(disk.layout, setup, files[index], hardest.0, hardest.1[index], index)
  }

  (hardest_setup, hardest_files) = disk.tolerance.hardest(disk.setup, disk.files)
  proof is_sound_on_any_machine(disk.layout, disk.setup, disk.files, setup, files)
  proof is_sound_on_any_machine(disk.layout, disk.setup, disk.files, hardest_setup, hardest_files)
  List.filled_by(files.size, index => {
    hops = loading.hops(disk.layout, setup, files, index)
    tuned_hops = loading.hops(disk.layout, hardest_setup, hardest_files, index)
    extra_revolutions(hops, tuned_hops, setup.geometry.sectors)
  })
}

// Two hops between the same sectors differ by whole revolutions.
fn extra_revolutions(hops: [Int], tuned_hops: [Int], sectors: SectorCount) -> Int {
  proved require hops.size == tuned_hops.size and hops.sum() <= 1 << 62
  proved require every position in 0..hops.size {
    hops[position] >= 0
      and tuned_hops[position] >= 0
      and (hops[position] - tuned_hops[position]) % sectors == 0
  }

  claim never panics
  claim 0 <= result <= hops.sum()
  claim (result == 0) == none_is_longer(hops, tuned_hops)

  var lost = 0
  for position, hop in hops {
    invariant 0 <= lost <= hops[..position].sum()

    lost += max(hop - tuned_hops[position], 0) / sectors
  }

  lost
}

spec fn none_is_longer(hops: [Int], tuned_hops: [Int]) -> Bool {
  hops.size <= tuned_hops.size and every position, hop in hops { hop <= tuned_hops[position] }
}
