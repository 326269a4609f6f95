// Tries a disk on another machine than the hardest one, which it was laid out for.
import ./catalog { Machine }
import ./disk { Disk }
import ./geometry { SectorCount }
import ./layout { Layout, is_sound_on_any_machine }
import ./loading { load_limit, total_limit }

// Returns the revolutions that each file's load loses on the other machine. Each hop is compared
// with the hardest machine's, so that a gain never hides a loss.
pub fn lost_revolutions(disk: Disk, other: Machine) -> List<Int> {
  proved require disk.is_sound() and disk.given.has_same_disk(other)
  claim never panics
  claim result.size == other.files.size
  claim every lost in result { lost >= 0 }
  claim result.sum() <= 1 << 62 by { total_limit(other.setup, other.files, result) }

  // A load loses nothing exactly when none of its hops is longer than on the hardest machine.
  claim every index, lost in result {
    (lost == 0) == loading.keeps_up(disk.layout, other, disk.hardest(), index)
  }

  hardest = disk.hardest()
  proof is_sound_on_any_machine(disk.layout, disk.given, other)
  proof is_sound_on_any_machine(disk.layout, disk.given, hardest)
  List.filled_by(other.files.size, index => lost_in_load(disk.layout, other, hardest, index))
}

fn lost_in_load(plan: Layout, other: Machine, hardest: Machine, index: Size) -> Int {
  require index < other.files.size
  proved require plan.can_load(other) and plan.can_load(hardest) and other.has_same_disk(hardest)
  claim never panics
  claim 0 <= result <= load_limit(other.setup, other.files[index])
  claim (result == 0) == loading.keeps_up(plan, other, hardest, index)

  hops = loading.hops(plan, other, index)
  tuned_hops = loading.hops(plan, hardest, index)
  extra_revolutions(hops, tuned_hops, other.setup.geometry.sectors)
}

// Two hops between the same sectors differ by whole revolutions.
fn extra_revolutions(hops: [Int], tuned_hops: [Int], sectors: SectorCount) -> Int {
  proved require hops.size == tuned_hops.size and hops.sum() <= 1 << 62
  proved require every position in 0..hops.size {
    hops[position] >= 0
      and tuned_hops[position] >= 0
      and (hops[position] - tuned_hops[position]) % sectors == 0
  }

  claim never panics
  claim 0 <= result <= hops.sum()
  claim (result == 0) == none_is_longer(hops, tuned_hops)

  var lost = 0
  for position, hop in hops {
    invariant 0 <= lost <= hops[..position].sum()

    lost += max(hop - tuned_hops[position], 0) / sectors
  }

  lost
}

spec fn none_is_longer(hops: [Int], tuned_hops: [Int]) -> Bool {
  hops.size <= tuned_hops.size and every position, hop in hops { hop <= tuned_hops[position] }
}
