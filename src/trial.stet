// Tries a layout on another machine than the one that it was tuned for.
import ./catalog { File, Setup }
import ./geometry { SectorCount }
import ./layout { Layout }

// Returns the revolutions that each file's load loses on the machine that `setup` and `files`
// describe. Each hop is compared by itself, so that a gain never hides a loss.
pub fn lost_revolutions(
  plan: Layout,
  setup: Setup,
  files: [File],
  tuned_setup: Setup,
  tuned_files: [File],
) -> List<Int> {
  proved require plan.can_load(setup, files) and plan.can_load(tuned_setup, tuned_files)

  List.filled_by(files.size, index => {
    hops = plan.hops(setup, files, index)
    tuned_hops = plan.hops(tuned_setup, tuned_files, index)
    extra_revolutions(hops, tuned_hops, setup.geometry.sectors)
  })
}

// Two hops between the same sectors differ by whole revolutions.
fn extra_revolutions(hops: [Int], tuned_hops: [Int], sectors: SectorCount) -> Int {
  var lost = 0
  for position, hop in hops { lost += max(hop - tuned_hops[position], 0) / sectors }
  lost
}
