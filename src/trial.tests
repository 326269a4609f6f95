import ./catalog { File, Setup }
import ./samples { Pace, WideJob, common, disk_of }
import ./timing

// Four of these files' entries fit in a sector of 128 bytes, so the last is in the second.
const shape = geometry.Geometry { tracks: 3, sectors: 16, sector_size: 128 }
const tuned_for = Setup { ..common, geometry: shape, step: 0 }

fn five_files(delay: timing.DelayMicros) -> List<File> {
  List.filled_by(5, index => File { name: "f{index}", size: Int(index == 0) * 3 * 126, delay })
}

fn lost_with(directory_delay: timing.DelayMicros, delay: timing.DelayMicros) -> List<Int> {
  given = Machine { setup: tuned_for, files: five_files(225_000) }
  other = Machine { setup: Setup { ..tuned_for, directory_delay }, files: five_files(delay) }
  lost_revolutions(disk_of(given, 1), other)
}

test lost_with {
  5000, 225_000   => [0, 0, 0, 0, 0]
  12_500, 0       => [0, 0, 0, 0, 0]
  5000, 225_001   => [2, 0, 0, 0, 0]  // Nothing follows the last sector's delay.
  5000, 425_001   => [4, 0, 0, 0, 0]
  12_501, 225_000 => [1, 0, 0, 0, 1]  // The directory's own chain counts too.
  12_501, 0       => [1, 0, 0, 0, 1]  // Two gains don't hide the loss.
}

test "the lost revolutions are the model's" (job: WideJob, pace: Pace) {
  tried = job.trial(pace)
  expect lost_revolutions(tried.disk, tried.other) == tried.lost
}

test "they're the model's on evenly drawn disks and machines" (seed: u64, other_seed: u64) {
  tried = WideJob.drawn(seed).trial(Pace.drawn(other_seed))
  expect lost_revolutions(tried.disk, tried.other) == tried.lost
}
