import random
import ./catalog { File }
import ./formatter
import ./model
import ./samples { SmallJob, contents_of }
import ./tolerance { Slack, Tolerance }
import ./trial

// Returns a number in the range, and often one of its ends.
fn between(edit rng: random.Rng, low: Int, high: Int) -> Int {
  [low, high, low + rng.below(high - low + 1)][rng.below(3)]
}

test "no machine within the tolerance loses a revolution, or takes longer than promised" (
  job: SmallJob,
  drift: u8,
  slack: Slack,
  seed: u64,
) {
  tolerance = Tolerance { drift, slack }
  if model.longest(job.step.micros, slack) > 1_000_000 { return }  // The command line refuses this.

  formatted = formatter.format(job.machine(), tolerance, contents_of(job.files())).disk
  hardest = model.hardest(job.machine(), tolerance)
  slowest = Setup { ..hardest.setup, rpm: job.speed.rpm - drift }
  promised = ticks(formatted)

  var rng = random.new(seed)
  for _ in 0..20 {
    other = Machine {
      setup: Setup {
        geometry: hardest.setup.geometry,
        rpm: between(edit rng, slowest.rpm, hardest.setup.rpm),
        step: between(edit rng, 0, hardest.setup.step),
        directory_delay: between(edit rng, 0, hardest.setup.directory_delay),
      },
      files: hardest.files.map(file => File { ..file, delay: between(edit rng, 0, file.delay) }),
    }

    expect trial.lost_revolutions(formatted, other) == List.filled(other.files.size, 0)
    for index, taken in loading.simulate(formatted.layout, other) {
      expect taken * slowest.timing().ticks_per_micro
        <= promised[index] * other.setup.timing().ticks_per_micro
    }
  }
}
