import random
import ./formatter
import ./model
import ./samples { SmallJob, contents_of }
import ./tolerance { Slack, Tolerance }
import ./trial

// Returns a number in the range, and often one of its ends.
fn between(edit rng: random.Rng, low: Int, high: Int) -> Int {
  [low, high, low + rng.below(high - low + 1)][rng.below(3)]
}

test "no machine within the tolerance loses a revolution, or takes longer than promised" (
  job: SmallJob,
  drift: u8,
  slack: Slack,
  seed: u64,
) {
  given = Tolerance { drift, slack }
  if model.longest(job.step.micros, slack) > 1_000_000 { return }  // The command line refuses this.

  formatted = formatter.format(job.setup(), given, job.files(), contents_of(job.files())).disk
  (hardest, hardest_files) = model.hardest(job.setup(), job.files(), given)
  slowest = Setup { ..hardest, rpm: job.speed.rpm - drift }
  promised = ticks(formatted)

  var rng = random.new(seed)
  for _ in 0..20 {
    setup = Setup {
      geometry: hardest.geometry,
      rpm: between(edit rng, slowest.rpm, hardest.rpm),
      step: between(edit rng, 0, hardest.step),
      directory_delay: between(edit rng, 0, hardest.directory_delay),
    }

    files = hardest_files.map(file => File { ..file, delay: between(edit rng, 0, file.delay) })
    lost = trial.lost_revolutions(formatted, setup, files)
    expect lost == List.filled(files.size, 0)
    for index, taken in loading.simulate(formatted.layout, setup, files) {
      expect taken * slowest.timing().ticks_per_micro
        <= promised[index] * setup.timing().ticks_per_micro
    }
  }
}
