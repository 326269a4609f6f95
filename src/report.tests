import ./catalog { File }
import ./geometry
import ./image
import ./model
import ./samples { Pace, Trial, WideJob, common, disk_of }
import ./tolerance { Tolerance, no_tolerance }

const two_files: List<File> = [
  File { name: "game", size: 1500, delay: 30_000 },
  File { name: "read me", size: 300, delay: 10_000 },
]

test "the summary gives the length of a tick" {
  shape = geometry.Geometry { tracks: 77, sectors: 26, sector_size: 128 }
  setup = Setup { ..common, geometry: shape, rpm: 360 }
  expect summary(disk_of(Machine { setup, files: two_files }, 38)) == """
    Disk       77 tracks of 26 sectors of 128 bytes, with 1960 free for files
    Drive      360 rpm, and 6ms to step one track
    Ticks      of 1/39 us: 250000 for a sector, 6500000 for a revolution, 234000 for a step
    Directory  on track 38, and 5ms to search a sector

    """
}

test "the table has each file's spacing and times" {
  expect load_times(disk_of(Machine { setup: common, files: two_files }, 20)) == """
    Load times in ticks and in seconds, and the seconds that consecutive sectors would take
       File     Bytes  Sectors  Delay  Gap  Offset  Predicted  Simulated  Seconds  Untuned
    A  game      1500        6   30ms    3       3     317500     317500    0.318    1.305
    B  read me    300        2   10ms    1       2      72500      72500    0.073    0.310
       Total     1800        8                         390000     390000    0.390    1.615

    """
}

fn model_seconds(setup: Setup, units: Int) -> Text {
  ms = (units / model.units_per_micro(setup) + 500) / 1000
  (F64(ms) / 1000.0).to_fixed(3)
}

// Returns a row's Predicted, Simulated and Seconds.
fn model_load(setup: Setup, units: Int) -> Text {
  ticks = units / model.units_per_micro(setup).gcd(60_000_000)
  "{ticks} {ticks} {model_seconds(setup, units)}"
}

fn model_times(setup: Setup, tuned: Int, consecutive: Int) -> Text {
  "{model_load(setup, tuned)} {model_seconds(setup, consecutive)}"
}

fn unpadded_rows(text: Str) -> List<Text> { text.lines().map(row => row.words().list().join(" ")) }

// Returns the end of a row, which is nothing unless there's a tolerance.
fn model_promised(loads: [model.Load], setup: Setup, tolerance: Tolerance) -> Text {
  if tolerance.drift == 0 and tolerance.slack == 0 { return "" }
  " {(F64(model.promised_ms(loads, setup, tolerance)) / 1000.0).to_fixed(3)}"
}

fn compare_with_model(job: WideJob, wanted: Tolerance = no_tolerance) {
  (given, track) = (job.machine(), job.directory_track())
  Machine { setup, files } = given
  tolerance = job.tolerance(wanted)
  hardest = model.hardest(given, tolerance)
  tuned = model.lay_out(hardest, track)
  units = model.load_each(tuned, given).map(load => load.units)
  hardest_loads = model.load_each(tuned, hardest)
  consecutive = model.untuned_units(given, track)
  rows = unpadded_rows(load_times(disk_of(given, track, tolerance)))[2..]

  expect rows.size == files.size + 1
  for index, file in files {
    delay = hardest.files[index].delay
    gap = (delay * model.units_per_micro(hardest.setup)).ceil_div(60_000_000)
    offset =
      ((delay + hardest.setup.step) * model.units_per_micro(hardest.setup)).ceil_div(60_000_000)
    entry = "{file.name} {file.size} {tuned.chains[index].size} {file.delay * 1us}"
    times = model_times(setup, units[index], consecutive[index])
    promised = model_promised(hardest_loads[index..index + 1], setup, tolerance)
    expect rows[index] == "{diagram.key_of(index)} {entry} {gap} {offset} {times}{promised}"
  }

  sizes = "{files.sum(file => file.size)} {tuned.chains.sum(chain => chain.size)}"
  times = model_times(setup, units.sum(), consecutive.sum())
  expect rows[files.size]
    == "Total {sizes} {times}{model_promised(hardest_loads, setup, tolerance)}"
}

test "every cell of the table is the model's" (job: WideJob) { compare_with_model(job) }

test "they're the model's on disks of evenly drawn shapes" (seed: u64) {
  compare_with_model(WideJob.drawn(seed))
}

test "they're the model's with a tolerance" (job: WideJob, seed: u64, wanted: Tolerance) {
  compare_with_model(job, wanted)
  compare_with_model(WideJob.drawn(seed), wanted)
}

fn compare_trial_with_model(tried: Trial) {
  Trial { disk: stored, other, units, lost } = tried
  Machine { setup, files } = other
  rows = unpadded_rows(trial_times(stored, other))[1..]

  expect rows.size == files.size + 1
  for index, file in files {
    entry = "{diagram.key_of(index)} {file.name} {file.delay * 1us}"
    expect rows[index] == "{entry} {model_load(setup, units[index])} {lost[index]}"
  }

  expect rows[files.size] == "Total {model_load(setup, units.sum())} {lost.sum()}"
}

test "every cell of another machine's table is the model's" (
  job: WideJob,
  wanted: Tolerance,
  pace: Pace,
) {
  compare_trial_with_model(job.trial(pace, wanted))
}

test "they're the model's on evenly drawn machines" (
  seed: u64,
  wanted: Tolerance,
  other_seed: u64,
) {
  compare_trial_with_model(WideJob.drawn(seed).trial(Pace.drawn(other_seed), wanted))
}

// Only the first bytes of a sector say anything about the disk, so the damage goes there.
test "a disk with any one byte changed is refused or described" {
  shape = geometry.Geometry { tracks: 3, sectors: 4, sector_size: 512 }
  sound = disk_of(Machine { setup: Setup { ..common, geometry: shape }, files: two_files }, 1)
  written = image.write(sound.given, sound.tolerance, sound.contents, sound.layout)
  var bytes = each(written, samples.without_checksum(written))
  var described = 0
  for offset in 0..bytes.size {
    if offset % 512 >= 64 { continue }
    original = bytes[offset]
    for value in [u8(0), 1, 2, 3, 255] {
      bytes[offset] = value
      found = disk.read(bytes) catch _ { continue }
      expect describe(found).contains("Total")
      described += 1
    }

    bytes[offset] = original
  }

  expect described > 0
}
