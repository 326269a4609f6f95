// Describes a disk in text: the drive, its tracks, and how long each file takes to load.
import unicode
import ./catalog { Machine, Setup }
import ./diagram
import ./disk { Disk }
import ./geometry { Track }
import ./layout { sizes_are_limited }
import ./loading
import ./promise
import ./timing { Timing }
import ./tolerance { no_tolerance }
import ./trial
import ./untuned

pub fn describe(disk: Disk) -> Text {
  proved require disk.is_sound()
  claim never panics
  claim terminates

  [summary(disk), diagram.draw(disk.given.setup.geometry, disk.layout), load_times(disk)].join("\n")
}

// Describes the disk's loads on another machine.
pub fn describe_trial(disk: Disk, other: Machine) -> Text {
  proved require disk.is_sound() and disk.given.has_same_disk(other)
  claim never panics
  claim terminates

  [drive_lines(other.setup, disk.layout.directory_track), trial_times(disk, other)].join("\n")
}

fn summary(disk: Disk) -> Text {
  proved require disk.is_sound()
  claim never panics

  shape = disk.given.setup.geometry
  proof sizes_are_limited(disk.given, disk.layout)
  used = disk.layout.chains.sum(chain => chain.size)
  "Disk       {shape.tracks} tracks of {shape.sectors.with_noun("sector", "sectors")} of {shape.sector_size} bytes, with {disk.given.setup.file_sectors() - used} free for files\n"
    + drive_lines(disk.given.setup, disk.layout.directory_track)
    + tolerance_line(disk)
}

fn tolerance_line(disk: Disk) -> Text {
  if disk.tolerance == no_tolerance { return "" }
  (rpm, drift) = (disk.given.setup.rpm, disk.tolerance.drift)
  "Tolerance  {rpm - drift} to {rpm + drift} rpm, and times up to {disk.tolerance.slack}% longer\n"
}

fn drive_lines(setup: Setup, directory_track: Track) -> Text {
  Setup { rpm, step, directory_delay, .. } = setup
  speeds = setup.timing()
  tick = if speeds.ticks_per_micro == 1 { "1us" } else { "1/{speeds.ticks_per_micro} us" }
  """
    Drive      {rpm} rpm, and {step * 1us} to step one track
    Ticks      of {tick}: {speeds.sector_ticks} for a sector, {speeds.revolution_ticks()} for a revolution, {speeds.step_ticks} for a step
    Directory  on track {directory_track}, and {directory_delay * 1us} to search a sector

    """
}

// A file's gap is the sectors that go by during its delay, and its offset is the same with one step
// added. Those are its spacings on one track and from track to track, where the sectors are free.
// So they're the hardest machine's, as the layout is.
fn load_times(disk: Disk) -> Text {
  proved require disk.is_sound()
  claim never panics

  speeds = disk.given.setup.timing()
  predicted = loading.predict(disk.layout, disk.given)
  simulated = loading.simulate(disk.layout, disk.given)
  plain_layout = untuned.lay_out(disk.given, disk.layout.directory_track)
  consecutive = loading.simulate(plain_layout, disk.given)
  hardest = disk.hardest()
  hardest_speeds = hardest.setup.timing()

  var rows: List<List<Text>> = [
    [
      "", "File", "Bytes", "Sectors", "Delay", "Gap", "Offset", "Predicted", "Simulated", "Seconds",
      "Untuned",
    ],
  ]

  for index, file in disk.given.files {
    rows.push([
      diagram.key_of(index),
      file.name,
      "{file.size}",
      "{disk.layout.chains[index].size}",
      "{file.delay * 1us}",
      "{hardest_speeds.missed_sectors(hardest_speeds.ticks(hardest.files[index].delay), 0)}",
      "{hardest_speeds.missed_sectors(hardest_speeds.ticks(hardest.files[index].delay), 1)}",
      "{predicted[index]}",
      "{simulated[index]}",
      seconds(speeds, simulated[index]),
      seconds(speeds, consecutive[index]),
    ])
  }

  prove simulated.sum() <= 1 << 62 and every ticks in simulated { ticks >= 0 }
  prove consecutive.sum() <= 1 << 62 and every ticks in consecutive { ticks >= 0 }
  proof sizes_are_limited(disk.given, disk.layout)
  rows.push([
    "",
    "Total",
    "{disk.given.files.sum(file => file.size)}",
    "{disk.layout.chains.sum(chain => chain.size)}",
    "",
    "",
    "",
    "{predicted.sum()}",
    "{simulated.sum()}",
    seconds(speeds, simulated.sum()),
    seconds(speeds, consecutive.sum()),
  ])

  if disk.tolerance != no_tolerance {
    for index, cell in promised_column(disk) { rows[index].push(cell) }
  }

  "Load times in ticks and in seconds, and the seconds that consecutive sectors would take\n"
    + aligned(rows)
}

// Returns the heading, a cell for each file, and the total.
fn promised_column(disk: Disk) -> List<Text> {
  proved require disk.is_sound()
  claim result.size == disk.given.files.size + 2

  slowest = disk.tolerance.slowest(disk.given.setup).timing()
  promised = promise.ticks(disk)
  var cells: List<Text> = ["Promised"]
  for ticks in promised { cells.push(seconds_at_most(slowest, ticks)) }
  cells.push(seconds_at_most(slowest, promised.sum()))
  cells
}

fn trial_times(disk: Disk, other: Machine) -> Text {
  proved require disk.is_sound() and disk.given.has_same_disk(other)
  claim never panics

  speeds = other.setup.timing()
  proof layout.is_sound_on_any_machine(disk.layout, disk.given, other)
  predicted = loading.predict(disk.layout, other)
  simulated = loading.simulate(disk.layout, other)
  lost = trial.lost_revolutions(disk, other)

  var rows: List<List<Text>> = [["", "File", "Delay", "Predicted", "Simulated", "Seconds", "Lost"]]
  for index, file in other.files {
    rows.push([
      diagram.key_of(index),
      file.name,
      "{file.delay * 1us}",
      "{predicted[index]}",
      "{simulated[index]}",
      seconds(speeds, simulated[index]),
      "{lost[index]}",
    ])
  }

  rows.push([
    "",
    "Total",
    "",
    "{predicted.sum()}",
    "{simulated.sum()}",
    seconds(speeds, simulated.sum()),
    "{lost.sum()}",
  ])

  aligned(rows)
}

// Each row has a file's letters and its name on the left, and then numbers on the right.
fn aligned(rows: [List<Text>]) -> Text {
  require rows.size > 0

  alignments =
    List.filled_by(rows[0].size, column => if column < 2 { unicode.Align.left } else { :right })
  unicode.format_table(rows, alignments)
}

// Rounds to the nearest millisecond.
fn seconds(speeds: Timing, ticks: Int) -> Text {
  ticks_per_ms = 1000 * speeds.ticks_per_micro
  ms_as_seconds((ticks + ticks_per_ms / 2) / ticks_per_ms)
}

// Rounds up, so that a promise is kept as it's printed.
fn seconds_at_most(speeds: Timing, ticks: Int) -> Text {
  ms_as_seconds(ticks.ceil_div(1000 * speeds.ticks_per_micro))
}

fn ms_as_seconds(ms: Int) -> Text { "{ms / 1000}.{(ms % 1000).zero_pad(3)}" }
