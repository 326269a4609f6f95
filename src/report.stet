// Describes a disk in text: the drive, its tracks, and how long each file takes to load.
import unicode
import ./catalog { File, Machine, Setup }
import ./diagram
import ./disk { Disk }
import ./geometry { Steps, Track }
import ./layout { Layout, sizes_are_limited }
import ./loading
import ./promise
import ./timing { Timing }
import ./tolerance { no_tolerance }
import ./trial
import ./untuned

pub fn describe(disk: Disk) -> Text {
  proved require disk.is_sound()
  claim never panics
  claim terminates

  [summary(disk), diagram.draw(disk.given.setup.geometry, disk.layout), load_times(disk)].join("\n")
}

// Describes the disk's loads on another machine.
pub fn describe_trial(disk: Disk, other: Machine) -> Text {
  proved require disk.is_sound() and disk.given.has_same_disk(other)
  claim never panics
  claim terminates

  [drive_lines(other.setup, disk.layout.directory_track), trial_times(disk, other)].join("\n")
}

fn summary(disk: Disk) -> Text {
  proved require disk.is_sound()
  claim never panics

  shape = disk.given.setup.geometry
  proof sizes_are_limited(disk.given, disk.layout)
  used = disk.layout.chains.sum(chain => chain.size)
  "Disk       {shape.tracks} tracks of {shape.sectors.with_noun("sector", "sectors")} of {shape.sector_size} bytes, with {disk.given.setup.file_sectors() - used} free for files\n"
    + drive_lines(disk.given.setup, disk.layout.directory_track)
    + tolerance_line(disk)
}

fn tolerance_line(disk: Disk) -> Text {
  if disk.tolerance == no_tolerance { return "" }
  (rpm, drift) = (disk.given.setup.rpm, disk.tolerance.drift)
  "Tolerance  {rpm - drift} to {rpm + drift} rpm, and times up to {disk.tolerance.slack}% longer\n"
}

fn drive_lines(setup: Setup, directory_track: Track) -> Text {
  Setup { rpm, step, directory_delay, .. } = setup
  speeds = setup.timing()
  tick = if speeds.ticks_per_micro == 1 { "1us" } else { "1/{speeds.ticks_per_micro} us" }
  """
    Drive      {rpm} rpm, and {step * 1us} to step one track
    Ticks      of {tick}: {speeds.sector_ticks} for a sector, {speeds.revolution_ticks()} for a revolution, {speeds.step_ticks} for a step
    Directory  on track {directory_track}, and {directory_delay * 1us} to search a sector

    """
}

// A column of a table, with a cell for each file.
data Column { heading: Text, cells: List<Text>, total: Text = "" }

fn load_times(disk: Disk) -> Text {
  proved require disk.is_sound()
  claim never panics

  proof sizes_are_limited(disk.given, disk.layout)
  hardest = disk.hardest()
  var columns: List<Column> = [
    count_column("Bytes", disk.given.files.map(file => file.size)),
    count_column("Sectors", disk.layout.chains.map(chain => chain.size)),
    delay_column(disk.given),
    spacing_column("Gap", hardest, 0),
    spacing_column("Offset", hardest, 1),
  ]

  columns.append(time_columns(disk.layout, disk.given))
  columns.push(untuned_column(disk))
  if disk.tolerance != no_tolerance { columns.push(promised_column(disk)) }

  "Load times in ticks and in seconds, and the seconds that consecutive sectors would take\n"
    + tabulate(disk.given.files, columns)
}

fn trial_times(disk: Disk, other: Machine) -> Text {
  proved require disk.is_sound() and disk.given.has_same_disk(other)
  claim never panics

  var columns: List<Column> = [delay_column(other)]
  columns.append(time_columns(disk.layout, other))
  columns.push(count_column("Lost", trial.lost_revolutions(disk, other)))
  tabulate(other.files, columns)
}

// Each row has a file's letters and its name on the left, and then the columns on the right.
fn tabulate(files: [File], take columns: List<Column>) -> Text {
  proved require every column in columns { column.cells.size == files.size }

  var rows: List<List<Text>> = [["", "File"]]
  for index, file in files { rows.push([diagram.key_of(index), file.name]) }
  rows.push(["", "Total"])

  var alignments: List<unicode.Align> = [:left, :left]
  for column in take columns {
    Column { heading, cells, total } = take column
    rows[0].push(heading)
    for index, cell in take cells { rows[index + 1].push(cell) }
    rows[files.size + 1].push(total)
    alignments.push(:right)
  }

  unicode.format_table(rows, alignments)
}

fn delay_column(machine: Machine) -> Column {
  Column { heading: "Delay", cells: machine.files.map(file => "{file.delay * 1us}") }
}

// A file's gap is the sectors that go by during its delay, and its offset is the same with one step
// added. Those are its spacings on one track and from track to track, where the sectors are free.
// So they're the hardest machine's, as the layout is.
fn spacing_column(heading: Str, hardest: Machine, steps: Steps) -> Column {
  speeds = hardest.setup.timing()
  cells = hardest.files.map(file => "{speeds.missed_sectors(speeds.ticks(file.delay), steps)}")
  Column { heading, cells }
}

fn time_columns(plan: Layout, machine: Machine) -> List<Column> {
  proved require plan.can_load(machine)
  claim never panics
  claim every column in result { column.cells.size == machine.files.size }

  simulated = loading.simulate(plan, machine)
  [
    count_column("Predicted", loading.predict(plan, machine)),
    count_column("Simulated", simulated),
    seconds_column("Seconds", machine.setup.timing(), simulated),
  ]
}

fn untuned_column(disk: Disk) -> Column {
  proved require disk.is_sound()
  claim never panics
  claim result.cells.size == disk.given.files.size

  consecutive = untuned.lay_out(disk.given, disk.layout.directory_track)
  seconds_column("Untuned", disk.given.setup.timing(), loading.simulate(consecutive, disk.given))
}

fn promised_column(disk: Disk) -> Column {
  proved require disk.is_sound()
  claim result.cells.size == disk.given.files.size

  slowest = disk.tolerance.slowest(disk.given.setup).timing()
  promised = promise.ticks(disk)
  Column {
    heading: "Promised",
    cells: promised.map(ticks => seconds_at_most(slowest, ticks)),
    total: seconds_at_most(slowest, promised.sum()),
  }
}

fn count_column(heading: Str, counts: [Int]) -> Column {
  proved require can_be_added(counts)

  Column { heading, cells: counts.map(count => "{count}"), total: "{counts.sum()}" }
}

fn seconds_column(heading: Str, speeds: Timing, loads: [Int]) -> Column {
  proved require can_be_added(loads)

  Column {
    heading,
    cells: loads.map(ticks => seconds(speeds, ticks)),
    total: seconds(speeds, loads.sum()),
  }
}

// Whether the total is far from overflowing.
spec fn can_be_added(counts: [Int]) -> Bool {
  counts.sum() <= 1 << 62 and every count in counts { count >= 0 }
}

// Rounds to the nearest millisecond.
fn seconds(speeds: Timing, ticks: Int) -> Text {
  ticks_per_ms = 1000 * speeds.ticks_per_micro
  ms_as_seconds((ticks + ticks_per_ms / 2) / ticks_per_ms)
}

// Rounds up, so that a promise is kept as it's printed.
fn seconds_at_most(speeds: Timing, ticks: Int) -> Text {
  ms_as_seconds(ticks.ceil_div(1000 * speeds.ticks_per_micro))
}

fn ms_as_seconds(ms: Int) -> Text { "{ms / 1000}.{(ms % 1000).zero_pad(3)}" }
