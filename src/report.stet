// Describes a disk in text: the drive, its tracks, and how long each file takes to load.
import unicode
import ./catalog { Setup }
import ./diagram
import ./disk { Disk }
import ./layout { sizes_are_limited }
import ./timing { Timing }
import ./untuned

pub fn describe(disk: Disk) -> Text {
  proved require disk.layout.is_sound(disk.setup, disk.files)
  claim never panics
  claim terminates

  [summary(disk), diagram.draw(disk.setup.geometry, disk.layout), load_times(disk)].join("\n")
}

fn summary(disk: Disk) -> Text {
  proved require disk.layout.is_sound(disk.setup, disk.files)
  claim never panics

  Setup { geometry, rpm, step, directory_delay } = disk.setup
  speeds = disk.setup.timing()
  tick = if speeds.ticks_per_micro == 1 { "1us" } else { "1/{speeds.ticks_per_micro} us" }
  proof sizes_are_limited(disk.setup, disk.files, disk.layout)
  used = disk.layout.chains.sum(chain => chain.size)
  """
    Disk       {geometry.tracks} tracks of {geometry.sectors.with_noun("sector", "sectors")} of {geometry.sector_size} bytes, with {disk.setup.file_sectors() - used} free for files
    Drive      {rpm} rpm, and {step * 1us} to step one track
    Ticks      of {tick}: {speeds.sector_ticks} for a sector, {speeds.revolution_ticks()} for a revolution, {speeds.step_ticks} for a step
    Directory  on track {disk.layout.directory_track}, and {directory_delay * 1us} to search a sector

    """
}

// A file's gap is the sectors that go by during its delay, and its offset is the same with one step
// added. Those are its spacings on one track and from track to track, where the sectors are free.
fn load_times(disk: Disk) -> Text {
  proved require disk.layout.is_sound(disk.setup, disk.files)
  claim never panics

  speeds = disk.setup.timing()
  predicted = disk.layout.predict(disk.setup, disk.files)
  simulated = disk.layout.simulate(disk.setup, disk.files)
  plain_layout = untuned.lay_out(disk.setup, disk.files, disk.layout.directory_track)
  consecutive = plain_layout.simulate(disk.setup, disk.files)

  var rows: List<List<Text>> = [
    [
      "", "File", "Bytes", "Sectors", "Delay", "Gap", "Offset", "Predicted", "Simulated", "Seconds",
      "Untuned",
    ],
  ]

  for index, file in disk.files {
    rows.push([
      diagram.key_of(index),
      file.name,
      "{file.size}",
      "{disk.layout.chains[index].size}",
      "{file.delay * 1us}",
      "{speeds.missed_sectors(speeds.ticks(file.delay), 0)}",
      "{speeds.missed_sectors(speeds.ticks(file.delay), 1)}",
      "{predicted[index]}",
      "{simulated[index]}",
      seconds(speeds, simulated[index]),
      seconds(speeds, consecutive[index]),
    ])
  }

  proof sizes_are_limited(disk.setup, disk.files, disk.layout)
  rows.push([
    "",
    "Total",
    "{disk.files.sum(file => file.size)}",
    "{disk.layout.chains.sum(chain => chain.size)}",
    "",
    "",
    "",
    "{predicted.sum()}",
    "{simulated.sum()}",
    seconds(speeds, simulated.sum()),
    seconds(speeds, consecutive.sum()),
  ])

  alignments =
    List.filled(2, unicode.Align.left) + List.filled(rows[0].size - 2, unicode.Align.right)
  "Load times in ticks and in seconds, and the seconds that consecutive sectors would take\n"
    + unicode.format_table(rows, alignments)
}

// This is the only time that's rounded, to the nearest millisecond.
fn seconds(speeds: Timing, ticks: Int) -> Text {
  ticks_per_ms = 1000 * speeds.ticks_per_micro
  ms = (ticks + ticks_per_ms / 2) / ticks_per_ms
  "{ms / 1000}.{(ms % 1000).zero_pad(3)}"
}
