// The command line. It reads the files, and leaves all the saving to destination.stet.
import cli
import io
import system
import ./catalog { File, Machine, Name, Refusal, Setup, max_name_size }
import ./destination { Conflict, Destinations }
import ./disk { Damage }
import ./formatter
import ./geometry { Geometry, SectorCount, SectorSize, TrackCount }
import ./image
import ./report
import ./sector_map
import ./timing { Rpm, max_delay_micros, max_step_micros }
import ./tolerance { Tolerance, max_slack, may_drift, may_lengthen_delay, may_lengthen_step }

// All that's ever written is a whole image from the formatter, and then its map.
claim before destination.save(_, bytes, _) {
  last formatter.format returned formatted
    and if destination.save never called {
      bytes == formatted.bytes
    } else {
      bytes == sector_map.text_of(formatted.disk)
    }
}

// Without --force, a file that has something in it is only replaced by its own kind.
claim before destination.save(path, bytes, _) {
  (any cli.read<Command>(_, _, _, _, _) returned command {
    command is :format(_, options) and options.force
  }) or has_nothing_to_lose(path, bytes)
}

claim never uses files except [files.read, destination.save]

// Whether the path was found to lead to no ordinary file, an empty one, or one of the same kind as
// the bytes.
spec fn has_nothing_to_lose(path: Path, bytes: [u8]) -> Bool {
  (any io.stat(seen) returned found { seen == path and found?.kind != :file })
    or io.stat(path) failed io.Error { reason: :invalid, .. }
    or every contents: List<u8> {
      if io.holds(path.display(), contents) {
        contents.is_empty()
          or (is_disk(contents) and is_disk(bytes))
          or (is_map(contents) and is_map(bytes))
      }
    }
}

spec fn is_disk(bytes: [u8]) -> Bool {
  bytes.starts_with("FLOPTUN1") or bytes.starts_with("FLOPCRC1")
}

spec fn is_map(bytes: [u8]) -> Bool { bytes.starts_with("file,number,track,sector\n") }

// Formats a simulated floppy disk, spacing each file's sectors so that the next one arrives just as
// a slow computer is ready for it.
type Command =
  | format(disk: cli.File, Format)    // write a tuned disk image, and describe it
  | show(disk: cli.File)              // draw a disk's tracks, and time its files
  | read(disk: cli.File, name: Text)  // print a file, by following its chain
  | time(disk: cli.File, Time)        // time a disk's files on another machine

Command is cli.Cli

data Format {
  // a file, and the time to process each of its sectors, as in 30ms
  files: List<(cli.File, Delay)>,
  rpm: Rpm = 300,                 // revolutions per minute
  step: Step = 6ms,               // the time to move the head by one track
  directory_delay: Delay = 5ms,   // the time to search each sector of the directory
  drift: Int = 0,                 // the drive may turn up to N rpm slower or faster
  slack: Int = 0,                 // the step and each delay may be up to N% longer
  tracks: TrackCount = 40,        // tracks on the disk
  sectors: SectorCount = 16,      // sectors on each track
  sector_size: SectorSize = 256,  // bytes in each sector, of which 2 are its link
  map: cli.File?,                 // also write each file's sectors to FILE, as CSV
  // let a disk or a map replace another kind of file, or a map be appended to a log
  force: Bool,
}
  // The slack's range is here, and not in its type, so that --drift is named if both are wrong.
  where may_drift(rpm, drift),
    "--drift: has to be 0 or more, and keep the speed from 1 to 3600 rpm",
    0 <= slack <= max_slack, "--slack: has to be from 0 to 100",
    may_lengthen_step(step.micros(), slack), "--slack: takes the step over 1s",
    may_lengthen_delay(directory_delay.micros(), slack),
    "--slack: takes the directory delay over 60s",
    files.all(((_, delay)) => may_lengthen_delay(delay.micros(), slack)),
    "--slack: takes a file's delay over 60s"

Format is cli.Cli { files as "-f --file FILE DELAY", map as "--map FILE" }

// Whatever is left out is as the disk stores it.
data Time {
  // a file on the disk, and another time to process each of its sectors
  files: List<(Text, Delay)>,
  rpm: Rpm?,                // revolutions per minute (the disk's by default)
  step: Step?,              // the time to move the head by one track (the disk's by default)
  directory_delay: Delay?,  // the time to search a sector of the directory (the disk's by default)
}

Time is cli.Cli { files as "-f --file NAME DELAY" }

type Delay = Duration where 0 <= it.micros() <= max_delay_micros, "has to be from 0s to 60s"
type Step = Duration where 0 <= it.micros() <= max_step_micros, "has to be from 0s to 1s"

// A file that can't be put on a disk, whatever else is there.
type BadInput = bad_name(path: Text) | too_large(path: Text)

BadInput is Shown {
  fn text(self) -> Text {
    match self {
      :bad_name(path) => "{path}: a name has to be 1 to {max_name_size} printable ASCII characters"
      :too_large(path) => "{path}: it's larger than the disk"
    }
  }
}

data NoSuchFile { name: Text }
data NamedTwice { name: Text }

fn Format.setup(self) -> Setup {
  Setup {
    geometry: Geometry { tracks: @tracks, sectors: @sectors, sector_size: @sector_size },
    rpm: @rpm,
    step: @step.micros(),
    directory_delay: @directory_delay.micros(),
  }
}

fn Format.tolerance(self) -> Tolerance { Tolerance { drift: @drift, slack: @slack } }

fn Format.destinations(self, disk_path: Path) -> Destinations {
  Destinations {
    disk: disk_path,
    map: @map?.path(),
    inputs: @files.map(((source, _)) => source),
    force: @force,
  }
}

fn Time.setup(self, stored: Setup) -> Setup {
  Setup {
    geometry: stored.geometry,
    rpm: @rpm else stored.rpm,
    step: @step?.micros() else stored.step,
    directory_delay: @directory_delay?.micros() else stored.directory_delay,
  }
}

// A file keeps the last part of its path as its name.
fn name_of(path: Path) -> Name? { Name.of(try (try path.name()).bytes.utf8()) }

fn format(disk_path: Path, options: Format) {
  claim if succeeds { destination.save(path: disk_path) returned _ }
  claim destination.save.calls.size <= 2

  // The disk is saved first, at its own path. Once that has succeeded, the map is saved at its own,
  // and never over the disk.
  claim before destination.save(path, _, _) {
    if destination.save never called {
      path == disk_path
    } else {
      options.map is some(map)
        and path == map.path()
        and destination.save(path: disk_path) returned _
        and last io.is_same_file(path, disk_path) returned false
    }
  }

  // Neither is saved over one of the disk's files.
  claim before destination.save(path, _, _) {
    every (source, _) in options.files { io.is_same_file(source.path(), path) returned false }
  }

  // The map is that of the disk which the reader finds in the saved image.
  claim if succeeds and options.map is some(map) {
    any destination.save(image_path, saved, _) returned _ {
      image_path == disk_path and any destination.save(map_path, listed, _) returned _ {
        map_path == map.path() and any formatter.format returned formatted {
          formatted.disk.is_in(saved) and listed == sector_map.text_of(formatted.disk)
        }
      }
    }
  }

  // Nothing is printed until the disk and any map have been saved.
  claim before print(_) {
    destination.save never failed
      and destination.save.calls.size == if options.map is none { 1 } else { 2 }
  }

  // The report is printed exactly when nothing was saved to standard output.
  claim before print(_) {
    every destination.save(path, _, _) returned _ {
      destination.is_standard_output(path) returned false
    }
  }

  claim if succeeds {
    print called
      or destination.is_standard_output(disk_path) returned true
      or (options.map is some(map) and destination.is_standard_output(map.path()) returned true)
  }

  // The report depends only on the formatter's disk, so a map can't change it.
  claim before print(bytes) {
    last formatter.format returned formatted and bytes == report.describe(formatted.disk).bytes
  }

  // The formatter gets each of the files that were asked for, in order, with its own delay.
  claim before formatter.format(given, given_tolerance, given_contents) {
    given.setup == options.setup()
      and given_tolerance == options.tolerance()
      and given.files.size == options.files.size
      and given_contents.size == options.files.size
      and every index, (source, delay) in options.files {
        name_of(source.path()) == given.files[index].name
          and given.files[index].delay == delay.micros()
          and any io.read(path, _) returned read {
            path == source.path() and read == given_contents[index]
          }
      }
  }

  setup = options.setup()
  destinations = options.destinations(disk_path)
  room = setup.file_sectors() * setup.payload_size()
  var files = List<File>(), contents = List<List<u8>>()
  for (source, delay) in options.files {
    destinations.check_input(source)
    bytes = io.read(source.path(), max_bytes: room) catch io.Error { reason: :too_large, .. } {
      fail BadInput.too_large(source.text())
    }

    name = name_of(source.path()) else fail BadInput.bad_name(source.text())
    files.push(File { name, size: bytes.size, delay: delay.micros() })
    contents.push(bytes)
  }

  formatted = formatter.format(Machine { setup, files }, options.tolerance(), contents)

  // This comes last, so that --force isn't suggested for files that can't go on the disk.
  is_output_taken = destinations.deliver(formatted)
  if not is_output_taken { print(report.describe(formatted.disk)) }
}

fn open(disk_path: Path) -> disk.Disk {
  claim if succeeds {
    any io.read(path, _) returned read { path == disk_path and result.is_in(read) }
  }

  bytes = io.read(disk_path, max_bytes: image.max_size) catch io.Error { reason: :too_large, .. } {
    fail Damage.too_large
  }

  disk.read(bytes)
}

fn print_file(disk_path: Path, name: Str) {
  // It prints exactly the bytes that the reader found for the file of that name.
  claim if succeeds {
    any open(path) returned opened {
      path == disk_path and any index, file in opened.given.files {
        file.name == name and io.printed() == opened.contents.get(index)
      }
    }
  }

  opened = open(disk_path)
  print(opened.contents[index_of(opened.given.files, name)])
}

fn time(disk_path: Path, options: Time) {
  // The disk is timed with each delay that was given, and the stored ones for the other files.
  claim before report.describe_trial(timed, other) {
    other.setup == options.setup(timed.given.setup)
      and has_delays(other.files, timed.given.files, options.files)
  }

  var names = Set<Text>()
  for done, (name, _) in options.files {
    invariant options.files[..done].all_distinct(((listed, _)) => listed)

    if names.has(name) { fail NamedTwice { name } }
    names.add(name)
  }

  opened = open(disk_path)
  var files = copy opened.given.files
  for done, (name, delay) in options.files {
    invariant has_delays(files, opened.given.files, options.files[..done])

    files[index_of(opened.given.files, name)].delay = delay.micros()
  }

  print(report.describe_trial(opened, Machine { setup: options.setup(opened.given.setup), files }))
}

spec fn has_delays(files: [File], stored: [File], delays: [(Text, Delay)]) -> Bool {
  files.size == stored.size and every index, file in stored {
    (every (name, delay) in delays { name != file.name or files[index].delay == delay.micros() })
      and (files[index] == file or any (name, _) in delays { name == file.name })
  }
}

fn index_of(files: [File], name: Str) -> Size {
  files.find_where(file => file.name == name) else fail NoSuchFile { name }
}

fn print(bytes: [u8]) { io.with_stdout(add => add(bytes)) }

fn run(command: Command) {
  claim if command is not :format(_, _) { destination.save never called }

  match command {
    :format(disk_file, options) => format(disk_file.path(), options)
    :show(disk_file) => print(report.describe(open(disk_file.path())))
    :read(disk_file, name) => print_file(disk_file.path(), name)
    :time(disk_file, options) => time(disk_file.path(), options)
  }
}

fn complain(exit_code: u8, message: Str) -> u8 {
  io.report(exit_code, "interleave: {system.unquoted_line(message)}")
}

fn main() -> u8 {
  command = cli.read<Command>("interleave") catch e { return cli.report(e) }
  run(command) catch failure {
    return match failure {
      Refusal(refusal) => complain(1, refusal.text())
      BadInput(input) => complain(1, input.text())
      Conflict(conflict) =>
        complain(if conflict is :is_the_disk(_) { 2 } else { 1 }, conflict.text())
      NoSuchFile(missing) => complain(1, "the disk has no file named {missing.name}")
      NamedTwice(file) => complain(2, "--file: {file.name} is given twice")
      Damage(damage) => complain(1, "the disk can't be read: {damage.message}")
      io.Error(error) => complain(2, "{error.unquoted()}")
    }
  }

  0
}
