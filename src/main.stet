// The command line. This is the only module that touches files.
import cli
import file_changes
import file_details
import io
import system
import ./catalog { File, Name, Refusal, Setup, max_name_size }
import ./disk { Damage }
import ./formatter
import ./geometry { Geometry, SectorCount, SectorSize, TrackCount }
import ./image
import ./report
import ./sector_map
import ./timing { Rpm, max_delay_micros, max_step_micros }
import ./tolerance { Tolerance, max_slack, may_drift, may_lengthen_delay, may_lengthen_step }

// All that's ever written is a whole image from the formatter, and then its map.
claim before save(_, bytes) {
  last formatter.format returned formatted
    and if save never called {
      bytes == formatted.bytes
    } else {
      bytes == sector_map.text_of(formatted.disk)
    }
}

// Without --force, a file that has something in it is only replaced by its own kind.
claim before save(path, bytes) {
  (any cli.read<Command>(_, _, _, _, _) returned command {
    command is :format(_, options) and options.force
  }) or has_nothing_to_lose(path, bytes)
}

claim never uses files except [files.read, save]

// Whether the path was found to lead to no ordinary file, an empty one, or one of the same kind as
// the bytes.
spec fn has_nothing_to_lose(path: Path, bytes: [u8]) -> Bool {
  (any io.stat(seen) returned found { seen == path and found?.kind != :file })
    or io.stat(path) failed io.Error { reason: :invalid, .. }
    or every contents: List<u8> {
      if io.holds(path.display(), contents) {
        contents.is_empty()
          or (is_disk(contents) and is_disk(bytes))
          or (is_map(contents) and is_map(bytes))
      }
    }
}

spec fn is_disk(bytes: [u8]) -> Bool {
  bytes.starts_with("FLOPTUN1") or bytes.starts_with("FLOPCRC1")
}

spec fn is_map(bytes: [u8]) -> Bool { bytes.starts_with("file,number,track,sector\n") }

// Formats a simulated floppy disk, spacing each file's sectors so that the next one arrives just as
// a slow computer is ready for it.
type Command =
  | format(disk: cli.File, Format)    // write a tuned disk image, and describe it
  | show(disk: cli.File)              // draw a disk's tracks, and time its files
  | read(disk: cli.File, name: Text)  // print a file, by following its chain
  | time(disk: cli.File, Time)        // time a disk's files on another machine

Command is cli.Cli

data Format {
  // a file, and the time to process each of its sectors, as in 30ms
  files: List<(cli.File, Delay)>,
  rpm: Rpm = 300,                 // revolutions per minute
  step: Step = 6ms,               // the time to move the head by one track
  directory_delay: Delay = 5ms,   // the time to search each sector of the directory
  drift: Int = 0,                 // the drive may turn up to N rpm slower or faster
  slack: Int = 0,                 // the step and each delay may be up to N% longer
  tracks: TrackCount = 40,        // tracks on the disk
  sectors: SectorCount = 16,      // sectors on each track
  sector_size: SectorSize = 256,  // bytes in each sector, of which 2 are its link
  map: cli.File?,                 // also write each file's sectors to FILE, as CSV
  // let a disk or a map replace another kind of file, or a map be appended to a log
  force: Bool,
}
  // The slack's range is here, and not in its type, so that --drift is named if both are wrong.
  where may_drift(rpm, drift),
    "--drift: has to be 0 or more, and keep the speed from 1 to 3600 rpm",
    0 <= slack <= max_slack, "--slack: has to be from 0 to 100",
    may_lengthen_step(step.micros(), slack), "--slack: takes the step over 1s",
    may_lengthen_delay(directory_delay.micros(), slack),
    "--slack: takes the directory delay over 60s",
    files.all(((_, delay)) => may_lengthen_delay(delay.micros(), slack)),
    "--slack: takes a file's delay over 60s"

Format is cli.Cli { files as "-f --file FILE DELAY", map as "--map FILE" }

// Whatever is left out is as the disk stores it.
data Time {
  // a file on the disk, and another time to process each of its sectors
  files: List<(Text, Delay)>,
  rpm: Rpm?,                // revolutions per minute (the disk's by default)
  step: Step?,              // the time to move the head by one track (the disk's by default)
  directory_delay: Delay?,  // the time to search a sector of the directory (the disk's by default)
}

Time is cli.Cli { files as "-f --file NAME DELAY" }

type Delay = Duration where 0 <= it.micros() <= max_delay_micros, "has to be from 0s to 60s"
type Step = Duration where 0 <= it.micros() <= max_step_micros, "has to be from 0s to 1s"

// A file that can't be put on a disk, whatever else is there.
type BadInput =
  | bad_name(path: Text)
  | is_the_disk(path: Text)
  | is_the_map(path: Text)
  | too_large(path: Text)

BadInput is Shown {
  fn text(self) -> Text {
    match self {
      :bad_name(path) => "{path}: a name has to be 1 to {max_name_size} printable ASCII characters"
      :is_the_disk(path) => "{path}: the disk would overwrite this file"
      :is_the_map(path) => "{path}: the map would overwrite this file"
      :too_large(path) => "{path}: it's larger than the disk"
    }
  }
}

// What `format` writes.
type Output = disk | map

data NoSuchFile { name: Text }
data NamedTwice { name: Text }
data WrongKind { path: Text, output: Output }
data NotEmpty { path: Text }
data MapIsTheDisk { path: Text }

fn Format.setup(self) -> Setup {
  Setup {
    geometry: Geometry { tracks: @tracks, sectors: @sectors, sector_size: @sector_size },
    rpm: @rpm,
    step: @step.micros(),
    directory_delay: @directory_delay.micros(),
  }
}

fn Format.tolerance(self) -> Tolerance { Tolerance { drift: @drift, slack: @slack } }

fn Time.setup(self, stored: Setup) -> Setup {
  Setup {
    geometry: stored.geometry,
    rpm: @rpm else stored.rpm,
    step: @step?.micros() else stored.step,
    directory_delay: @directory_delay?.micros() else stored.directory_delay,
  }
}

// A file keeps the last part of its path as its name.
fn name_of(path: Path) -> Name? { Name.of(try (try path.name()).bytes.utf8()) }

fn format(disk_path: Path, options: Format) {
  claim if succeeds { save(path: disk_path) returned _ }
  claim save.calls.size <= 2

  // The disk is saved first, at its own path. Once that has succeeded, the map is saved at its own,
  // and never over the disk.
  claim before save(path, _) {
    if save never called {
      path == disk_path
    } else {
      options.map is some(map)
        and path == map.path()
        and save(path: disk_path) returned _
        and last io.is_same_file(path, disk_path) returned false
    }
  }

  // Neither is saved over one of the disk's files.
  claim before save(path, _) {
    every (source, _) in options.files { io.is_same_file(source.path(), path) returned false }
  }

  // The map is that of the disk which the reader finds in the saved image.
  claim if succeeds and options.map is some(map) {
    any save(image_path, saved) returned _ {
      image_path == disk_path and any save(map_path, listed) returned _ {
        map_path == map.path() and any formatter.format returned formatted {
          formatted.disk.is_in(saved) and listed == sector_map.text_of(formatted.disk)
        }
      }
    }
  }

  // Nothing is printed until the disk and any map have been saved.
  claim before print(_) {
    save never failed and save.calls.size == if options.map is none { 1 } else { 2 }
  }

  // The report is printed exactly when nothing was saved to standard output.
  claim before print(_) {
    every save(path, _) returned _ { is_standard_output(path) returned false }
  }

  claim if succeeds {
    print called
      or is_standard_output(disk_path) returned true
      or (options.map is some(map) and is_standard_output(map.path()) returned true)
  }

  // The report depends only on the formatter's disk, so a map can't change it.
  claim before print(bytes) {
    last formatter.format returned formatted and bytes == report.describe(formatted.disk).bytes
  }

  // The formatter gets each of the files that were asked for, in order, with its own delay.
  claim before formatter.format(given_setup, given_tolerance, given_files, given_contents) {
    given_setup == options.setup()
      and given_tolerance == options.tolerance()
      and given_files.size == options.files.size
      and given_contents.size == options.files.size
      and every index, (source, delay) in options.files {
        name_of(source.path()) == given_files[index].name
          and given_files[index].delay == delay.micros()
          and any io.read(path, _) returned read {
            path == source.path() and read == given_contents[index]
          }
      }
  }

  setup = options.setup()
  room = setup.file_sectors() * setup.payload_size()
  var files = List<File>(), contents = List<List<u8>>()
  for (source, delay) in options.files {
    if io.is_same_file(source.path(), disk_path) { fail BadInput.is_the_disk(source.text()) }
    bytes = io.read(source.path(), max_bytes: room) catch io.Error { reason: :too_large, .. } {
      fail BadInput.too_large(source.text())
    }

    name = name_of(source.path()) else fail BadInput.bad_name(source.text())
    files.push(File { name, size: bytes.size, delay: delay.micros() })
    contents.push(bytes)
  }

  formatted = formatter.format(setup, options.tolerance(), files, contents)

  // This comes last, so that --force isn't suggested for files that can't go on the disk.
  check_path(disk_path, :disk, options.force)

  // A map that can't be written doesn't refuse the job, so that's reported after the disk is saved.
  if options.map is some(map) {
    check_map(map.path(), disk_path, options) catch io.Error(_) {}
  }

  // This is asked before each save, which may put another file at the path.
  var is_output_taken = is_standard_output(disk_path)
  save(disk_path, formatted.bytes)
  if options.map is some(map) {
    recheck_map(map.path(), disk_path, options)
    if is_standard_output(map.path()) { is_output_taken = true }
    save(map.path(), sector_map.write(formatted.disk))
  }

  if not is_output_taken { print(report.describe(formatted.disk)) }
}

// Fails if a map at this path would overwrite something that has to be kept.
fn check_map(map_path: Path, disk_path: Path, options: Format) {
  claim if succeeds {
    last io.is_same_file(map_path, disk_path) returned false
      and every (source, _) in options.files {
        io.is_same_file(source.path(), map_path) returned false
      }
  }

  if is_same_path(map_path, disk_path)
      or io.is_same_file(map_path, disk_path)
      or (is_standard_output(map_path) and is_standard_output(disk_path)) {
    fail MapIsTheDisk { path: map_path.display() }
  }

  for (source, _) in options.files {
    if io.is_same_file(source.path(), map_path) { fail BadInput.is_the_map(source.text()) }
  }

  check_path(map_path, :map, options.force)
}

// The disk may not exist yet, and then only the paths can be compared. That's denied for what has
// no path, such as a pipe.
fn is_same_path(first: Path, second: Path) -> Bool {
  (io.is_within(first, second) and io.is_within(second, first)) catch error {
    if error.reason is not :denied { fail error }
    false
  }
}

// Two paths may only turn out to be one file once the disk exists, as where case is ignored.
fn recheck_map(map_path: Path, disk_path: Path, options: Format) {
  check_map(map_path, disk_path, options) catch WrongKind(_) | NotEmpty(_) | BadInput(_) {
    // A file has appeared since the first check, and it's too late to refuse the job.
    fail io.error(map_path, :exists)
  }
}

// Fails if the file that's at the path has to be kept.
fn check_path(path: Path, output: Output, force: Bool) {
  is_refused = is_nonempty_descriptor(path) and not (force and output is :map and is_log(path))
  if not force {
    // Such a descriptor refuses the job even if its file can't be read.
    check_kind(path, output) catch io.Error(error) {
      if not is_refused { fail error }
    }
  }

  if is_refused { fail NotEmpty { path: path.display() } }
}

fn check_kind(path: Path, output: Output) {
  if not may_replace(path, output) { fail WrongKind { path: path.display(), output } }
}

// An ordinary file has to be empty or begin as the output does. Anything else is left for the save
// to write or refuse.
fn may_replace(path: Path, output: Output) -> Bool {
  if look_at(path)?.kind != :file { return true }

  var start = List.filled(max(image.signature_size, sector_map.heading.size), u8(0))
  size = io.open(path).read_at(0, edit start)
  size == 0 or match output {
    :disk => image.has_signature(start[..size])
    :map => start[..size].starts_with(sector_map.heading)
  }
}

// A log is the file on standard output or standard error, unless it's seen to be a disk.
fn is_log(path: Path) -> Bool {
  is_output_or_error(path)
    and not (may_replace(path, :disk) catch io.Error { reason: :denied, .. } { false })
}

fn is_output_or_error(path: Path) -> Bool {
  is_standard_output(path) or leads_to(path, "/dev/stderr")
}

fn is_standard_output(path: Path) -> Bool {
  // /dev/tty stands for the terminal, though it's a device of its own.
  leads_to(path, "/dev/stdout")
    or (Terminal.is_terminal(:output)
      and look_at(path)?.kind == :char_device
      and io.real_path(path) == "/dev/tty")
}

fn leads_to(path: Path, stream: Path) -> Bool {
  look_at(path) is some(found) and look_at(stream) is some(other) and found.is_same_file(other)
}

fn is_nonempty_descriptor(path: Path) -> Bool {
  look_at(path) is some(found) and found.kind == :file and found.size > 0 and is_descriptor(path)
}

// Whether a file is reached by an open descriptor, and so has no name for io.save to replace. That
// writes a path in /dev in place, and refuses any other link to a descriptor.
fn is_descriptor(path: Path) -> Bool {
  target = file_details.resolve_link(path) catch io.Error { reason: :denied, .. } { return true }
  is_in_dev(target.display())
}

// This goes by the spelling, as io.save does. /dev/shm is an ordinary folder.
fn is_in_dev(path: Str) -> Bool {
  names = path.split('/').filter(name => name != "" and name != ".")
  path.starts_with("/") and names is ["dev", second, ..] and second != "shm" and not names.has("..")
}

// An invalid path, such as a loop of links, is left for the save to refuse.
fn look_at(path: Path) -> io.Stat? {
  io.stat(path) catch io.Error { reason: :invalid, .. } { none }
}

fn save(path: Path, bytes: [u8]) {
  // Exactly these bytes are written to this path, once.
  claim before io.save(to, data, is_durable) { to == path and data == bytes and is_durable }
  claim before file_details.append(to, data, _) { to == path and data == bytes }
  claim before file_changes.create(to, _) { to == path }
  claim before io.File.add(_, data) { data == bytes }
  claim io.save.calls.size + file_details.append.calls.size + io.File.add.calls.size <= 1
  claim if succeeds {
    io.save returned _ or file_details.append returned _ or io.File.add returned _
  }

  claim never uses files except [
    files.read,
    io.save,
    file_details.append,
    file_changes.create,
    io.File.add,
  ]

  if look_at(path)?.kind == :file and is_descriptor(path) {
    // It's empty or a log, and appending keeps a log whole wherever its descriptor points.
    file_details.append(path, bytes, 0o666)
  } else if is_stream(path) {
    file_changes.create(path).add(bytes)
  } else {
    io.save(path, bytes)
  }
}

// Whether the path names an open pipe or a standard stream. io.save refuses most such names.
fn is_stream(path: Path) -> Bool {
  match look_at(path)?.kind {
    some(:pipe) => is_descriptor(path) and not is_read_end(path)
    some(:char_device | :socket) => is_descriptor(path) and is_output_or_error(path)
    else => false
  }
}

// Linux would let this end of a pipe be written too, but nobody would read that. A descriptor's own
// mode says which end it is.
fn is_read_end(pipe: Path) -> Bool {
  leads_to(pipe, "/dev/stdin")
    or (file_details.metadata(pipe, follow: false) is some(descriptor)
      and (descriptor.mode & 0o200) == 0)
}

fn open(disk_path: Path) -> disk.Disk {
  claim if succeeds {
    any io.read(path, _) returned read { path == disk_path and result.is_in(read) }
  }

  bytes = io.read(disk_path, max_bytes: image.max_size) catch io.Error { reason: :too_large, .. } {
    fail Damage.too_large
  }

  disk.read(bytes)
}

fn print_file(disk_path: Path, name: Str) {
  // It prints exactly the bytes that the reader found for the file of that name.
  claim if succeeds {
    any open(path) returned opened {
      path == disk_path and any index, file in opened.files {
        file.name == name and io.printed() == opened.contents.get(index)
      }
    }
  }

  opened = open(disk_path)
  print(opened.contents[index_of(opened.files, name)])
}

fn time(disk_path: Path, options: Time) {
  // The disk is timed with each delay that was given, and the stored ones for the other files.
  claim before report.describe_trial(timed, given_setup, given_files) {
    given_setup == options.setup(timed.setup)
      and has_delays(given_files, timed.files, options.files)
  }

  var names = Set<Text>()
  for done, (name, _) in options.files {
    invariant options.files[..done].all_distinct(given => given.0)

    if names.has(name) { fail NamedTwice { name } }
    names.add(name)
  }

  opened = open(disk_path)
  var files = copy opened.files
  for done, (name, delay) in options.files {
    invariant has_delays(files, opened.files, options.files[..done])

    files[index_of(opened.files, name)].delay = delay.micros()
  }

  print(report.describe_trial(opened, options.setup(opened.setup), files))
}

spec fn has_delays(files: [File], stored: [File], delays: [(Text, Delay)]) -> Bool {
  files.size == stored.size and every index, file in stored {
    (every (name, delay) in delays { name != file.name or files[index].delay == delay.micros() })
      and (files[index] == file or any (name, _) in delays { name == file.name })
  }
}

fn index_of(files: [File], name: Str) -> Size {
  files.find_where(file => file.name == name) else fail NoSuchFile { name }
}

fn print(bytes: [u8]) { io.with_stdout(add => add(bytes)) }

fn run(command: Command) {
  claim if command is not :format(_, _) { save never called }

  match command {
    :format(disk_file, options) => format(disk_file.path(), options)
    :show(disk_file) => print(report.describe(open(disk_file.path())))
    :read(disk_file, name) => print_file(disk_file.path(), name)
    :time(disk_file, options) => time(disk_file.path(), options)
  }
}

fn complain(exit_code: u8, message: Str) -> u8 {
  io.report(exit_code, "interleave: {system.unquoted_line(message)}")
}

fn main() -> u8 {
  command = cli.read<Command>("interleave") catch e { return cli.report(e) }
  run(command) catch failure {
    return match failure {
      Refusal(refusal) => complain(1, refusal.text())
      BadInput(input) => complain(1, input.text())
      WrongKind(file) => complain(
        1,
        "{file.path}: it isn't a {file.output.name}, so it's only replaced with --force",
      )
      NotEmpty(file) =>
        complain(1, "{file.path}: it isn't empty, so it's only replaced by its own name")
      MapIsTheDisk(map) => complain(2, "{map.path}: the map would overwrite the disk")
      NoSuchFile(missing) => complain(1, "the disk has no file named {missing.name}")
      NamedTwice(file) => complain(2, "--file: {file.name} is given twice")
      Damage(damage) => complain(1, "the disk can't be read: {damage.message}")
      io.Error(error) => complain(2, "{error.unquoted()}")
    }
  }

  0
}
