// Where the disk and its map may go, and how they're written. No other module changes a file.
//
// `deliver` has the order of the checks and the saves, and `judge` says what's refused, replaced,
// appended to or streamed.
import cli
import file_changes
import file_details
import io
import ./formatter { Formatted }
import ./image
import ./sector_map

// Neither the disk nor the map may overwrite one of the `inputs`, even with `force`.
pub data Destinations { disk: Path, map: Path?, inputs: List<cli.File>, force: Bool }

pub type Output = disk | map

// Why an output can't go to its path.
pub type Conflict =
  | is_input(path: Text, output: Output)
  | is_the_disk(path: Text)
  | wrong_kind(path: Text, output: Output)
  | not_empty(path: Text)

pub Conflict is Shown {
  fn text(self) -> Text {
    match self {
      :is_input(path, output) => "{path}: the {output.name} would overwrite this file"
      :is_the_disk(path) => "{path}: the map would overwrite the disk"
      :wrong_kind(path, output) =>
        "{path}: it isn't a {output.name}, so it's only replaced with --force"
      :not_empty(path) => "{path}: it isn't empty, so it's only replaced by its own name"
    }
  }
}

// What a path leads to.
type Target =
  | named_file           // an ordinary file, by a name that a save can replace
  | empty_descriptor     // an empty ordinary file, by an open descriptor
  | nonempty_descriptor  // any other ordinary file, by an open descriptor
  | open_stream          // an open pipe's end for writing, or a standard stream that isn't a file
  | other                // nothing yet, a folder, a device, a named pipe, or an invalid path

// What an ordinary file begins as.
type Contents = empty | output(Output) | other

type Method = replace | append | stream
type Verdict = write(Method) | refuse(Conflict)

// Fails if the disk would overwrite this input. It's asked before each input is read.
pub fn Destinations.check_input(self, input: cli.File) {
  if io.is_same_file(input.path(), @disk) { fail Conflict.is_input(input.text(), :disk) }
}

// Saves the disk and then any map, and returns whether either went to standard output.
pub fn Destinations.deliver(self, formatted: Formatted) -> Bool {
  proved require formatted.disk.is_sound()

  disk_method = match judge(@disk, :disk, @force) {
    :write(method) => method
    :refuse(conflict) => fail conflict
  }

  if @early_map_conflict() is some(conflict) { fail conflict }

  // This is asked before each save, which may put another file at the path.
  is_disk_on_output = is_standard_output(@disk)
  save(@disk, formatted.bytes, disk_method)
  map = @map else return is_disk_on_output

  // Two paths may only turn out to be one file once the disk exists, as where case is ignored.
  map_method = match @judge_map(map) {
    :write(method) => method
    :refuse(:is_the_disk(path)) => fail Conflict.is_the_disk(path)
    // A file has appeared since the first look, and it's too late to refuse the job.
    :refuse(_) => fail io.error(map, :exists)
  }

  is_map_on_output = is_standard_output(map)
  save(map, sector_map.write(formatted.disk), map_method)
  is_disk_on_output or is_map_on_output
}

// A path that can't be looked at doesn't refuse the job. It fails once the disk has been saved.
fn Destinations.early_map_conflict(self) -> Conflict? {
  verdict = @judge_map(try @map) catch io.Error(_) { return none }
  if verdict is :refuse(conflict) { conflict } else { none }
}

// A map has to keep clear of its disk and of the inputs, and is then judged as any output is.
fn Destinations.judge_map(self, map: Path) -> Verdict {
  claim if succeeds and result is :write(_) {
    last io.is_same_file(map, @disk) returned false
      and every input in @inputs { io.is_same_file(input.path(), map) returned false }
  }

  if is_same_path(map, @disk)
      or io.is_same_file(map, @disk)
      or (is_standard_output(map) and is_standard_output(@disk)) {
    return :refuse(:is_the_disk(map.display()))
  }

  for input in @inputs {
    if io.is_same_file(input.path(), map) { return :refuse(:is_input(input.text(), :map)) }
  }

  judge(map, :map, @force)
}

// The first arm that matches decides.
fn judge(path: Path, output: Output, force: Bool) -> Verdict {
  wrong_kind = Verdict.refuse(:wrong_kind(path.display(), output))
  not_empty = Verdict.refuse(:not_empty(path.display()))
  match target_of(path) {
    :named_file | :empty_descriptor if not force and not contents_of(path).suits(output) =>
      wrong_kind
    :named_file => :write(:replace)
    :empty_descriptor => :write(:append)
    :nonempty_descriptor if force and output is :map and is_log(path) => :write(:append)
    :nonempty_descriptor if force => not_empty
    :nonempty_descriptor => {
      // It's refused whatever it has, so reading it only chooses the message.
      contents = contents_of(path) catch io.Error(_) { return not_empty }
      if contents.suits(output) { not_empty } else { wrong_kind }
    }
    :open_stream => :write(:stream)
    :other => :write(:replace)  // io.save creates it, writes it directly or refuses it.
  }
}

fn save(path: Path, bytes: [u8], method: Method) {
  // Exactly these bytes are written to this path, once.
  claim before io.save(to, data, is_durable) { to == path and data == bytes and is_durable }
  claim before file_details.append(to, data, _) { to == path and data == bytes }
  claim before file_changes.create(to, _) { to == path }
  claim before io.File.add(_, data) { data == bytes }
  claim io.save.calls.size + file_details.append.calls.size + io.File.add.calls.size <= 1
  claim if succeeds {
    io.save returned _ or file_details.append returned _ or io.File.add returned _
  }

  claim never uses files except [
    files.read,
    io.save,
    file_details.append,
    file_changes.create,
    io.File.add,
  ]

  match method {
    :replace => io.save(path, bytes)
    // Appending keeps a log whole wherever its descriptor points.
    :append => file_details.append(path, bytes, 0o666)
    // io.save refuses most names of a pipe or a standard stream.
    :stream => file_changes.create(path).add(bytes)
  }
}

fn target_of(path: Path) -> Target {
  found = look_at(path) else return :other
  match found.kind {
    :file if is_descriptor(path) => if found.size > 0 {
      :nonempty_descriptor
    } else {
      :empty_descriptor
    }
    :file => :named_file
    :pipe if is_descriptor(path) and not is_read_end(path) => :open_stream
    :char_device | :socket if is_descriptor(path) and is_output_or_error(path) => :open_stream
    else => :other
  }
}

fn contents_of(file: Path) -> Contents {
  var start = List.filled(max(image.signature_size, sector_map.heading.size), u8(0))
  size = io.open(file).read_at(0, edit start)
  if size == 0 { return :empty }
  if image.has_signature(start[..size]) { return :output(:disk) }
  if start[..size].starts_with(sector_map.heading) { :output(:map) } else { :other }
}

// Without --force, an output only goes over an empty file or its own kind.
fn Contents.suits(self, output: Output) -> Bool { self == :empty or self == :output(output) }

// A log is the file on standard output or standard error, unless it's seen to be a disk.
fn is_log(file: Path) -> Bool {
  if not is_output_or_error(file) { return false }
  contents = contents_of(file) catch io.Error { reason: :denied, .. } { return true }
  contents != :output(:disk)
}

fn is_output_or_error(path: Path) -> Bool {
  is_standard_output(path) or leads_to(path, "/dev/stderr")
}

fn is_standard_output(path: Path) -> Bool {
  // /dev/tty stands for the terminal, though it's a device of its own.
  leads_to(path, "/dev/stdout")
    or (Terminal.is_terminal(:output)
      and look_at(path)?.kind == :char_device
      and io.real_path(path) == "/dev/tty")
}

fn leads_to(path: Path, stream: Path) -> Bool {
  look_at(path) is some(found) and look_at(stream) is some(other) and found.is_same_file(other)
}

// The disk may not exist yet, and then only the paths can be compared. That's denied for what has
// no path, such as a pipe.
fn is_same_path(first: Path, second: Path) -> Bool {
  (io.is_within(first, second) and io.is_within(second, first)) catch error {
    if error.reason is not :denied { fail error }
    false
  }
}

// Whether a file is reached by an open descriptor, and so has no name for io.save to replace. That
// writes a path in /dev in place, and refuses any other link to a descriptor.
fn is_descriptor(path: Path) -> Bool {
  target = file_details.resolve_link(path) catch io.Error { reason: :denied, .. } { return true }
  is_in_dev(target.display())
}

// This goes by the spelling, as io.save does. /dev/shm is an ordinary folder.
fn is_in_dev(path: Str) -> Bool {
  names = path.split('/').filter(name => name != "" and name != ".")
  path.starts_with("/") and names is ["dev", second, ..] and second != "shm" and not names.has("..")
}

// Linux would let this end of a pipe be written too, but nobody would read that. A descriptor's own
// mode says which end it is.
fn is_read_end(pipe: Path) -> Bool {
  leads_to(pipe, "/dev/stdin")
    or (file_details.metadata(pipe, follow: false) is some(descriptor)
      and (descriptor.mode & 0o200) == 0)
}

// An invalid path, such as a loop of links, is left for the save to refuse.
fn look_at(path: Path) -> io.Stat? {
  io.stat(path) catch io.Error { reason: :invalid, .. } { none }
}
