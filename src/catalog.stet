// What's to go on a disk, how much room it takes, and the machine that loads it.
part proofs/catalog

import ./geometry { Address, Geometry }
import ./timing { DelayMicros, Rpm, StepMicros, Timing }

pub const link_size = 2
pub const entry_size = 30
pub const max_name_size = 20

// The label says what shape the disk is, and which track has its directory.
pub const label_address = Address { track: 0, sector: 0 }

pub type Name = Text where is_name(it)

fn is_name(text: Str) -> Bool {
  1 <= text.size <= max_name_size and text.bytes.all(byte => byte is ' '..='~')
}

// The part of a machine that's the same for every file. `directory_delay` is how long the computer
// takes to search one sector of the directory.
pub data Setup { geometry: Geometry, rpm: Rpm, step: StepMicros, directory_delay: DelayMicros }

// `delay` is how long the computer takes to process one sector of the file.
pub data File { name: Name, size: Size, delay: DelayMicros }

// A drive and a computer, with the disk's files and the time that it takes over each. A disk stores
// the `given` machine, is laid out for the `hardest` one in its tolerance, and may be timed on any
// `other`.
pub data Machine { setup: Setup, files: List<File> }

pub type Refusal =
  | repeated_name(name: Name)
  | too_many_files(count: Int, room: Int)
  | too_many_sectors(count: Int, room: Int)

pub Refusal is Shown {
  fn text(self) -> Text {
    match self {
      :repeated_name(name) => "two files are named {name}"
      :too_many_files(count, room) => "there are {count} files, and the directory holds {room}"
      :too_many_sectors(count, room) => "the files need {count} sectors, and the disk holds {room}"
    }
  }
}

pub fn Setup.timing(self) -> Timing {
  // A delay or a step is the same part of a revolution in ticks as it is in real time.
  spec minute = @rpm * @geometry.sectors * result.sector_ticks
  claim every delay: DelayMicros { result.ticks(delay) * 60_000_000 == delay * minute }
  claim result.step_ticks * 60_000_000 == @step * minute
  claim result.sectors == @geometry.sectors

  Timing.new(@rpm, @geometry.sectors, @step)
}

// A gap is right in real time, with no mention of ticks: the computer is never late for the next
// sector, and it couldn't have caught that sector a revolution earlier.
pub proof fn gap_is_right_in_real_time(
  setup: Setup,
  delay: DelayMicros,
  last: Address,
  next: Address,
) {
  spec gap = setup.timing().gap(setup.timing().ticks(delay), last, next)
  spec busy_micros = delay + (last.track - next.track).abs() * setup.step
  spec sectors_per_minute = setup.rpm * setup.geometry.sectors
  claim busy_micros * sectors_per_minute <= gap * 60_000_000
  claim busy_micros * sectors_per_minute > (gap - setup.geometry.sectors) * 60_000_000
}

// How many sectors pass the head from the end of `last` to the end of `next`.
pub spec fn Setup.hop(self, delay: DelayMicros, last: Address, next: Address) -> Int {
  opaque

  claim result >= 1
  claim if @geometry.has(next) { (last.sector + result) % @geometry.sectors == next.sector }

  @timing().gap(@timing().ticks(delay), last, next) + 1
}

// An empty file's load ends with the search of the directory.
pub fn Machine.last_delay(self, index: Size) -> DelayMicros {
  require index < @files.size

  if @files[index].size == 0 { @setup.directory_delay } else { @files[index].delay }
}

// Returns the bytes of a sector that are left after its link.
pub fn Setup.payload_size(self) -> Size { @geometry.sector_size - link_size }

pub fn Setup.entries_per_sector(self) -> Size {
  // As many fit as can, after the link.
  claim 2 + result * 30 <= @geometry.sector_size < 2 + (result + 1) * 30

  @payload_size() / entry_size
}

// Returns how many of the directory's sectors are searched to find the file with this index.
pub fn Setup.sectors_searched(self, index: Size) -> Size {
  // The last of them has its entry.
  claim (result - 1) * @entries_per_sector() <= index < result * @entries_per_sector()

  index / @entries_per_sector() + 1
}

pub fn Setup.sectors_for(self, size: Size) -> Size {
  // They hold the bytes, and one fewer wouldn't.
  claim (result - 1) * (@geometry.sector_size - 2) < size <= result * (@geometry.sector_size - 2)

  size.ceil_div(@payload_size())
}

// Even an empty directory has a sector.
pub fn Setup.directory_sectors(self, file_count: Size) -> Size {
  // They hold the entries, and one fewer wouldn't.
  claim result >= 1 and file_count <= result * @entries_per_sector()
  claim result == 1 or file_count > (result - 1) * @entries_per_sector()

  max(file_count.ceil_div(@entries_per_sector()), 1)
}

// Files can use everything but the label and the directory's track.
pub fn Setup.file_sectors(self) -> Size { (@geometry.tracks - 1) * @geometry.sectors - 1 }

// Whether the files have different names, the directory's track can hold their entries, and the
// other tracks can hold their bytes and the label.
pub spec fn Machine.fits(self) -> Bool {
  @files.all_distinct(file => file.name)
    and @files.size <= @setup.geometry.sectors * @setup.entries_per_sector()
    and @setup.sectors_needed(@files) + 1 <= (@setup.geometry.tracks - 1) * @setup.geometry.sectors
}

pub spec fn Setup.sectors_needed(self, files: [File]) -> Int {
  files.sum(file => @sectors_for(file.size))
}

// Whether two machines have the same disk and the same files, so that only speeds and times differ.
pub spec fn Machine.has_same_disk(self, other: Machine) -> Bool {
  other.setup.geometry == @setup.geometry
    and other.files.size == @files.size
    and every index in 0..@files.size {
      other.files[index].name == @files[index].name
        and other.files[index].size == @files[index].size
    }
}

// Fails unless the files can all go on one disk.
pub fn Machine.check_fit(self) {
  claim succeeds == @fits()
  claim never panics

  var names = Set<Text>()
  for index, file in @files {
    invariant every name: Text {
      names.has(name) == any earlier in 0..index { @files[earlier].name == name }
    }

    if names.has(file.name) { fail Refusal.repeated_name(file.name) }
    names.add(file.name)
  }

  max_files = @setup.geometry.sectors * @setup.entries_per_sector()
  if @files.size > max_files { fail Refusal.too_many_files(@files.size, max_files) }
  prove every done in 0..=@files.size {
    @files[..done].sum(file => @setup.sectors_for(file.size)) <= done * (1 << 50)
  }

  needed = @files.sum(file => @setup.sectors_for(file.size))
  if needed > @setup.file_sectors() { fail Refusal.too_many_sectors(needed, @setup.file_sectors()) }
}
