// Disks and files for the tests of several modules.
import random
import ./catalog { File, Machine, Setup }
import ./disk { Disk }
import ./geometry { Address, Geometry, Sector, SectorSize, Track }
import ./layout
import ./model
import ./timing { DelayMicros, Rpm, StepMicros, Timing }
import ./tolerance { Tolerance, no_tolerance }

// A sector passes in 12,500 ticks of a microsecond, and holds 254 bytes of a file.
pub const common = Setup {
  geometry: Geometry { tracks: 40, sectors: 16, sector_size: 256 },
  rpm: 300,
  step: 6000,
  directory_delay: 5000,
}

// A sector passes in 12,500 ticks of a microsecond, and a step takes 6,000.
pub const common_drive = Timing.new(300, 16, 6000)

pub fn at(track: Track, sector: Sector) -> Address { Address { track, sector } }

// A job that's small enough for a slow model, and that often fills its disk. The times come from
// short lists, so that sectors often tie, or begin just as the head is ready.
pub data SmallJob {
  tracks: FewTracks,
  sectors: FewSectors,
  speed: Speed,
  step: Pause,
  search: Pause,
  wishes: Wishes,
}

pub type FewTracks = Int where 2 <= it <= 7
pub type FewSectors = Int where 1 <= it <= 9
pub type Wishes = List<(SmallSize, Pause)> where it.size <= 12
pub type SmallSize = Int where 0 <= it <= 2600

pub table Speed | rpm: Int {
  usual         | 300
  eight_inch    | 360
  prime         | 397
}

pub table Pause | micros: Int {
  instant       | 0
  least         | 1
  short         | 6000
  eighth_turn   | 25_000
  just_over     | 25_001
  quarter_turn  | 50_000
  long          | 130_000
  several_turns | 600_000
}

pub fn SmallJob.setup(self) -> Setup {
  Setup {
    geometry: Geometry { tracks: @tracks, sectors: @sectors, sector_size: 128 },
    rpm: @speed.rpm,
    step: @step.micros,
    directory_delay: @search.micros,
  }
}

// Returns as many of the wishes as the directory holds, each cut down to the room that's left.
pub fn SmallJob.files(self) -> List<File> {
  var files = List<File>(), room = (@tracks - 1) * @sectors - 1
  for index, (wanted, pause) in @wishes.first_items(4 * @sectors) {
    size = min(wanted, room * 126)
    room -= size.ceil_div(126)
    files.push(File { name: "f{index}", size, delay: pause.micros })
  }

  files
}

pub fn SmallJob.machine(self) -> Machine { Machine { setup: @setup(), files: @files() } }

// A job on any disk and drive that the format allows. `blanks` is how many empty files come first,
// which moves the others' entries along the directory.
pub data WideJob { setup: Setup, track: Track, blanks: Blanks, wishes: WideWishes }

pub type Blanks = Int where 0 <= it <= 100
pub type WideWishes = List<(WideSize, DelayMicros)> where it.size <= 8

// A number of whole sectors, and some bytes more.
pub data WideSize { sectors: u8, bytes: u8 }

// Generated values lean toward small numbers, so this draws the shape evenly. Each time is drawn
// within a revolution or two, where it matters most.
pub fn WideJob.drawn(seed: u64) -> WideJob {
  var rng = random.new(seed)
  shape = Geometry {
    tracks: 2 + rng.below(254),
    sectors: 1 + rng.below(64),
    sector_size: 128 << rng.below(4),
  }

  rpm = 120 + rng.below(3481)
  turn = 60_000_000 / rpm
  step = rng.below(turn / 8)
  setup = Setup { geometry: shape, rpm, step, directory_delay: rng.below(2 * turn) }
  wishes = List.filled_by(8, _ => {
    (
      WideSize { sectors: u8(rng.below(20)), bytes: u8(rng.below(256)) },
      DelayMicros(rng.below(2 * turn)),
    )
  })

  WideJob { setup, track: rng.below(255), blanks: rng.below(101), wishes }
}

pub fn WideJob.directory_track(self) -> Track { 1 + @track % (@setup.geometry.tracks - 1) }

// The model tries the whole disk for each sector, so the larger the disk, the less of it is filled.
pub fn WideJob.files(self) -> List<File> {
  Geometry { tracks, sectors, sector_size } = @setup.geometry
  payload = sector_size - 2
  wishes = List.filled(@blanks, (WideSize { sectors: 0, bytes: 0 }, DelayMicros(0))) + @wishes
  var files = List<File>(), room = min((tracks - 1) * sectors - 1, 200_000 / (tracks * sectors))
  for index, (wanted, delay) in wishes.last_items(payload / 30 * sectors) {
    size = min(Int(wanted.sectors) * payload + wanted.bytes, room * payload)
    room -= size.ceil_div(payload)
    files.push(File { name: "f{index}", size, delay })
  }

  files
}

pub fn WideJob.machine(self) -> Machine { Machine { setup: @setup, files: @files() } }

// Returns as much of the tolerance as the job's speed and times leave room for.
pub fn WideJob.tolerance(self, wanted: Tolerance) -> Tolerance {
  delay = max(@setup.directory_delay, @files().map(file => file.delay).max() else 0)
  var slack = wanted.slack
  while model.longest(@setup.step, slack) > 1_000_000 or model.longest(delay, slack) > 60_000_000 {
    slack -= 1
  }

  Tolerance { drift: min(wanted.drift, min(@setup.rpm - 1, 3600 - @setup.rpm)), slack }
}

// The speed and the times of another machine to try a disk on. The files take the delays in turn.
pub data Pace { rpm: Rpm, step: StepMicros, directory_delay: DelayMicros, delays: [DelayMicros; 3] }

pub fn Pace.drawn(seed: u64) -> Pace {
  job = WideJob.drawn(seed)
  Pace {
    rpm: job.setup.rpm,
    step: job.setup.step,
    directory_delay: job.setup.directory_delay,
    delays: [job.wishes[0].1, job.wishes[1].1, job.wishes[2].1],
  }
}

pub fn Pace.machine(self, given: Machine) -> Machine {
  Machine {
    setup: Setup { ..given.setup, rpm: @rpm, step: @step, directory_delay: @directory_delay },
    files: List.filled_by(given.files.size, index => File {
      ..given.files[index],
      delay: @delays[index % 3],
    }),
  }
}

// A disk, another machine, and the slow model's time and lost revolutions for each load on that
// one.
pub data Trial { disk: Disk, other: Machine, units: List<Int>, lost: List<Int> }

pub fn WideJob.trial(self, pace: Pace, wanted: Tolerance = no_tolerance) -> Trial {
  (given, tolerance) = (@machine(), @tolerance(wanted))
  (hardest, other) = (model.hardest(given, tolerance), pace.machine(given))
  tuned = model.lay_out(hardest, @directory_track())
  loads = model.load_each(tuned, other)
  hardest_loads = model.load_each(tuned, hardest)
  Trial {
    disk: disk_of(given, @directory_track(), tolerance),
    other,
    units: loads.map(load => load.units),
    lost: List.filled_by(
      loads.size,
      index => model.lost(loads[index], hardest_loads[index], other.setup),
    ),
  }
}

// Disks at the format's edges, and real ones, for tests that fill them.
pub table Shape | tracks: Int | sectors: Int | sector_size: SectorSize | rpm: Int {
  most_tracks   | 255         | 2            | 512                     | 300
  most_sectors  | 5           | 64           | 1024                    | 3600
  shortest_tick | 6           | 61           | 128                     | 3599
  apple         | 35          | 16           | 256                     | 300
  pc            | 40          | 9            | 512                     | 300
  eight_inch    | 77          | 8            | 1024                    | 360
}

// Its files take every sector of the disk, and every entry of its directory.
pub fn Shape.machine(self) -> Machine {
  payload = @sector_size - 2
  count = payload / 30 * @sectors
  room = (@tracks - 1) * @sectors - 1
  files = List.filled_by(count, index => {
    sectors = (index + 1) * room / count - index * room / count
    File { name: "f{index}", size: max(sectors * payload - index % 3, 0), delay: index % 9 * 7001 }
  })

  shape = Geometry { tracks: @tracks, sectors: @sectors, sector_size: @sector_size }
  Machine { setup: Setup { ..common, geometry: shape, rpm: @rpm }, files }
}

// Returns bytes for each file that differ from file to file, and from sector to sector.
pub fn contents_of(files: [File]) -> List<List<u8>> {
  List.filled_by(files.size, index => {
    List.filled_by(files[index].size, position => u8((index * 37 + position) % 251 + 5))
  })
}

pub fn disk_of(
  given: Machine,
  directory_track: Track,
  tolerance: Tolerance = no_tolerance,
) -> Disk {
  hardest = tolerance.hardest(given)
  plan = layout.lay_out(hardest, directory_track)
  Disk { given, tolerance, contents: contents_of(given.files), layout: plan }
}

// Returns the same disk in the old format, which has no checksum.
pub fn without_checksum(image: [u8]) -> List<u8> {
  "FLOPTUN1".bytes + image[8..25] + [0, 0, 0, 0] + image[29..]
}
