// Disks and files for the tests of several modules.
import ./catalog { File, Setup }
import ./geometry { Geometry }

// A sector passes in 12,500 ticks of a microsecond, and holds 254 bytes of a file.
pub const common = Setup {
  geometry: Geometry { tracks: 40, sectors: 16, sector_size: 256 },
  rpm: 300,
  step: 6000,
  directory_delay: 5000,
}

// A job that's small enough for a slow model, and that often fills its disk. The times come from
// short lists, so that sectors often tie, or begin just as the head is ready.
pub data SmallJob {
  tracks: FewTracks,
  sectors: FewSectors,
  speed: Speed,
  step: Pause,
  search: Pause,
  wishes: Wishes,
}

pub type FewTracks = Int where 2 <= it <= 7
pub type FewSectors = Int where 1 <= it <= 9
pub type Wishes = List<(SmallSize, Pause)> where it.size <= 12
pub type SmallSize = Int where 0 <= it <= 2600

pub table Speed | rpm: Int {
  usual         | 300
  eight_inch    | 360
  prime         | 397
}

pub table Pause | micros: Int {
  instant       | 0
  least         | 1
  short         | 6000
  eighth_turn   | 25_000
  just_over     | 25_001
  quarter_turn  | 50_000
  long          | 130_000
  several_turns | 600_000
}

pub fn SmallJob.setup(self) -> Setup {
  Setup {
    geometry: Geometry { tracks: @tracks, sectors: @sectors, sector_size: 128 },
    rpm: @speed.rpm,
    step: @step.micros,
    directory_delay: @search.micros,
  }
}

// Returns as many of the wishes as the directory holds, each cut down to the room that's left.
pub fn SmallJob.files(self) -> List<File> {
  var files = List<File>(), room = (@tracks - 1) * @sectors - 1
  for index, (wanted, pause) in @wishes.first_items(4 * @sectors) {
    size = min(wanted, room * 126)
    room -= size.ceil_div(126)
    files.push(File { name: "f{index}", size, delay: pause.micros })
  }

  files
}

// Returns bytes for each file that differ from file to file, and from sector to sector.
pub fn contents_of(files: [File]) -> List<List<u8>> {
  List.filled_by(files.size, index => {
    List.filled_by(files[index].size, position => u8((index * 37 + position) % 251 + 5))
  })
}
