import ./catalog { File, Machine, Name, Setup }
import ./geometry { Geometry }
import ./model
import ./samples { SmallJob, WideJob, common, disk_of }

test "a disk with no files, or only empty ones, has just the heading" {
  files = List.filled(each(0, 1), File { name: "empty", size: 0, delay: 0 })
  expect write(disk_of(Machine { setup: common, files }, 20)) == "file,number,track,sector\n"
}

test "files come in the order given, and sectors in the order of their chain" {
  setup = Setup { ..common, geometry: Geometry { tracks: 3, sectors: 8, sector_size: 128 } }
  files = [
    File { name: "z", size: 300, delay: 45_000 },
    File { name: "empty", size: 0, delay: 0 },
    File { name: "a", size: 127, delay: 20_000 },
  ]

  expect write(disk_of(Machine { setup, files }, 2)) == """
    file,number,track,sector
    z,1,1,2
    z,2,1,5
    z,3,1,0
    a,1,0,2
    a,2,0,4

    """
}

fn line_for(name: Name) -> Text {
  files = [File { name, size: 1, delay: 0 }]
  write(disk_of(Machine { setup: common, files }, 20)).lines()[1]
}

test line_for {
  "a,b"     => `"a,b",1,19,2`
  `"`       => `"""",1,19,2`
  `hi,"lo"` => `"hi,""lo""",1,19,2`
  `\.`      => `\.,1,19,2`
}

test "only a comma or a double quote gets a name quoted" {
  for byte in u8(' ')..=u8('~') {
    if byte is ',' | '"' { continue }
    name = "{Char(byte)}1{Char(byte)}"
    expect line_for(name) == "{name},1,19,2"
  }
}

fn agrees_with_model(given: Machine, directory_track: Int) -> Bool {
  write(disk_of(given, directory_track))
    == model.map(given.files, model.lay_out(given, directory_track))
}

test "a small disk's map is the slow model's" (job: SmallJob) {
  expect agrees_with_model(job.machine(), 1)
}

test "any disk's map is the slow model's" (seed: u64) {
  job = WideJob.drawn(seed)
  expect agrees_with_model(job.machine(), job.directory_track())
}
