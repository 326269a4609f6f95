import crc
import ./samples { Shape, SmallJob, WideJob, contents_of, without_checksum }

fn write_and_read(given: Machine, track: Track) {
  (plan, contents) = (layout.lay_out(given, track), contents_of(given.files))
  bytes = image.write(given, no_tolerance, contents, plan)
  written = Disk { given, tolerance: no_tolerance, contents, layout: plan }

  expect read(bytes) == written
  expect read(without_checksum(bytes)) == written
}

test "all that's written reads back exactly" (job: SmallJob) {
  for track in 1..job.tracks { write_and_read(job.machine(), track) }
}

test "it reads back on any disk and drive" (job: WideJob) {
  write_and_read(job.machine(), job.directory_track())
}

test "it reads back on disks of evenly drawn shapes" (seed: u64) {
  job = WideJob.drawn(seed)
  write_and_read(job.machine(), job.directory_track())
}

test "it reads back from a full disk with a full directory" {
  shape = each(Shape.all)
  write_and_read(shape.machine(), shape.tracks - 1)
}

test "every sector size, with files that end around a sector's edge" {
  shape = Geometry { tracks: 9, sectors: 5, sector_size: each(128, 256, 512, 1024) }
  setup = Setup { ..samples.common, geometry: shape }
  payload = shape.sector_size - 2
  files = [0, 1, payload - 1, payload, payload + 1, 3 * payload].map(size => {
    File { name: "{size}".pad_end(20, '~'), size, delay: 60_000_000 }
  })

  given = Machine { setup, files }
  disk = read(image.write(given, no_tolerance, contents_of(files), layout.lay_out(given, 4)))
  expect disk.given.files == files and disk.contents == contents_of(files)
}

// File "a" is in sectors 1 and 2 of track 0, "b" in sector 0 of track 2, and the directory in
// sector 0 of track 1.
fn sample(tolerance: Tolerance = no_tolerance) -> List<u8> {
  setup = Setup { ..samples.common, geometry: Geometry { tracks: 3, sectors: 4, sector_size: 128 } }
  files = [File { name: "a", size: 200, delay: 0 }, File { name: "b", size: 9, delay: 0 }]
  plan = Layout {
    directory_track: 1,
    directory: [Address { track: 1, sector: 0 }],
    chains: [
      [Address { track: 0, sector: 1 }, Address { track: 0, sector: 2 }],
      [Address { track: 2, sector: 0 }],
    ],
  }

  image.write(Machine { setup, files }, tolerance, contents_of(files), plan)
}

const first_link = 128
const last_link = 256
const first_entry = 514
const second_entry = 544

fn damage_to(take bytes: List<u8>, offset: Size, patch: [u8]) -> Damage? {
  bytes[offset..offset + patch.size].copy_from(patch)
  _ = read(bytes) catch damage { return damage }
  none
}

// Damage that breaks the format gets the same answer in a new image as in an old one.
fn damage_from(offset: Size, patch: [u8]) -> Damage? {
  damage = damage_to(sample(), offset, patch)
  expect damage_to(without_checksum(sample()), offset, patch) == damage
  damage
}

test damage_from {
  0, []                      => none
  0, "X"                     => :no_label
  8, [1]                     => :bad_label  // One track.
  9, [65]                    => :bad_label  // Too many sectors.
  10, [129]                  => :bad_label  // An odd sector size.
  12, [0, 0]                 => :bad_label  // A disk that doesn't spin.
  22, [0]                    => :bad_label  // The directory on the label's track.
  22, [3]                    => :bad_label  // The directory off the disk.
  8, [4]                     => :wrong_size
  23, [3]                    => :bad_entry  // A file that has no entry.
  23, [255, 255]             => :short_chain
  first_entry, [27]          => :bad_entry
  first_entry + 27, [255]    => :bad_entry  // A delay of over an hour.
  second_entry, "a"          => :repeated_name
  first_link, [3, 0]         => :stray_link  // Off the disk.
  first_link, [0, 4]         => :stray_link  // Off the track.
  first_link, [0, 0]         => :stray_link  // To the label.
  first_link, [1, 3]         => :stray_link  // To the directory's track.
  first_link, [0, 1]         => :stray_link  // To itself.
  second_entry + 28, [0, 2]  => :stray_link  // Into another file.
  first_link, [255, 255]     => :short_chain
  first_entry + 20, [255; 4] => :short_chain  // A size of 4 GB.
  last_link, [2, 1]          => :long_chain
  23, [1]                    => :extra_bytes  // A count that hides a file.
  first_entry + 20, [199]    => :extra_bytes  // A size that hides a file's end.
  first_entry + 2, "c"       => :bad_entry    // A zero that hides a name's end.
  4 * 128 + 127, [1]         => :extra_bytes  // After the last entry that a sector has room for.
}

test "other damage fails a new image's checksum, and is accepted in an old one" {
  offset = each(
    12,              // The speed.
    25,              // The checksum itself.
    29,              // The drift.
    32,              // The rest of the label's sector.
    first_link + 2,  // A file's first byte.
    first_entry,     // A name.
    3 * 128,         // A free sector.
    5 * 128,         // One of the directory's spare sectors.
  )

  expect damage_to(sample(), offset, "x") == :bad_checksum
  expect damage_to(without_checksum(sample()), offset, "x") is none
}

test "a tolerance reads back, and an old image has none" {
  tolerance = Tolerance { drift: each(0, 6, 299), slack: each(0, 5, 100) }
  expect read(sample(tolerance)) == Disk { ..read(sample()), tolerance }
  expect read(without_checksum(sample(tolerance))) == read(sample())
}

// The checksum is put right, so that only the tolerance can be at fault.
test "a stored tolerance that format would refuse is damage, except in an old image" {
  (offset, patch): (Int, List<u8>) = each(
    (29, [44, 1]),                          // A drift down to 0 rpm.
    (29, [255, 255]),                       // A drift beyond any speed.
    (31, [101]),                            // Too much slack.
    (12, [16, 14]),                         // 3600 rpm.
    (14, [64, 66, 15]),                     // A step of 1s.
    (18, [0, 135, 147, 3]),                 // A search of 60s.
    (second_entry + 24, [0, 135, 147, 3]),  // A file's delay of 60s.
  )

  var bytes = sample(Tolerance { drift: 1, slack: 1 })
  bytes[offset..offset + patch.size].copy_from(patch)
  bytes[25..29].fill(0)
  expect damage_to(bytes, 25, crc.crc32(0, bytes).le_bytes()) == :bad_label
  expect read(without_checksum(bytes)).tolerance == no_tolerance
}

test "a new image with any one bit changed is refused" {
  bytes = each(sample(), sample(Tolerance { drift: 6, slack: 5 }))
  for offset, byte in bytes {
    for bit in 0..8 {
      expect damage_to(bytes, offset, [byte ^ (1 << bit)]) is not none
    }
  }
}

test "an image that's cut short anywhere is refused" {
  bytes = each(sample(), without_checksum(sample()))
  for size in 0..bytes.size { expect read(bytes[..size]) fails :no_label | :wrong_size }
}
