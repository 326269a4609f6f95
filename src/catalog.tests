// There's room for 8 files and 3 sectors of 126 bytes.
const tiny = Setup {
  geometry: Geometry { tracks: 3, sectors: 2, sector_size: 128 },
  rpm: 300,
  step: 6000,
  directory_delay: 0,
}

fn check_fit(files: [File]) { Machine { setup: tiny, files }.check_fit() }

fn sized(sizes: [Size]) -> List<File> {
  List.filled_by(sizes.size, index => File { name: "f{index}", size: sizes[index], delay: 0 })
}

test "files may fill the disk, but not by a byte more" {
  expect check_fit(sized([252, 1, 0])) succeeds
  expect check_fit(sized([253, 1, 0])) fails :too_many_sectors(4, 3)
}

test "files may fill the directory, but not by an entry more" {
  expect check_fit(sized([0; 8])) succeeds
  expect check_fit(sized([0; 9])) fails :too_many_files(9, 8)
}

test "the search goes on to the next sector after the last entry that one holds" {
  expect [0, 3, 4, 7].map(index => tiny.sectors_searched(index)) == [1, 1, 2, 2]
}

test "a name can be used only once" {
  expect check_fit(sized([1, 1]) + sized([1])) fails :repeated_name("f0")
}

test is_name {
  "read me.txt"           => true
  "twenty-bytes-exactly"  => true
  "twenty-one-bytes-long" => false
  ""                      => false
  "tab\there"             => false
  "café"                  => false
}
