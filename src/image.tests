fn padded(bytes: [u8], size: Size) -> List<u8> { bytes + List.filled(size - bytes.size, u8(0)) }

test "the format, worked by hand" {
  setup = Setup {
    geometry: Geometry { tracks: 2, sectors: 3, sector_size: 128 },
    rpm: 300,
    step: 6000,
    directory_delay: 5000,
  }

  files = [File { name: "ab", size: 127, delay: 70_000 }, File { name: "c", size: 0, delay: 1 }]
  plan = Layout {
    directory_track: 1,
    directory: [Address { track: 1, sector: 0 }],
    chains: [[Address { track: 0, sector: 2 }, Address { track: 0, sector: 1 }], []],
  }

  contents: List<List<u8>> = [List.filled(126, u8(7)) + [9], []]
  given = Machine { setup, files }
  written = write(given, no_tolerance, contents, plan)
  sectors = written.chunks(128).map(sector => copy sector)
  expect sectors.size == 6
  expect sectors[0][..25]
    == "FLOPCRC1".bytes + [2, 3, 128, 0, 44, 1, 112, 23, 0, 0, 136, 19, 0, 0, 1, 2, 0]
  expect sectors[0][25..] == padded([64, 105, 107, 89], 103)  // This checksum is from zlib.
  expect sectors[1] == padded([255, 255, 9], 128)
  expect sectors[2][..2] == [0, 1] and sectors[2][2..] == List.filled(126, u8(7))
  expect sectors[3][..2] == [255, 255]
  expect sectors[3][2..32] == padded("ab", 20) + [127, 0, 0, 0, 112, 17, 1, 0, 0, 2]
  expect sectors[3][32..] == padded(padded("c", 20) + [0, 0, 0, 0, 1, 0, 0, 0, 255, 255], 96)
  expect sectors[4] == padded([], 128) and sectors[5] == padded([], 128)

  // A tolerance changes only its own bytes and the checksum, which is again from zlib.
  expect write(given, Tolerance { drift: 258, slack: 5 }, contents, plan)
    == written[..25] + [138, 122, 125, 173, 2, 1, 5] + written[32..]
}
