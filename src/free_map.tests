import ./samples { at, common, common_drive }
import ./timing { DelayMicros }

fn next_after(map: FreeMap, address: Address, delay: DelayMicros) -> Address? {
  map.soonest(common_drive, Stop { address, delay })
}

test "an empty disk gives the first sector to arrive after the delay" {
  map = FreeMap.for_files(common.geometry, 20)
  expect next_after(map, at(5, 0), 0) == at(5, 1)
  expect next_after(map, at(5, 0), 25_000) == at(5, 3)
  expect next_after(map, at(5, 14), 25_001) == at(5, 2)
}

test "another track wins only if its sector arrives sooner, and the lower one wins a tie" {
  var map = FreeMap.for_files(common.geometry, 20)
  map.occupy(at(5, 4))
  expect next_after(map, at(5, 0), 30_000) == at(4, 4)
  expect next_after(map, at(5, 0), 35_000) == at(5, 5)
  map.occupy(at(4, 4))
  expect next_after(map, at(5, 0), 30_000) == at(6, 4)
}

test "the last free sector is found from anywhere on the largest disk, and then there's none" {
  shape = Geometry { tracks: 255, sectors: 64, sector_size: 128 }
  speeds = Timing.new(300, 64, 6000)
  spare = each(at(0, 1), at(0, 63), at(254, 0), at(254, 63))
  last = Stop { address: at(each(0, 127, 254), each(0, 63)), delay: 1000 }
  var map = FreeMap.for_files(shape, 127)
  for track in 0..255 {
    for sector in 0..64 {
      if at(track, sector) != spare { map.occupy(at(track, sector)) }
    }
  }

  expect map.soonest(speeds, last) == spare
  map.occupy(spare)
  expect map.soonest(speeds, last) is none
}
