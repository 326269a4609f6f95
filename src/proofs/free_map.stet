// Counts the free sectors, to prove that a search finds one as long as there's room.
part of free_map

// How many of the track's first `sectors` are free.
spec fn FreeMap.room_on(self, track: Track, sectors: Int) -> Int {
  claim result >= 0

  if not 0 < sectors <= max_sectors { return 0 }
  @room_on(track, sectors - 1) + Int(@is_free(Address { track, sector: sectors - 1 }))
}

// How many sectors of the first `tracks` are free.
spec fn FreeMap.room_below(self, tracks: Int) -> Int {
  claim result >= 0

  if not 0 < tracks <= max_tracks { return 0 }
  @room_below(tracks - 1) + @room_on(tracks - 1, @geometry.sectors)
}

// Counts a track whose sectors are all free, or all taken.
proof fn count_track(map: FreeMap, track: Track, is_free: Bool, sectors: Int) {
  require 0 <= sectors <= map.geometry.sectors
  require every address: Address {
    if address.track == track and map.geometry.has(address) { map.is_free(address) == is_free }
  }

  require track < map.geometry.tracks
  claim map.room_on(track, sectors) == if is_free { sectors } else { 0 }

  if sectors > 0 { count_track(map, track, is_free, sectors - 1) }
}

// Counts a disk on which one track is all free or all taken, and so are all the others.
proof fn count_tracks(
  map: FreeMap,
  one: Track,
  one_is_free: Bool,
  rest_are_free: Bool,
  tracks: Int,
) {
  require 0 <= tracks <= map.geometry.tracks
  require every address: Address {
    if map.geometry.has(address) {
      map.is_free(address) == if address.track == one { one_is_free } else { rest_are_free }
    }
  }

  spec ones = Int(one < tracks)
  claim map.room_below(tracks)
    == (if one_is_free { ones * map.geometry.sectors } else { 0 })
      + (if rest_are_free { (tracks - ones) * map.geometry.sectors } else { 0 })

  if tracks > 0 {
    count_tracks(map, one, one_is_free, rest_are_free, tracks - 1)
    spec is_free = if tracks - 1 == one { one_is_free } else { rest_are_free }
    count_track(map, tracks - 1, is_free, map.geometry.sectors)
  }
}

// Whether the maps differ only in that one free sector has been taken.
spec fn is_one_taken(before: FreeMap, after: FreeMap, taken: Address) -> Bool {
  before.geometry == after.geometry and before.is_free(taken) and every other: Address {
    after.is_free(other) == (before.is_free(other) and other != taken)
  }
}

proof fn one_fewer_on(before: FreeMap, after: FreeMap, taken: Address, track: Track, sectors: Int) {
  require is_one_taken(before, after, taken), 0 <= sectors <= max_sectors
  claim after.room_on(track, sectors)
    == before.room_on(track, sectors) - Int(taken.track == track and taken.sector < sectors)

  if sectors > 0 { one_fewer_on(before, after, taken, track, sectors - 1) }
}

proof fn one_fewer_below(before: FreeMap, after: FreeMap, taken: Address, tracks: Int) {
  require is_one_taken(before, after, taken), 0 <= tracks <= max_tracks
  claim after.room_below(tracks) == before.room_below(tracks) - Int(taken.track < tracks)

  if tracks > 0 {
    one_fewer_below(before, after, taken, tracks - 1)
    one_fewer_on(before, after, taken, tracks - 1, before.geometry.sectors)
  }
}
