// Which sectors are still free, and which of them the head can reach soonest.
part proofs/free_map

import ./catalog { label_address }
import ./geometry {
  Address, Geometry, Sector, SectorCount, Track, max_sectors, max_tracks, steps_between,
}
import ./timing { Stop, Timing }

// Each track has a word, in which a free sector's bit is set.
pub type FreeMap { pub readonly geometry: Geometry, words: [u64; max_tracks] }
  claim every word in @words { word & ~whole_track(@geometry.sectors) == 0 }

// Returns the sectors that the directory may use, which are those of its own track.
pub fn FreeMap.for_directory(geometry: Geometry, directory_track: Track) -> FreeMap {
  require directory_track < geometry.tracks
  claim result.geometry == geometry
  claim every address: Address {
    result.is_free(address) == (geometry.has(address) and address.track == directory_track)
  }

  claim result.room() == geometry.sectors by {
    count_tracks(result, directory_track, true, false, geometry.tracks)
  }

  var words = [u64(0); max_tracks]
  words[directory_track] = whole_track(geometry.sectors)
  FreeMap { geometry, words }
}

// Returns the sectors that files may use, which are all the others but the label.
pub fn FreeMap.for_files(geometry: Geometry, directory_track: Track) -> FreeMap {
  require label_address.track < directory_track < geometry.tracks
  claim result.geometry == geometry
  claim every address: Address {
    result.is_free(address)
      == (geometry.has(address) and address.track != directory_track and address != label_address)
  }

  claim result.room() == (geometry.tracks - 1) * geometry.sectors - 1

  var words = [whole_track(geometry.sectors); max_tracks]
  words[directory_track] = 0
  var map = FreeMap { geometry, words }
  proof count_tracks(map, directory_track, false, true, geometry.tracks)
  map.occupy(label_address)
  map
}

pub fn FreeMap.is_free(self, address: Address) -> Bool {
  @geometry.has(address) and is_set(@words[address.track], address.sector)
}

pub fn FreeMap.occupy(edit self, address: Address) {
  claim @geometry == old @geometry
  claim every other: Address {
    @is_free(other) == ((old self).is_free(other) and other != address)
  }

  claim if (old self).is_free(address) { @room() == (old self).room() - 1 } by {
    one_fewer_below(old self, self, address, @geometry.tracks)
  }

  @words[address.track] = without(@words[address.track], address.sector)
}

// How many sectors are free.
pub spec fn FreeMap.room(self) -> Int { @room_below(@geometry.tracks) }

// Whether it's `before` without the chain's sectors, each of which was free and is there only once.
pub spec fn FreeMap.has_given(self, before: FreeMap, chain: [Address]) -> Bool {
  @geometry == before.geometry
    and @room() == before.room() - chain.size
    and (every address: Address {
      @is_free(address) == (before.is_free(address) and not chain.has(address))
    })
    and every position, address in chain {
      before.is_free(address) and not chain[..position].has(address)
    }
}

// Whether `chosen` is free, and no free sector arrives before it does.
pub spec fn FreeMap.is_soonest(self, timing: Timing, last: Stop, chosen: Address) -> Bool {
  @is_free(chosen) and every other: Address {
    if @is_free(other) {
      timing.gap(last.delay, last.address, chosen) <= timing.gap(last.delay, last.address, other)
    }
  }
}

// A sector, and how many others go by before it arrives.
data Candidate { address: Address, gap: Int }

// Returns the free sector that arrives first once `last` has been read and processed, or none if
// the disk is full. Of those that arrive together, it's the nearest, and then the lowest.
pub fn FreeMap.soonest(self, timing: Timing, last: Stop) -> Address? {
  require timing.sectors == @geometry.sectors, last.address.track < @geometry.tracks
  claim if result is some(chosen) { @is_soonest(timing, last, chosen) }
  claim if result is none {
    @room() == 0 and every address: Address { not @is_free(address) }
  }

  claim never panics

  here = last.address.track
  var best: Candidate? = none
  for steps in 0..max(here + 1, @geometry.tracks - here) {
    invariant if best is some(found) {
      @is_free(found.address) and found.gap == timing.gap(last.delay, last.address, found.address)
    }

    invariant every other: Address {
      if @is_free(other) and steps_between(here, other.track) < steps {
        best is some(found) and found.gap <= timing.gap(last.delay, last.address, other)
      }
    }

    // The search spreads outward, and ends when the stepping alone would take too long.
    missed = timing.missed_sectors(last.delay, steps)
    if best is some(found) and found.gap <= missed { break }

    arriving = timing.sector_after(last.address.sector, missed)
    best = sooner(best, @first_on_track(here - steps, missed, arriving))
    best = sooner(best, @first_on_track(here + steps, missed, arriving))
  }

  best?.address
}

// Returns the track's first free sector from `arriving` on, or none if it's full or off the disk.
fn FreeMap.first_on_track(self, track: Int, missed: Size, arriving: Sector) -> Candidate? {
  require arriving < @geometry.sectors
  claim if result is some(found) {
    @is_free(found.address)
      and found.address.track == track
      and found.gap == missed + (found.address.sector - arriving).floor_mod(@geometry.sectors)
  }

  claim every other: Address {
    if @is_free(other) and other.track == track {
      result is some(found)
        and found.gap <= missed + (other.sector - arriving).floor_mod(@geometry.sectors)
    }
  }

  if not 0 <= track < @geometry.tracks { return none }
  sector = try first_set(@words[track], arriving)
  wait = if sector >= arriving { sector - arriving } else { sector + @geometry.sectors - arriving }
  Candidate { address: Address { track, sector }, gap: missed + wait }
}

// The first wins a tie.
fn sooner(first: Candidate?, second: Candidate?) -> Candidate? {
  challenger = second else return first
  if first is some(holder) and holder.gap <= challenger.gap { first } else { second }
}

fn is_set(word: u64, sector: Sector) -> Bool { (word >> sector) & 1 == 1 }

fn whole_track(sectors: SectorCount) -> u64 { ~u64(0) >> (64 - sectors) }

fn without(word: u64, sector: Sector) -> u64 { word & ~(u64(1) << sector) }

// Returns the first bit that's set from `start` on, going around to bit 0 if it has to.
fn first_set(word: u64, start: Sector) -> Sector? {
  claim if result is some(first) { is_set(word, first) }
  claim every bit in 0..64 {
    if is_set(word, bit) {
      result is some(first)
        and if bit >= start { start <= first <= bit } else { first >= start or first <= bit }
    }
  }

  if word == 0 { return none }
  ahead = word >> start
  if ahead != 0 { start + ahead.trailing_zeros() } else { word.trailing_zeros() }
}
