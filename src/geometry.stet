// The shape of a one-sided disk, and the addresses of its sectors.

// A link has one byte for its track, and the value 255 there ends a chain.
pub const max_tracks = 255

// A track's free sectors are the bits of one 64-bit word.
pub const max_sectors = 64

pub const max_sector_size = 1024

// A disk needs one track for its label, and another for its directory.
pub type TrackCount = Int where 2 <= it <= max_tracks, "has to be from 2 to 255"
pub type SectorCount = Int where 1 <= it <= max_sectors, "has to be from 1 to 64"
pub type SectorSize = Int where it is 128 | 256 | 512 | 1024, "has to be 128, 256, 512 or 1024"

pub type Track = Int where 0 <= it < max_tracks
pub type Sector = Int where 0 <= it < max_sectors

// A number of tracks for the head to cross.
pub type Steps = Int where 0 <= it < max_tracks

// Sectors are numbered in the order that they pass the head, and sector 0 of every track begins at
// the index hole.
pub data Address { track: Track, sector: Sector }

pub data Geometry { tracks: TrackCount, sectors: SectorCount, sector_size: SectorSize }

pub fn Geometry.has(self, address: Address) -> Bool {
  address.track < @tracks and address.sector < @sectors
}

pub fn steps_between(first: Track, second: Track) -> Steps { (first - second).abs() }
