// Writes a disk image, which is every sector of track 0, then of track 1, and so on. Numbers are
// little-endian, and bytes that aren't used are zero.
//
// The label, in sector 0 of track 0:
//    0  8 bytes  "FLOPTUN1"
//    8  1        tracks
//    9  1        sectors on each track
//   10  2        bytes in each sector
//   12  2        revolutions per minute
//   14  4        microseconds to step one track
//   18  4        microseconds to search one sector of the directory
//   22  1        the directory's track. Its chain begins at sector 0
//   23  2        how many files there are
//
// Any other sector that's in use begins with a link, which is the track and the sector of the next
// one in its chain, or 255 and 255 if it's the last. The rest is a file's bytes, or as many whole
// entries of the directory as fit.
//
// An entry:
//    0  20 bytes  the name, padded with zeros
//   20  4         the size in bytes
//   24  4         microseconds to process one sector
//   28  2         a link to the first sector. An empty file has none
import ./catalog { File, Setup, entry_size, label_address, link_size, max_name_size }
import ./geometry { Address, Geometry }
import ./layout { Layout }

pub const signature = "FLOPTUN1"
pub const end_of_chain: u8 = 255
pub const max_size = geometry.max_tracks * geometry.max_sectors * geometry.max_sector_size

pub fn size_of(shape: Geometry) -> Size { shape.tracks * shape.sectors * shape.sector_size }

pub fn offset_of(shape: Geometry, address: Address) -> Size {
  claim if shape.has(address) { result + shape.sector_size <= size_of(shape) }

  (address.track * shape.sectors + address.sector) * shape.sector_size
}

pub fn write(setup: Setup, files: [File], contents: [List<u8>], plan: Layout) -> List<u8> {
  shape = setup.geometry
  var image = List.filled(size_of(shape), u8(0))
  put(edit image, offset_of(shape, label_address), label(setup, plan.directory_track, files.size))

  var entries = List<u8>()
  for index, file in files {
    add_entry(edit entries, file, plan.chains[index].first())
    write_chain(edit image, shape, plan.chains[index], contents[index], setup.payload_size())
  }

  write_chain(edit image, shape, plan.directory, entries, setup.entries_per_sector() * entry_size)
  image
}

fn label(setup: Setup, directory_track: geometry.Track, file_count: Size) -> List<u8> {
  var bytes = copy signature.bytes
  bytes.push(u8(setup.geometry.tracks))
  bytes.push(u8(setup.geometry.sectors))
  bytes.put_le16(u16(setup.geometry.sector_size))
  bytes.put_le16(u16(setup.rpm))
  bytes.put_le32(u32(setup.step))
  bytes.put_le32(u32(setup.directory_delay))
  bytes.push(u8(directory_track))
  bytes.put_le16(u16(file_count))
  bytes
}

fn add_entry(edit entries: List<u8>, file: File, first: Address?) {
  entries.extend(file.name)
  entries.grow_by(max_name_size - file.name.size, 0)
  entries.put_le32(u32(file.size))
  entries.put_le32(u32(file.delay))
  entries.extend(link_to(first))
}

// Spreads the bytes over the chain, with `per_sector` of them in each sector but the last.
fn write_chain(edit image: [u8], shape: Geometry, chain: [Address], bytes: [u8], per_sector: Size) {
  for position, address in chain {
    offset = offset_of(shape, address)
    put(edit image, offset, link_to(chain.get(position + 1)))
    put(edit image, offset + link_size, bytes[position * per_sector..].first_items(per_sector))
  }
}

fn link_to(next: Address?) -> [u8; link_size] {
  address = next else return [end_of_chain, end_of_chain]
  [u8(address.track), u8(address.sector)]
}

fn put(edit image: [u8], offset: Size, bytes: [u8]) {
  image[offset..offset + bytes.size].copy_from(bytes)
}
