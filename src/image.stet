// Writes a disk image, which is every sector of track 0, then of track 1, and so on. Numbers are
// little-endian, and bytes that aren't used are zero.
//
// The label, in sector 0 of track 0:
//    0  8 bytes  "FLOPCRC1"
//    8  1        tracks
//    9  1        sectors on each track
//   10  2        bytes in each sector
//   12  2        revolutions per minute
//   14  4        microseconds to step one track
//   18  4        microseconds to search one sector of the directory
//   22  1        the directory's track. Its chain begins at sector 0
//   23  2        how many files there are
//   25  4        the CRC-32, as in zip, of the whole image with these four bytes taken as zero
//   29  2        the drift, in revolutions per minute
//   31  1        the slack, in percent
//
// The speed and all the times are stored as they were given, without the drift or the slack.
//
// An old image begins with "FLOPTUN1", and its label ends at byte 25, so it has no checksum and no
// tolerance. Those are still read, but not written.
//
// Any other sector that's in use begins with a link, which is the track and the sector of the next
// one in its chain, or 255 and 255 if it's the last. The rest is a file's bytes, or as many whole
// entries of the directory as fit.
//
// An entry:
//    0  20 bytes  the name, padded with zeros
//   20  4         the size in bytes
//   24  4         microseconds to process one sector
//   28  2         a link to the first sector. An empty file has none
part proofs/image

import crc
import ./catalog { File, Machine, Setup, entry_size, label_address, link_size, max_name_size }
import ./geometry { Address, Geometry }
import ./layout { Layout }
import ./tolerance { Tolerance, no_tolerance }

pub const signature = "FLOPCRC1"
pub const old_signature = "FLOPTUN1"
pub const signature_size = 8
const checksum_start = 25
const checksum_end = 29
pub const tolerance_start = 29
pub const end_of_chain: u8 = 255
pub const max_size = geometry.max_tracks * geometry.max_sectors * geometry.max_sector_size

pub fn has_signature(bytes: [u8]) -> Bool {
  bytes.starts_with(signature) or bytes.starts_with(old_signature)
}

pub fn size_of(shape: Geometry) -> Size { shape.tracks * shape.sectors * shape.sector_size }

pub fn offset_of(shape: Geometry, address: Address) -> Size {
  claim if shape.has(address) { result + shape.sector_size <= size_of(shape) }

  (address.track * shape.sectors + address.sector) * shape.sector_size
}

pub fn write(given: Machine, tolerance: Tolerance, contents: [List<u8>], plan: Layout) -> List<u8> {
  proved require plan.is_sound(given) and have_sizes(given.files, contents)
  claim never panics
  claim terminates
  claim holds(result, given, tolerance, contents, plan)
  claim result.starts_with(signature)

  Machine { setup, files } = given
  shape = setup.geometry
  var image = List.filled(size_of(shape), u8(0))
  put(
    edit image,
    shape,
    label_address,
    label(setup, tolerance, plan.directory_track, files.size),
    [],
  )

  var entries = List<u8>()
  for index, file in files {
    invariant image.size == size_of(shape) and entries == entries_of(files, plan.chains, index)
    invariant sector_of(image, shape, label_address).starts_with(signature)
    invariant has_label(
      sector_of(image, shape, label_address),
      setup,
      plan.directory_track,
      files.size,
    )
    invariant has_tolerance(sector_of(image, shape, label_address), tolerance)
    invariant every done in 0..index {
      stores(image, shape, plan.chains[done], contents[done], setup.payload_size())
    }

    add_entry(edit entries, file, plan.chains[index].first())
    write_chain(edit image, shape, plan.chains[index], contents[index], setup.payload_size())
  }

  write_chain(edit image, shape, plan.directory, entries, setup.entries_per_sector() * entry_size)
  put_checksum(edit image, shape)
  image
}

fn put_checksum(edit image: [u8], shape: Geometry) {
  proved require image.size == size_of(shape)
  claim never panics
  claim has_checksum(image) and image[..checksum_start] == (old image)[..checksum_start]
  claim image[checksum_end..] == (old image)[checksum_end..]
  claim every other: Address {
    other == label_address or sector_of(image, shape, other) == sector_of(old image, shape, other)
  }

  sum = checksum(image)
  image[checksum_start..checksum_end].copy_from(sum.le_bytes())
}

// An old image always passes, since it has no checksum.
pub fn passes_checksum(image: [u8]) -> Bool {
  proved require image.size >= checksum_end
  claim result == is_intact(image)

  image.starts_with(old_signature) or image.le32(checksum_start) == checksum(image)
}

fn checksum(image: [u8]) -> u32 {
  proved require image.size >= checksum_end
  claim result == checksum_of(image)

  (head, zeros, tail) = (image[..checksum_start], [u8(0); 4], image[checksum_end..])
  proof crc.crc32_of_concatenation(0, head, zeros)
  crc.crc32(crc.crc32(crc.crc32(0, head), zeros), tail)
}

// The checksum is left as zero.
fn label(
  setup: Setup,
  tolerance: Tolerance,
  directory_track: geometry.Track,
  file_count: Size,
) -> List<u8> {
  proved require file_count < 1 << 16
  claim never panics
  claim result.size == 32 and has_label(result, setup, directory_track, file_count)
  claim result.starts_with(signature) and has_tolerance(result, tolerance)

  var bytes = copy signature.bytes
  bytes.push(u8(setup.geometry.tracks))
  bytes.push(u8(setup.geometry.sectors))
  bytes.put_le16(u16(setup.geometry.sector_size))
  bytes.put_le16(u16(setup.rpm))
  bytes.put_le32(u32(setup.step))
  bytes.put_le32(u32(setup.directory_delay))
  bytes.push(u8(directory_track))
  bytes.put_le16(u16(file_count))
  bytes.put_le32(0)
  bytes.put_le16(u16(tolerance.drift))
  bytes.push(u8(tolerance.slack))
  bytes
}

fn add_entry(edit entries: List<u8>, file: File, first: Address?) {
  proved require file.size < 1 << 32 and entries.size < 1 << 32
  claim never panics
  claim entries == old entries + entry_bytes(file, first)

  entries.extend(file.name)
  entries.grow_by(max_name_size - file.name.size, 0)
  entries.put_le32(u32(file.size))
  entries.put_le32(u32(file.delay))
  entries.extend(link_to(first))
}

// Spreads the bytes over the chain, with `per_sector` of them in each sector but the last.
fn write_chain(edit image: [u8], shape: Geometry, chain: [Address], bytes: [u8], per_sector: Size) {
  proved require image.size == size_of(shape) and link_size + per_sector <= shape.sector_size
  proved require (chain.size - 1) * per_sector <= bytes.size
  proved require every position, address in chain {
    shape.has(address) and not chain[..position].has(address)
  }

  claim never panics
  claim stores(image, shape, chain, bytes, per_sector)
  claim every other: Address {
    chain.has(other) or sector_of(image, shape, other) == sector_of(old image, shape, other)
  }

  for position, address in chain {
    invariant every done in 0..position {
      has_piece(sector_of(image, shape, chain[done]), chain, done, bytes, per_sector)
    }

    piece = bytes[position * per_sector..].first_items(per_sector)
    put(edit image, shape, address, link_to(chain.get(position + 1)), piece)
  }
}

fn link_to(next: Address?) -> [u8; link_size] {
  claim result == link_bytes(next)

  address = next else return [end_of_chain, end_of_chain]
  [u8(address.track), u8(address.sector)]
}

// Writes a sector that has `head`, then `rest`, and then zeros.
fn put(edit image: [u8], shape: Geometry, address: Address, head: [u8], rest: [u8]) {
  proved require image.size == size_of(shape) and shape.has(address)
  proved require head.size + rest.size <= shape.sector_size
  claim never panics
  claim is_padded(sector_of(image, shape, address), head + rest)
  claim every other: Address {
    other == address or sector_of(image, shape, other) == sector_of(old image, shape, other)
  }

  offset = offset_of(shape, address)
  image[offset..offset + shape.sector_size].fill(0)
  image[offset..offset + head.size].copy_from(head)
  image[offset + head.size..offset + head.size + rest.size].copy_from(rest)
}

// The rest of this file is the format, as the writer's and the reader's claims describe it.

// Whether the image has the label, the directory and the files, in the layout's sectors.
pub spec fn holds(
  image: [u8],
  given: Machine,
  tolerance: Tolerance,
  contents: [List<u8>],
  plan: Layout,
) -> Bool {
  Machine { setup, files } = given
  shape = setup.geometry
  entries = entries_of(files, plan.chains, files.size)
  image.size == size_of(shape)
    and is_intact(image)
    and have_sizes(files, contents)
    and plan.chains.size == files.size
    and has_label(sector_of(image, shape, label_address), setup, plan.directory_track, files.size)
    and has_tolerance(image, tolerance)
    and stores(image, shape, plan.directory, entries, setup.entries_per_sector() * entry_size)
    and every index in 0..files.size {
      stores(image, shape, plan.chains[index], contents[index], setup.payload_size())
    }
}

pub spec fn have_sizes(files: [File], contents: [List<u8>]) -> Bool {
  contents.size == files.size and every index, file in files { contents[index].size == file.size }
}

// A sector that isn't on the disk has no bytes.
pub spec fn sector_of(image: [u8], shape: Geometry, address: Address) -> [u8] {
  if not shape.has(address) or image.size != size_of(shape) { return [] }
  image[offset_of(shape, address)..offset_of(shape, address) + shape.sector_size]
}

pub spec fn has_label(sector: [u8], setup: Setup, directory_track: Int, file_count: Int) -> Bool {
  sector.size >= 25
    and (sector[..8] == signature.bytes or sector[..8] == old_signature.bytes)
    and sector[8] == setup.geometry.tracks
    and sector[9] == setup.geometry.sectors
    and sector[10..12] == bytes_of_16(setup.geometry.sector_size)
    and sector[12..14] == bytes_of_16(setup.rpm)
    and sector[14..18] == bytes_of_32(setup.step)
    and sector[18..22] == bytes_of_32(setup.directory_delay)
    and sector[22] == directory_track
    and sector[23..25] == bytes_of_16(file_count)
}

pub spec fn has_tolerance(image: [u8], tolerance: Tolerance) -> Bool {
  if image.starts_with(old_signature) { return tolerance == no_tolerance }
  image.size >= 32
    and image[29..31] == bytes_of_16(tolerance.drift)
    and image[31] == tolerance.slack
}

pub spec fn is_intact(image: [u8]) -> Bool {
  image.starts_with(old_signature) or has_checksum(image)
}

pub spec fn has_checksum(image: [u8]) -> Bool {
  image.size >= 29 and image[25..29] == bytes_of_32(checksum_of(image))
}

spec fn checksum_of(image: [u8]) -> u32 {
  require image.size >= 29

  crc.crc32_of(0, image[..25] + [0, 0, 0, 0] + image[29..])
}

// Whether the chain's sectors are linked in order, and have the bytes.
pub spec fn stores(
  image: [u8],
  shape: Geometry,
  chain: [Address],
  bytes: [u8],
  per_sector: Size,
) -> Bool {
  every position, address in chain {
    has_piece(sector_of(image, shape, address), chain, position, bytes, per_sector)
  }
}

// Whether the sector has what belongs at this position of the chain.
pub spec fn has_piece(
  sector: [u8],
  chain: [Address],
  position: Int,
  bytes: [u8],
  per_sector: Size,
) -> Bool {
  start = position * per_sector
  0 <= start <= bytes.size
    and is_padded(
      sector,
      link_bytes(chain.get(position + 1)) + bytes[start..min(start + per_sector, bytes.size)],
    )
}

// Whether the space has these bytes, and nothing but zeros after them.
pub spec fn is_padded(space: [u8], bytes: [u8]) -> Bool {
  space.starts_with(bytes) and every offset in bytes.size..space.size { space[offset] == 0 }
}

// The entries of the first `count` files.
pub spec fn entries_of(files: [File], chains: [List<Address>], count: Int) -> [u8] {
  claim if 0 <= count <= min(files.size, chains.size) { result.size == count * entry_size }

  if not 0 < count <= min(files.size, chains.size) { return [] }
  entries_of(files, chains, count - 1) + entry_bytes(files[count - 1], chains[count - 1].first())
}

pub spec fn entry_bytes(file: File, first: Address?) -> [u8] {
  claim result.size == entry_size

  file.name.bytes
    + repeated_byte(0, max_name_size - file.name.size)
    + bytes_of_32(file.size)
    + bytes_of_32(file.delay)
    + link_bytes(first)
}

pub spec fn link_bytes(next: Address?) -> [u8] {
  if next is some(address) { [u8(address.track), u8(address.sector)] } else { [255, 255] }
}

pub spec fn bytes_of_16(number: Int) -> [u8] { [u8.wrap(number), u8.wrap(number >> 8)] }

pub spec fn bytes_of_32(number: Int) -> [u8] {
  [u8.wrap(number), u8.wrap(number >> 8), u8.wrap(number >> 16), u8.wrap(number >> 24)]
}
