// What the reader expects of an image, to prove that it finds what was written.
part of disk

spec fn leads_to(link: Link, next: Address?) -> Bool {
  if next is some(address) {
    link.track == address.track and link.sector == address.sector
  } else {
    link.track == 255 and link.sector == 255
  }
}

// Whether the link leads to a chain of `count` free sectors that has these bytes.
spec fn is_ahead(
  bytes: [u8],
  free: FreeMap,
  first: Link,
  count: Size,
  per_sector: Size,
  size: Size,
  written: Chain,
) -> Bool {
  written.addresses.size == count
    and written.bytes.size == size
    and leads_to(first, written.addresses.first())
    and image.stores(bytes, free.geometry, written.addresses, written.bytes, per_sector)
    and every position, address in written.addresses {
      free.is_free(address) and not written.addresses[..position].has(address)
    }
}

// Whether the sector at this position has just what the unfinished chain took from it. `link` is
// the last one that was read.
spec fn Chain.has_read(
  self,
  bytes: [u8],
  shape: Geometry,
  per_sector: Size,
  position: Int,
  link: Link,
) -> Bool {
  address = @addresses.get(position) else return false
  next: [u8] = if position + 1 < @addresses.size {
    image.link_bytes(@addresses.get(position + 1))
  } else {
    [link.track, link.sector]
  }

  start = position * per_sector
  0 <= start <= @bytes.size
    and image.is_padded(
      image.sector_of(bytes, shape, address),
      next + @bytes[start..min(start + per_sector, @bytes.size)],
    )
}

proof fn entry_is_at(files: [File], chains: [List<Address>], count: Int, index: Int) {
  require 0 <= index < count <= min(files.size, chains.size)
  claim image.entries_of(files, chains, count)[index * entry_size..(index + 1) * entry_size]
    == image.entry_bytes(files[index], chains[index].first())

  if index < count - 1 { entry_is_at(files, chains, count - 1, index) }
}

spec fn Label.is_of(self, disk: Disk) -> Bool {
  @setup == disk.given.setup
    and @directory_track == disk.layout.directory_track
    and @file_count == disk.given.files.size
}

spec fn Disk.chain(self, index: Int) -> Chain {
  Chain { addresses: @layout.chains.get(index) else [], bytes: @contents.get(index) else [] }
}

// Once the files before `index` have been read, the next entry leads to the next file's chain.
proof fn next_file_is_ahead(bytes: [u8], free: FreeMap, index: Int) {
  claim every written: Disk {
    if written.is_in(bytes)
        and 0 <= index < written.given.files.size
        and written.leaves(free, index) {
      written.has_next(bytes, free, index)
    }
  } by {
    entry_is_at(written.given.files, written.layout.chains, written.given.files.size, index)
    prove written.given.setup.sectors_for(written.given.files[index].size)
      <= written.given.setup.sectors_needed(written.given.files)
  }
}

// Whether the free sectors are those that the files before `index` leave.
spec fn Disk.leaves(self, free: FreeMap, index: Int) -> Bool {
  0 <= index <= @layout.chains.size
    and free.geometry == @given.setup.geometry
    and every address: Address {
      free.is_free(address)
        == is_unused(@given.setup, @layout.directory_track, @layout.chains[..index], address)
    }
}

spec fn Disk.has_next(self, bytes: [u8], free: FreeMap, index: Int) -> Bool {
  if not 0 <= index < min(@given.files.size, @layout.chains.size) { return false }
  (file, first) = (@given.files[index], @layout.chains[index].first())
  entries = image.entries_of(@given.files, @layout.chains, @given.files.size)
  count = @given.setup.sectors_for(file.size)
  file.size < 1 << 32
    and entries.slice(index * entry_size, (index + 1) * entry_size)
      == image.entry_bytes(file, first)
    and every link: Link {
      if leads_to(link, first) {
        is_ahead(bytes, free, link, count, @given.setup.payload_size(), file.size, @chain(index))
      }
    }
}
