// What the reader expects of an image, to prove that it finds what was written.
part of disk

spec fn leads_to(link: Link, next: Address?) -> Bool {
  if next is some(address) {
    link.track == address.track and link.sector == address.sector
  } else {
    link.track == 255 and link.sector == 255
  }
}

// Whether the link leads to a chain of `count` free sectors that has these bytes.
spec fn is_ahead(
  bytes: [u8],
  free: FreeMap,
  first: Link,
  count: Size,
  per_sector: Size,
  written: Chain,
) -> Bool {
  written.addresses.size == count
    and written.bytes.size <= count * per_sector
    and leads_to(first, written.addresses.first())
    and image.stores(bytes, free.geometry, written.addresses, written.bytes, per_sector)
    and every position, address in written.addresses {
      free.is_free(address) and not written.addresses[..position].has(address)
    }
}

proof fn entry_is_at(files: [File], chains: [List<Address>], count: Int, index: Int) {
  require 0 <= index < count <= min(files.size, chains.size)
  claim image.entries_of(files, chains, count)[index * entry_size..(index + 1) * entry_size]
    == image.entry_bytes(files[index], chains[index].first())

  if index < count - 1 { entry_is_at(files, chains, count - 1, index) }
}

spec fn Label.is_of(self, disk: Disk) -> Bool {
  @setup == disk.setup
    and @directory_track == disk.layout.directory_track
    and @file_count == disk.files.size
}

spec fn Disk.chain(self, index: Int) -> Chain {
  Chain { addresses: @layout.chains.get(index) else [], bytes: @contents.get(index) else [] }
}
