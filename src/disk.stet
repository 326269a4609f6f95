// Reads a disk image by following its links, as the hobby computer would. The format is described
// in image.stet.
part proofs/disk

import cursor { Cursor }
import ./catalog { File, Machine, Name, Setup, entry_size, label_address, link_size, max_name_size }
import ./free_map { FreeMap }
import ./geometry { Address, Geometry, SectorCount, SectorSize, Track, TrackCount }
import ./image { end_of_chain }
import ./layout { Layout, is_directory, is_unused, share_nothing }
import ./timing { DelayMicros, Rpm, StepMicros }
import ./tolerance { Drift, Slack, Tolerance, no_tolerance }

// All that's on a disk. `given` is the machine that `format` was given, and `contents` has the
// bytes of each of its files.
pub data Disk { given: Machine, tolerance: Tolerance, contents: List<List<u8>>, layout: Layout }

// Returns the machine that the disk is laid out for.
pub fn Disk.hardest(self) -> Machine {
  proved require @tolerance.suits(@given)
  claim result == @tolerance.hardest(@given)

  @tolerance.hardest(@given)
}

// Whether no sector has two uses, and `format` would accept the tolerance.
pub spec fn Disk.is_sound(self) -> Bool { @layout.is_sound(@given) and @tolerance.suits(@given) }

// Whether the image is this disk, in the format of image.stet.
pub spec fn Disk.is_in(self, bytes: [u8]) -> Bool {
  @is_sound() and image.holds(bytes, @given, @tolerance, @contents, @layout)
}

pub table Damage | message: Str {
  too_large      | "it's larger than any disk"
  no_label       | "it doesn't begin with this program's label"
  bad_label      | "its label has a number that's out of range"
  wrong_size     | "it isn't the size that its label says"
  bad_entry      | "an entry in its directory has an impossible name or delay"
  repeated_name  | "two of its files have the same name"
  stray_link     | "a link leads off the disk, or to a sector that's reserved or already in a chain"
  short_chain    | "a chain ends too early"
  long_chain     | "a chain goes on past its last sector"
  extra_bytes    | "a file or the directory has bytes after its end"
  bad_checksum   | "its checksum is wrong"
}

data Label { setup: Setup, directory_track: Track, file_count: u16 }
data Link { track: u8, sector: u8 }
data Chain { addresses: List<Address>, bytes: List<u8> }

// Fails unless every chain is whole, so one damaged file makes the disk unreadable.
pub fn read(bytes: [u8]) -> Disk fails Damage {
  claim never panics
  claim terminates

  // Whatever disk was written is the one that's found.
  claim every written: Disk {
    if written.is_in(bytes) { succeeds and result == written }
  }

  // Whatever the image holds, no disk is accepted that gives a sector two uses, or that leaves out
  // or makes up any of what's in its chains.
  claim if succeeds { result.is_in(bytes) }

  label = read_label(bytes) catch cursor.Error(_) { fail Damage.no_label }
  setup = label.setup
  if bytes.size != image.size_of(setup.geometry) { fail Damage.wrong_size }

  directory = read_directory(bytes, label)
  var free = FreeMap.for_files(setup.geometry, label.directory_track), names = Set<Text>()
  var files = List<File>(), contents = List<List<u8>>(), chains = List<List<Address>>()
  for index in 0..Int(label.file_count) {
    invariant free.geometry == setup.geometry and files.size == index and chains.size == index
    invariant free.room() == setup.file_sectors() - setup.sectors_needed(files)
    invariant every address: Address {
      free.is_free(address) == is_unused(setup, label.directory_track, chains, address)
    }

    invariant share_nothing(setup, label.directory_track, chains)
    invariant every done, chain in chains { chain.size == setup.sectors_for(files[done].size) }
    invariant files.all_distinct(file => file.name)
    invariant every name: Text {
      names.has(name) == any file in files { file.name == name }
    }

    invariant image.have_sizes(files, contents)
    invariant directory.bytes[..index * entry_size] == image.entries_of(files, chains, index)
    invariant every done in 0..index {
      image.stores(bytes, setup.geometry, chains[done], contents[done], setup.payload_size())
    }

    invariant every written: Disk {
      if written.is_in(bytes) {
        files == written.given.files[..index]
          and contents == written.contents[..index]
          and chains == written.layout.chains[..index]
      }
    }

    entry = directory.bytes[index * entry_size..(index + 1) * entry_size]
    proof next_file_is_ahead(bytes, free, index)
    (file, first) = read_entry(entry) else fail Damage.bad_entry
    if names.has(file.name) { fail Damage.repeated_name }
    names.add(file.name)

    count = setup.sectors_for(file.size)
    chain = follow(bytes, edit free, first, count, setup.payload_size(), file.size)
    files.push(file)
    contents.push(take chain.bytes)
    chains.push(take chain.addresses)
  }

  given = Machine { setup, files }
  tolerance = read_tolerance(bytes) else fail Damage.bad_label
  if not tolerance.suits(given) { fail Damage.bad_label }

  // This comes last, since any other damage has a message that says more.
  if not image.passes_checksum(bytes) { fail Damage.bad_checksum }

  plan = Layout { directory_track: label.directory_track, directory: directory.addresses, chains }
  Disk { given, tolerance, contents, layout: plan }
}

fn read_label(bytes: [u8]) -> Label {
  claim every written: Disk {
    if written.is_in(bytes) { succeeds and result.is_of(written) }
  }

  claim if succeeds {
    image.has_label(bytes, result.setup, result.directory_track, result.file_count)
  }

  if not image.has_signature(bytes) { fail Damage.no_label }
  var fields = cursor.new(bytes[image.signature_size..])
  tracks = TrackCount.of(fields.u8()) else fail Damage.bad_label
  sectors = SectorCount.of(fields.u8()) else fail Damage.bad_label
  sector_size = SectorSize.of(fields.le16()) else fail Damage.bad_label
  rpm = Rpm.of(fields.le16()) else fail Damage.bad_label
  step = StepMicros.of(fields.le32()) else fail Damage.bad_label
  directory_delay = DelayMicros.of(fields.le32()) else fail Damage.bad_label
  directory_track = Int(fields.u8())
  if not label_address.track < directory_track < tracks { fail Damage.bad_label }

  shape = Geometry { tracks, sectors, sector_size }
  setup = Setup { geometry: shape, rpm, step, directory_delay }
  Label { setup, directory_track, file_count: fields.le16() }
}

fn read_tolerance(bytes: [u8]) -> Tolerance? {
  claim every stored: Tolerance { image.has_tolerance(bytes, stored) == (result == stored) }

  if bytes.starts_with(image.old_signature) { return no_tolerance }
  drift = try Drift.of(try bytes.le16(image.tolerance_start))
  slack = try Slack.of(try bytes.get(image.tolerance_start + 2))
  Tolerance { drift, slack }
}

// Returns the directory's sectors, and its entries with nothing between them.
fn read_directory(bytes: [u8], label: Label) -> Chain {
  require bytes.size == image.size_of(label.setup.geometry)
  require label.directory_track < label.setup.geometry.tracks
  claim if succeeds {
    is_directory(label.setup, label.file_count, label.directory_track, result.addresses)
      and result.addresses.size <= label.setup.geometry.sectors
      and result.bytes.size == label.file_count * entry_size
      and image.stores(
        bytes,
        label.setup.geometry,
        result.addresses,
        result.bytes,
        label.setup.entries_per_sector() * entry_size,
      )
  }

  claim every written: Disk {
    if written.is_in(bytes) and label.is_of(written) {
      succeeds
        and result.addresses == written.layout.directory
        and result.bytes
          == image.entries_of(written.given.files, written.layout.chains, label.file_count)
    }
  }

  setup = label.setup
  var free = FreeMap.for_directory(setup.geometry, label.directory_track)
  first = Link { track: u8(label.directory_track), sector: 0 }
  count = setup.directory_sectors(label.file_count)
  size = Int(label.file_count) * entry_size
  follow(bytes, edit free, first, count, setup.entries_per_sector() * entry_size, size)
}

fn read_entry(entry: [u8]) -> (File, Link)? {
  claim every file: File {
    every first: Address? {
      if file.size < 1 << 32 and entry == image.entry_bytes(file, first) {
        result is some((found, link)) and found == file and leads_to(link, first)
      }
    }
  }

  claim if entry.size == entry_size and result is some((file, link)) {
    every first: Address? {
      if leads_to(link, first) { entry == image.entry_bytes(file, first) }
    }
  }

  padded_name = try entry.slice(0, max_name_size)
  name = try Name.of(try padded_name[..padded_name.find_or_end(0)].utf8())
  if not is_padding(padded_name[name.size..]) { return none }
  size = try entry.le32(max_name_size)
  delay = try DelayMicros.of(try entry.le32(max_name_size + 4))
  [track, sector] = entry.last_items(link_size) else return none
  (File { name, size, delay }, Link { track, sector })
}

// Reads `size` bytes from a chain of exactly `count` sectors, with `per_sector` of them in each but
// the last. Every sector has to be free, and is then occupied, which is what catches a loop or two
// chains that cross.
fn follow(
  bytes: [u8],
  edit free: FreeMap,
  first: Link,
  count: Size,
  per_sector: Size,
  size: Size,
) -> Chain {
  proved require (count - 1) * per_sector <= size <= count * per_sector
  require bytes.size == image.size_of(free.geometry)
  require link_size + per_sector <= free.geometry.sector_size
  claim free.geometry == old free.geometry
  claim if succeeds {
    result.addresses.size == count
      and result.bytes.size == size
      and free.has_given(old free, result.addresses)
      and leads_to(first, result.addresses.first())
      and image.stores(bytes, free.geometry, result.addresses, result.bytes, per_sector)
  }

  claim every written: Chain {
    if is_ahead(bytes, old free, first, count, per_sector, size, written) {
      succeeds and result == written
    }
  }

  end = Link { track: end_of_chain, sector: end_of_chain }
  var chain = Chain { addresses: [], bytes: [] }, link = first
  for done in 0..count {
    invariant chain.addresses.size == done and chain.bytes.size == min(done * per_sector, size)
    invariant free.has_given(old free, chain.addresses)
    invariant if chain.addresses.first() is some(address) {
      address.track == first.track and address.sector == first.sector
    } else {
      link == first
    }

    invariant every position in 0..done {
      chain.has_read(bytes, free.geometry, per_sector, position, link)
    }

    invariant every written: Chain {
      if is_ahead(bytes, old free, first, count, per_sector, size, written) {
        chain.addresses == written.addresses[..done]
          and leads_to(link, written.addresses.get(done))
          and chain.bytes == written.bytes[..min(done * per_sector, size)]
      }
    }

    if link == end { fail Damage.short_chain }
    if link.track >= free.geometry.tracks or link.sector >= free.geometry.sectors {
      fail Damage.stray_link
    }

    address = Address { track: link.track, sector: link.sector }
    if not free.is_free(address) { fail Damage.stray_link }
    free.occupy(address)

    offset = image.offset_of(free.geometry, address)
    sector = bytes[offset..offset + free.geometry.sector_size]
    used = link_size + min(per_sector, size - chain.bytes.size)
    if not is_padding(sector[used..]) { fail Damage.extra_bytes }

    chain.addresses.push(address)
    chain.bytes.extend(sector[link_size..used])
    link = Link { track: sector[0], sector: sector[1] }
  }

  if link != end { fail Damage.long_chain }
  chain
}

fn is_padding(bytes: [u8]) -> Bool { bytes.all(byte => byte == 0) }
