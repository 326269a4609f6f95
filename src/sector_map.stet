// Lists the sectors of each file as CSV, for a build script to read.
import csv
import ./catalog { File, Name }
import ./disk { Disk }
import ./geometry { Address }

pub const heading = "file,number,track,sector\n"

pub fn write(disk: Disk) -> Text {
  proved require disk.is_sound()
  claim never panics
  claim terminates
  claim result.bytes == text_of(disk)
  claim result.bytes.starts_with(heading)

  var text: Text = heading
  for index, file in disk.given.files {
    spec start = text
    chain = disk.layout.chains[index]
    for position, address in chain {
      invariant text.bytes == start.bytes + lines_of_chain(file.name, chain, position)

      add_line(edit text, file.name, position + 1, address)
    }
  }

  text
}

fn add_line(edit text: Text, name: Name, number: Size, address: Address) {
  claim text.bytes == (old text).bytes + line_of(name, number, address)

  row: List<Text> = [name, "{number}", "{address.track}", "{address.sector}"]

  // A name has no line break or byte-order mark, which the library would also quote.
  prove csv.needs_quotes(name, false, ',') == (name.has(',') or name.has('"'))
  csv.add_exact_row(edit text, row, ',', line_ending: :lf)
}

// The rest of this file is the map's format, as the claims describe it.

pub spec fn text_of(disk: Disk) -> [u8] {
  lines_of_files(disk.given.files, disk.layout.chains, disk.given.files.size)
}

// The heading, and the lines of the first `count` files.
spec fn lines_of_files(files: [File], chains: [List<Address>], count: Int) -> [u8] {
  if not 0 < count <= min(files.size, chains.size) { return "file,number,track,sector\n".bytes }
  chain = chains[count - 1]
  lines_of_files(files, chains, count - 1)
    + lines_of_chain(files[count - 1].name, chain, chain.size)
}

// A line for each of a file's first `count` sectors.
spec fn lines_of_chain(name: [u8], chain: [Address], count: Int) -> [u8] {
  if not 0 < count <= chain.size { return [] }
  lines_of_chain(name, chain, count - 1) + line_of(name, count, chain[count - 1])
}

spec fn line_of(name: [u8], number: Int, address: Address) -> [u8] {
  cell_of(name)
    + ","
    + signed_decimal(number)
    + ","
    + signed_decimal(address.track)
    + ","
    + signed_decimal(address.sector)
    + "\n"
}

// The library's own definition says how a cell is put in quotes, with each of its own doubled.
spec fn cell_of(name: [u8]) -> [u8] {
  if name.has(',') or name.has('"') { csv.format_cell(name, false, ',') } else { name }
}
