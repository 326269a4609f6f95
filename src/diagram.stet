// Draws each track as a row, with its sectors in the order that they pass the head.
import ./catalog { label_address }
import ./geometry { Geometry }
import ./layout { Layout }

// Returns the letters that stand for a file: A to Z, and then AA, AB and so on.
pub fn key_of(index: Size) -> Text {
  var key = "", rest = index
  loop {
    key = "{Char(u8('A' + rest % 26))}{key}"
    if rest < 26 { return key }
    rest = rest / 26 - 1
  }
}

pub fn draw(shape: Geometry, plan: Layout) -> Text {
  proved require plan.directory_track < shape.tracks
  proved require every address in plan.directory { shape.has(address) }
  proved require every chain in plan.chains {
    every address in chain { shape.has(address) }
  }

  claim never panics

  var cells = List.filled(shape.tracks, List<Text>.filled(shape.sectors, "."))
  cells[label_address.track][label_address.sector] = "*"
  cells[plan.directory_track] = List.filled(shape.sectors, "-")
  for position, address in plan.directory {
    cells[address.track][address.sector] = "#{position + 1}"
  }

  for index, chain in plan.chains {
    key = key_of(index)
    for position, address in chain { cells[address.track][address.sector] = "{key}{position + 1}" }
  }

  // Every column is as wide as the widest, so that equal gaps look equal.
  var width = 2
  for row in cells {
    for cell in row { width = max(width, cell.size) }
  }

  var text =
    "A2 is file A's second sector, # the directory, - kept for it, * the label and . free\n"
  add_row(edit text, "Track", List.filled_by(shape.sectors, sector => "{sector}"), width)
  for track, row in cells { add_row(edit text, "{track}", row, width) }
  text
}

fn add_row(edit text: Text, heading: Str, cells: [Text], width: Size) {
  text.add("{heading.pad_start(5)} |")
  for cell in cells { text.add(" {cell.pad_start(width)}") }
  text.add("\n")
}
