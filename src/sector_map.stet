// Lists the sectors of each file as CSV, for a build script to read.
import csv
import ./disk { Disk }

pub fn write(disk: Disk) -> Text {
  var writer = csv.Writer.for_programs(',', line_ending: :lf)
  for row in rows(disk) { writer.write_row(row) }
  writer.take_text()
}

fn rows(disk: Disk) -> List<List<Text>> {
  var listed: List<List<Text>> = [["file", "number", "track", "sector"]]
  for index, file in disk.files {
    for position, address in disk.layout.chains[index] {
      listed.push([file.name, "{position + 1}", "{address.track}", "{address.sector}"])
    }
  }

  listed
}
