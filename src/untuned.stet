// The layout of a formatter that ignores timing, to show what the tuning saves.
import ./catalog { Machine, label_address }
import ./geometry { Address, Track }
import ./layout { Layout }

// Puts the files in consecutive sectors, from the track after the directory's to the last, and then
// on from track 0. The directory's own sectors are consecutive too.
pub fn lay_out(machine: Machine, directory_track: Track) -> Layout {
  require label_address.track < directory_track < machine.setup.geometry.tracks
  proved require machine.fits()
  claim never panics
  claim result.can_load(machine)

  Machine { setup, files } = machine
  shape = setup.geometry
  var order = List<Address>()
  for distance in 1..shape.tracks {
    invariant order.size
      == (distance - 1) * shape.sectors - Int(directory_track + distance > shape.tracks)
    invariant every address in order { shape.has(address) }

    track = (directory_track + distance) % shape.tracks
    spec before = order.size
    for sector in 0..shape.sectors {
      invariant order.size == before + sector - Int(track == 0 and sector > 0)

      address = Address { track, sector }
      if address != label_address { order.push(address) }
    }
  }

  var chains = List<List<Address>>(), used = 0
  for index, file in files {
    invariant chains.size == index and used == setup.sectors_needed(files[..index])

    count = setup.sectors_for(file.size)
    chains.push(order[used..used + count])
    used += count
  }

  directory = List.filled_by(setup.directory_sectors(files.size), sector => {
    Address { track: directory_track, sector }
  })

  Layout { directory_track, directory, chains }
}
