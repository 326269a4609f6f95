// A slow formatter that's written from the spec's words, and calls none of the program's code. It
// keeps one clock for each load, in units of which a sector takes 60,000,000, and tries every free
// sector of the disk at each step.
import ./catalog { File, Machine, Setup }
import ./geometry { Address }
import ./tolerance { Tolerance }

pub data Outcome { directory: List<Address>, chains: List<List<Address>>, units: List<Int> }

const sector_units = 60_000_000

pub fn units_per_micro(setup: Setup) -> Int { setup.rpm * setup.geometry.sectors }

data Head { track: Int, clock: Int }

fn arrival(setup: Setup, head: Head, address: Address) -> Int {
  ready = head.clock + (address.track - head.track).abs() * setup.step * units_per_micro(setup)
  revolution = sector_units * setup.geometry.sectors
  start = ready / revolution * revolution + address.sector * sector_units
  if start >= ready { start } else { start + revolution }
}

fn after_processing(setup: Setup, head: Head, address: Address, micros: Int) -> Head {
  clock = arrival(setup, head, address) + sector_units + micros * units_per_micro(setup)
  Head { track: address.track, clock }
}

// Takes the free sector that arrives first, and then reads and processes it.
fn take_next(setup: Setup, edit free: List<Address>, edit head: Head, micros: Int) -> Address {
  best = free.find_min_by(address => {
    (arrival(setup, head, address), (address.track - head.track).abs(), address.track)
  }) else panic("the model's disk is full")

  address = free.remove(best)
  head = after_processing(setup, head, address, micros)
  address
}

pub fn lay_out(machine: Machine, directory_track: Int) -> Outcome {
  Machine { setup, files } = machine
  var for_directory = List<Address>(), for_files = List<Address>()
  for track in 0..setup.geometry.tracks {
    for sector in 0..setup.geometry.sectors {
      if track == directory_track {
        for_directory.push(Address { track, sector })
      } else if track != 0 or sector != 0 {
        for_files.push(Address { track, sector })
      }
    }
  }

  payload = setup.geometry.sector_size - 2
  var outcome = Outcome { directory: [], chains: [], units: [] }
  var searching = Head { track: directory_track, clock: 0 }
  outcome.directory.push(
    take_next(setup, edit for_directory, edit searching, setup.directory_delay)
  )
  for index, file in files {
    if index == outcome.directory.size * (payload / 30) {
      outcome.directory.push(
        take_next(setup, edit for_directory, edit searching, setup.directory_delay)
      )
    }

    var head = Head { track: searching.track, clock: searching.clock }, chain = List<Address>()
    while chain.size * payload < file.size {
      chain.push(take_next(setup, edit for_files, edit head, file.delay))
    }

    outcome.chains.push(chain)
    outcome.units.push(head.clock)
  }

  outcome
}

// Returns each file's load time if all the sectors are consecutive, from the directory's track on.
pub fn untuned_units(machine: Machine, directory_track: Int) -> List<Int> {
  Machine { setup, files } = machine
  (tracks, sectors) = (setup.geometry.tracks, setup.geometry.sectors)
  payload = setup.geometry.sector_size - 2
  var units = List<Int>(), next = (directory_track + 1) * sectors
  for index, file in files {
    var head = Head { track: directory_track, clock: 0 }
    for sector in 0..=index / (payload / 30) {
      address = Address { track: directory_track, sector }
      head = after_processing(setup, head, address, setup.directory_delay)
    }

    for _ in 0..file.size.ceil_div(payload) {
      if next == tracks * sectors { next = 1 }  // It goes around to track 0, past the label.
      address = Address { track: next / sectors, sector: next % sectors }
      head = after_processing(setup, head, address, file.delay)
      next += 1
    }

    units.push(head.clock)
  }

  units
}

// `passed` has how many sectors have passed the head as the load begins, and as each read ends.
pub data Load { passed: List<Int>, last_delay: Int, units: Int }

// Loads each file of a disk that's already laid out, on any machine.
pub fn load_each(laid_out: Outcome, machine: Machine) -> List<Load> {
  Machine { setup, files } = machine
  entries_per_sector = (setup.geometry.sector_size - 2) / 30
  List.filled_by(files.size, index => {
    searched = laid_out.directory[..index / entries_per_sector + 1]
    reads = searched.map(address => (address, setup.directory_delay))
      + laid_out.chains[index].map(address => (address, files[index].delay))

    var head = Head { track: searched[0].track, clock: 0 }, passed: List<Int> = [0]
    for (address, delay) in reads {
      passed.push(arrival(setup, head, address) / sector_units + 1)
      head = after_processing(setup, head, address, delay)
    }

    Load { passed, last_delay: reads[reads.size - 1].1, units: head.clock }
  })
}

fn Load.revolutions_before(self, position: Int, setup: Setup) -> Int {
  (@passed[position + 1] - 1 - @passed[position]) / setup.geometry.sectors
}

pub fn lost(load: Load, on_hardest: Load, setup: Setup) -> Int {
  List
    .filled_by(load.passed.size - 1, position => {
      max(
        load.revolutions_before(position, setup) - on_hardest.revolutions_before(position, setup),
        0,
      )
    })
    .sum()
}

pub fn longest(micros: Int, slack: Int) -> Int { micros + (micros * slack + 99) / 100 }

pub fn hardest(given: Machine, tolerance: Tolerance) -> Machine {
  var machine = given
  machine.setup.rpm += tolerance.drift
  machine.setup.step = longest(given.setup.step, tolerance.slack)
  machine.setup.directory_delay = longest(given.setup.directory_delay, tolerance.slack)
  for edit file in machine.files { file.delay = longest(file.delay, tolerance.slack) }
  machine
}

// Returns the milliseconds that are promised for these loads of the hardest machine, together.
pub fn promised_ms(loads: [Load], setup: Setup, tolerance: Tolerance) -> Int {
  slowest_units = (setup.rpm - tolerance.drift) * setup.geometry.sectors
  passed = loads.sum(load => load.passed[load.passed.size - 1])
  micros = (passed * sector_units).ceil_div(slowest_units) + loads.sum(load => load.last_delay)
  micros.ceil_div(1000)
}

pub fn map(files: [File], laid_out: Outcome) -> Text {
  var text = "file,number,track,sector\n"
  for index, file in files {
    var name: Text = file.name, number = 0
    if name.contains(",") or name.contains(`"`) { name = `"` + name.replace(`"`, `""`) + `"` }
    for address in laid_out.chains[index] {
      number += 1
      text.add("{name},{number},{address.track},{address.sector}\n")
    }
  }

  text
}
