// A drive's speeds in exact ticks, and the formula that predicts how long it takes to get from one
// sector to another.
part proofs/timing

import ./geometry {
  Address, Sector, SectorCount, Steps, Track, max_sectors, max_tracks, steps_between,
}

const micros_per_minute = 60_000_000

// These limits are far beyond any floppy drive, and keep the ticks of a whole disk within an Int.
pub const max_rpm = 3600
pub const max_step_micros = 1_000_000
pub const max_delay_micros = 60_000_000

pub type Rpm = Int where 1 <= it <= max_rpm, "has to be from 1 to 3600"
pub type StepMicros = Int where 0 <= it <= max_step_micros
pub type DelayMicros = Int where 0 <= it <= max_delay_micros

const max_ticks_per_micro = max_rpm * max_sectors

// The most ticks that a sector takes on any drive. Timing.new divides this by a whole number.
pub const max_sector_ticks = micros_per_minute

// From the end of one sector to the end of the next is at most the longest delay, a revolution of a
// minute, the sector itself, and the steps between their tracks.
pub const max_track_hop_ticks =
  max_delay_micros * max_ticks_per_micro + (max_sectors + 1) * micros_per_minute

pub const max_hop_ticks = max_track_hop_ticks + max_tracks * max_step_micros * max_ticks_per_micro

// A load reads no sector twice.
pub const max_stops = max_tracks * max_sectors

type TicksPerMicro = Int where 1 <= it <= max_ticks_per_micro
type SectorTicks = Int where 1 <= it <= max_sector_ticks
type StepTicks = Int where 0 <= it <= max_step_micros * max_ticks_per_micro
pub type DelayTicks = Int where 0 <= it <= max_delay_micros * max_ticks_per_micro

pub data Timing {
  sectors: SectorCount,
  ticks_per_micro: TicksPerMicro,
  sector_ticks: SectorTicks,
  step_ticks: StepTicks,
}

// Picks the longest tick that divides both a microsecond and the passing of one sector.
pub fn Timing.new(rpm: Rpm, sectors: SectorCount, step: StepMicros) -> Timing {
  // Nothing is rounded: `rpm` revolutions take exactly a minute.
  claim result.sector_ticks * sectors * rpm == 60_000_000 * result.ticks_per_micro
  claim result.step_ticks == step * result.ticks_per_micro and result.sectors == sectors

  sectors_per_minute = rpm * sectors
  common = sectors_per_minute.gcd(micros_per_minute)
  ticks_per_micro = sectors_per_minute / common
  Timing {
    sectors,
    ticks_per_micro,
    sector_ticks: micros_per_minute / common,
    step_ticks: step * ticks_per_micro,
  }
}

pub fn Timing.revolution_ticks(self) -> Int { @sector_ticks * @sectors }

pub fn Timing.ticks(self, delay: DelayMicros) -> DelayTicks { delay * @ticks_per_micro }

// Returns how many sectors go by, in whole or in part, while the computer processes a sector and
// then steps the head.
pub fn Timing.missed_sectors(self, delay: DelayTicks, steps: Steps) -> Size {
  (delay + steps * @step_ticks).ceil_div(@sector_ticks)
}

// Returns the sector that's about to arrive once `missed` others have followed `last`.
pub fn Timing.sector_after(self, last: Sector, missed: Size) -> Sector {
  (last + 1 + missed) % @sectors
}

// Returns how many sectors go by between the end of `last` and the start of `next`.
pub fn Timing.gap(self, delay: DelayTicks, last: Address, next: Address) -> Int {
  // The head is ready in time, it wouldn't have been a revolution earlier, and it meets `next`.
  spec ready = delay + (last.track - next.track).abs() * @step_ticks
  claim (result - @sectors) * @sector_ticks < ready <= result * @sector_ticks
  claim if next.sector < @sectors { (last.sector + 1 + result) % @sectors == next.sector }

  missed = @missed_sectors(delay, steps_between(last.track, next.track))
  missed + (next.sector - @sector_after(last.sector, missed)).floor_mod(@sectors)
}

// Returns the time from the end of `last` to the end of `next`.
pub fn Timing.hop_ticks(self, delay: DelayTicks, last: Address, next: Address) -> Int {
  claim 0 < result <= if last.track == next.track { max_track_hop_ticks } else { max_hop_ticks }

  (@gap(delay, last, next) + 1) * @sector_ticks
}

// A sector to read, and how long the computer then takes to process it.
pub data Stop { address: Address, delay: DelayTicks }

// A load begins with sector 0 arriving, as if the sector before it had just been read.
pub fn Timing.start(self, track: Track) -> Stop {
  Stop { address: Address { track, sector: @sectors - 1 }, delay: 0 }
}

// Predicts the time to read and process each of the sectors in turn, starting on `track`.
pub fn Timing.predict(self, track: Track, route: [Stop]) -> Int {
  proved require route.size <= max_stops
  claim never panics
  claim result == @read_ticks(track, route) + @last_stop(track, route).delay

  var ticks = 0, last = @start(track)
  for done, stop in route {
    invariant ticks == @read_ticks(track, route[..done])
      and last == @last_stop(track, route[..done])

    ticks += @hop_ticks(last.delay, last.address, stop.address)
    last = stop
  }

  ticks + last.delay
}

// Returns how many sectors pass the head on the way to each stop, counting the stop's own.
pub fn Timing.hops(self, track: Track, route: [Stop]) -> List<Int> {
  claim never panics
  claim @are_hops(track, route, result)
  claim result.sum() * @sector_ticks == @read_ticks(track, route) by {
    hops_add_up(self, track, route, result)
  }

  List.filled_by(route.size, position => {
    last = if position == 0 { @start(track) } else { route[position - 1] }
    @gap(last.delay, last.address, route[position].address) + 1
  })
}

pub spec fn Timing.are_hops(self, track: Track, route: [Stop], hops: [Int]) -> Bool {
  hops.size == route.size and every position, hop in hops {
    last = @last_stop(track, route[..position])
    hop == @gap(last.delay, last.address, route[position].address) + 1
  }
}

pub spec fn Timing.last_stop(self, track: Track, route: [Stop]) -> Stop {
  route.last() else @start(track)
}

// The predicted time at which the route's last sector has been read, but not yet processed.
pub spec fn Timing.read_ticks(self, track: Track, route: [Stop]) -> Int {
  stop = route.last() else return 0
  before = route[..route.size - 1]
  last = @last_stop(track, before)
  @read_ticks(track, before) + @hop_ticks(last.delay, last.address, stop.address)
}
