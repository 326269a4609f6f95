// The moving parts of the simulated drive. It knows nothing of gaps or offsets: it steps one track
// at a time, and watches the sectors go by, as a real controller does. That's what makes it a check
// on the formula in timing.stet, so only its claims may use that formula.
import ./geometry { Address, Sector, Track, steps_between }
import ./timing { DelayTicks, Stop, Timing, max_hop_ticks, max_stops, route_limit }

// Runs the drive from `track` through the route, and returns the time on its clock.
pub fn run(timing: Timing, track: Track, route: [Stop]) -> Int {
  require every stop in route { stop.address.sector < timing.sectors }
  proved require route.size <= max_stops
  claim never panics
  claim terminates
  claim result == timing.predict(track, route)

  var drive = Drive.new(timing, track)
  for done, stop in route {
    invariant drive.track == timing.last_stop(track, route[..done]).address.track
    invariant drive.clock
      == timing.read_ticks(track, route[..done]) + timing.last_stop(track, route[..done]).delay

    spec last = timing.last_stop(track, route[..done])
    spec last_read = timing.read_ticks(track, route[..done])

    // The formula needs no clock, because each read leaves the disk at a known angle.
    prove is_end_of(timing, last_read, last.address.sector)
    proof route_limit(timing, track, route[..done], 0)
    proof hop_is_predicted(timing, last_read, last, stop.address)

    drive.read(stop.address)
    drive.wait(stop.delay)
  }

  drive.clock
}

// `clock` is the ticks since the drive was started.
type Drive { timing: Timing, track: Track, clock: Int }
  claim @clock >= 0

// Starts with the head on `track`, and sector 0 just arriving.
fn Drive.new(timing: Timing, track: Track) -> Drive { Drive { timing, track, clock: 0 } }

// Lets the disk spin while the computer is busy.
fn Drive.wait(edit self, delay: DelayTicks) { @clock += delay }

// Runs until the whole of the sector has passed under the head.
fn Drive.read(edit self, address: Address) {
  require address.sector < @timing.sectors
  proved require @clock <= 1 << 61
  claim never panics
  claim @track == address.track and @timing == old @timing
  claim @clock
    == @timing.sector_ticks + next_start(
      @timing,
      old @clock + steps_between(old @track, address.track) * @timing.step_ticks,
      address.sector,
    )

  @seek(address.track)
  @find(address.sector)
  @clock += @timing.sector_ticks
}

fn Drive.seek(edit self, track: Track) {
  proved require @clock <= 1 << 61
  claim never panics
  claim terminates
  claim @track == track and @timing == old @timing
  claim @clock == old @clock + steps_between(old @track, track) * @timing.step_ticks

  while @track != track {
    invariant @clock + steps_between(@track, track) * @timing.step_ticks
      == old @clock + steps_between(old @track, track) * @timing.step_ticks
    decreases steps_between(@track, track)

    @track += if @track < track { 1 } else { -1 }
    @clock += @timing.step_ticks
  }
}

// Waits for the start of a sector. One that's already partly past the head can't be read.
fn Drive.find(edit self, sector: Sector) {
  require sector < @timing.sectors
  proved require @clock <= 1 << 62
  claim never panics
  claim terminates
  claim @track == old @track and @timing == old @timing
  claim @clock == next_start(@timing, old @clock, sector)

  var passed = @clock.ceil_div(@timing.sector_ticks)
  spec goal = passed + (sector - passed % @timing.sectors).floor_mod(@timing.sectors)
  while passed % @timing.sectors != sector {
    invariant passed >= 0
    invariant passed + (sector - passed % @timing.sectors).floor_mod(@timing.sectors) == goal
    decreases goal - passed

    passed += 1
  }

  @clock = passed * @timing.sector_ticks
}

// The first time from `clock` on at which the sector begins.
spec fn next_start(timing: Timing, clock: Int, sector: Int) -> Int {
  passed = clock.ceil_div(timing.sector_ticks)
  (passed + (sector - passed % timing.sectors).floor_mod(timing.sectors)) * timing.sector_ticks
}

// Whether the sector ends at exactly this time.
spec fn is_end_of(timing: Timing, clock: Int, sector: Int) -> Bool {
  clock >= 0
    and clock % timing.sector_ticks == 0
    and clock / timing.sector_ticks % timing.sectors == (sector + 1) % timing.sectors
}

// If `last` ends at `clock`, the drive finishes reading `next` when the formula says that it will.
proof fn hop_is_predicted(timing: Timing, clock: Int, last: Stop, next: Address) {
  require is_end_of(timing, clock, last.address.sector), next.sector < timing.sectors

  spec ready =
    clock + last.delay + steps_between(last.address.track, next.track) * timing.step_ticks
  spec predicted = clock + timing.hop_ticks(last.delay, last.address, next)
  claim next_start(timing, ready, next.sector) + timing.sector_ticks == predicted
  claim is_end_of(timing, predicted, next.sector)

  spec passed = clock / timing.sector_ticks
  spec missed = timing.missed_sectors(last.delay, steps_between(last.address.track, next.track))
  prove ready.ceil_div(timing.sector_ticks) == passed + missed
  prove (passed + missed) % timing.sectors == timing.sector_after(last.address.sector, missed)
}
