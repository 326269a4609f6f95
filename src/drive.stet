// The moving parts of the simulated drive. It knows nothing of gaps or offsets: it steps one track
// at a time, and watches the sectors go by, as a real controller does. That's what makes it a check
// on the formula in timing.stet, so it mustn't call that formula.
import ./geometry { Address, Track, steps_between }
import ./timing { DelayTicks, Timing }

// `clock` is the ticks since the drive was started.
pub type Drive { pub readonly timing: Timing, pub readonly track: Track, pub readonly clock: Int }
  claim @clock >= 0

// Starts with the head on `track`, and sector 0 just arriving.
pub fn Drive.new(timing: Timing, track: Track) -> Drive { Drive { timing, track, clock: 0 } }

// Lets the disk spin while the computer is busy.
pub fn Drive.wait(edit self, delay: DelayTicks) { @clock += delay }

// Runs until the whole of the sector has passed under the head.
pub fn Drive.read(edit self, address: Address) {
  require address.sector < @timing.sectors
  claim @track == address.track and @timing == old @timing

  @seek(address.track)
  @find(address.sector)
  @clock += @timing.sector_ticks
}

fn Drive.seek(edit self, track: Track) {
  claim @track == track and @timing == old @timing
  claim @clock == old @clock + steps_between(old @track, track) * @timing.step_ticks

  while @track != track {
    invariant @timing == old @timing
    invariant @clock + steps_between(@track, track) * @timing.step_ticks
      == old @clock + steps_between(old @track, track) * @timing.step_ticks

    @track += if @track < track { 1 } else { -1 }
    @clock += @timing.step_ticks
  }
}

// Waits for the start of a sector. One that's already partly past the head can't be read.
fn Drive.find(edit self, sector: geometry.Sector) {
  require sector < @timing.sectors

  var passed = @clock.ceil_div(@timing.sector_ticks)
  while passed % @timing.sectors != sector { passed += 1 }
  @clock = passed * @timing.sector_ticks
}
