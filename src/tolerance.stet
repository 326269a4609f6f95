// How far a real machine may be from the one that's given.
import ./catalog { File, Machine, Setup }
import ./timing { DelayMicros, Rpm, StepMicros, max_delay_micros, max_rpm, max_step_micros }

pub const max_slack = 100

pub type Drift = Int where 0 <= it < max_rpm
pub type Slack = Int where 0 <= it <= max_slack

// The drive may turn `drift` rpm slower or faster, and each time may be `slack` percent longer.
pub data Tolerance { drift: Drift, slack: Slack }

pub const no_tolerance = Tolerance { drift: 0, slack: 0 }

// Whether the whole range of speeds and times is within the program's limits.
pub fn Tolerance.suits(self, given: Machine) -> Bool {
  may_drift(given.setup.rpm, @drift)
    and may_lengthen_step(given.setup.step, @slack)
    and may_lengthen_delay(given.setup.directory_delay, @slack)
    and given.files.all(file => may_lengthen_delay(file.delay, @slack))
}

// The hardest machine has the fastest speed, and all the longest times.
pub fn Tolerance.hardest(self, given: Machine) -> Machine {
  proved require @suits(given)
  claim never panics
  claim given.has_same_disk(result)
  claim result.setup.rpm == given.setup.rpm + @drift
  claim @is_longest(result.setup.step, given.setup.step)
  claim @is_longest(result.setup.directory_delay, given.setup.directory_delay)
  claim every index, file in given.files { @is_longest(result.files[index].delay, file.delay) }

  Machine {
    setup: Setup {
      geometry: given.setup.geometry,
      rpm: given.setup.rpm + @drift,
      step: lengthened(given.setup.step, @slack),
      directory_delay: lengthened(given.setup.directory_delay, @slack),
    },
    files: given.files.map(file => File { ..file, delay: lengthened(file.delay, @slack) }),
  }
}

pub fn Tolerance.slowest(self, given: Setup) -> Setup {
  proved require may_drift(given.rpm, @drift)
  claim result.geometry == given.geometry and result.rpm + @drift == given.rpm

  Setup { ..given, rpm: given.rpm - @drift }
}

pub fn may_drift(rpm: Rpm, drift: Int) -> Bool { 0 <= drift < rpm and drift <= max_rpm - rpm }

pub fn may_lengthen_step(step: StepMicros, slack: Slack) -> Bool {
  lengthened(step, slack) <= max_step_micros
}

pub fn may_lengthen_delay(delay: DelayMicros, slack: Slack) -> Bool {
  lengthened(delay, slack) <= max_delay_micros
}

fn lengthened(micros: DelayMicros, slack: Slack) -> Size { (micros * (100 + slack)).ceil_div(100) }

// Whether the time is longer than the given one by the slack, rounded up to a whole microsecond.
pub spec fn Tolerance.is_longest(self, micros: Int, given: Int) -> Bool {
  (micros - given - 1) * 100 < given * @slack <= (micros - given) * 100
}

// Whether the other machine's speed is within the range, and its times are no longer than the
// hardest machine's.
pub spec fn Tolerance.covers(self, given: Machine, other: Machine) -> Bool {
  given.has_same_disk(other)
    and (other.setup.rpm - given.setup.rpm).abs() <= @drift
    and @allows(other.setup.step, given.setup.step)
    and @allows(other.setup.directory_delay, given.setup.directory_delay)
    and every index, file in given.files { @allows(other.files[index].delay, file.delay) }
}

spec fn Tolerance.allows(self, micros: Int, given: Int) -> Bool {
  (micros - given - 1) * 100 < given * @slack
}
