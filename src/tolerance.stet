// How far a real machine may be from the one that's given.
import ./catalog { File, Setup }
import ./timing { DelayMicros, Rpm, StepMicros, max_delay_micros, max_rpm, max_step_micros }

pub const max_slack = 100

pub type Drift = Int where 0 <= it < max_rpm
pub type Slack = Int where 0 <= it <= max_slack

// The drive may turn `drift` rpm slower or faster, and each time may be `slack` percent longer.
pub data Tolerance { drift: Drift, slack: Slack }

pub const no_tolerance = Tolerance { drift: 0, slack: 0 }

// Whether the whole range of speeds and times is within the program's limits.
pub fn Tolerance.suits(self, setup: Setup, files: [File]) -> Bool {
  may_drift(setup.rpm, @drift)
    and may_lengthen_step(setup.step, @slack)
    and may_lengthen_delay(setup.directory_delay, @slack)
    and files.all(file => may_lengthen_delay(file.delay, @slack))
}

// The hardest machine has the fastest speed, and all the longest times.
pub fn Tolerance.hardest(self, setup: Setup, files: [File]) -> (Setup, List<File>) {
  proved require @suits(setup, files)
  claim never panics
  claim setup.is_same_disk(files, result.0, result.1)
  claim result.0.rpm == setup.rpm + @drift
  claim @is_longest(result.0.step, setup.step)
  claim @is_longest(result.0.directory_delay, setup.directory_delay)
  claim every index, file in files { @is_longest(result.1[index].delay, file.delay) }

  hardest_setup = Setup {
    geometry: setup.geometry,
    rpm: setup.rpm + @drift,
    step: lengthened(setup.step, @slack),
    directory_delay: lengthened(setup.directory_delay, @slack),
  }

  (hardest_setup, files.map(file => File { ..file, delay: lengthened(file.delay, @slack) }))
}

pub fn Tolerance.slowest(self, setup: Setup) -> Setup {
  proved require may_drift(setup.rpm, @drift)
  claim result.geometry == setup.geometry and result.rpm + @drift == setup.rpm

  Setup { ..setup, rpm: setup.rpm - @drift }
}

pub fn may_drift(rpm: Rpm, drift: Int) -> Bool { 0 <= drift < rpm and drift <= max_rpm - rpm }

pub fn may_lengthen_step(step: StepMicros, slack: Slack) -> Bool {
  lengthened(step, slack) <= max_step_micros
}

pub fn may_lengthen_delay(delay: DelayMicros, slack: Slack) -> Bool {
  lengthened(delay, slack) <= max_delay_micros
}

fn lengthened(micros: DelayMicros, slack: Slack) -> Size { (micros * (100 + slack)).ceil_div(100) }

// Whether the time is longer than the given one by the slack, rounded up to a whole microsecond.
pub spec fn Tolerance.is_longest(self, micros: Int, given: Int) -> Bool {
  (micros - given - 1) * 100 < given * @slack <= (micros - given) * 100
}

// Whether the other machine's speed is within the range, and its times are no longer than the
// hardest machine's.
pub spec fn Tolerance.covers(
  self,
  setup: Setup,
  files: [File],
  other: Setup,
  other_files: [File],
) -> Bool {
  setup.is_same_disk(files, other, other_files)
    and (other.rpm - setup.rpm).abs() <= @drift
    and @allows(other.step, setup.step)
    and @allows(other.directory_delay, setup.directory_delay)
    and every index, file in files { @allows(other_files[index].delay, file.delay) }
}

spec fn Tolerance.allows(self, micros: Int, given: Int) -> Bool {
  (micros - given - 1) * 100 < given * @slack
}
