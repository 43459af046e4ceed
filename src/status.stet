// Whether the chamber is sitting, and how the bell and the count change that.
import ./stopwatch { Now, Reading, is_near }

// The bell rings from `started` until just before `ends`, which are by the machine's clock. If the
// clock is changed, `deadline` still says when it really ends, and `ends` is moved to match.
pub data Bell { started: Moment, ends: Moment, deadline: Deadline? = none }

// A time by the stopwatch of one run of the service.
pub data Deadline { run: Int, steady: Moment }

pub fn Bell.new(reading: Reading, period: Duration) -> Bell {
  deadline = Deadline { run: reading.run, steady: reading.steady + period }
  Bell { started: reading.clock, ends: reading.clock + period, deadline }
}

// When it ends by this run's stopwatch. For a bell from an earlier run, there's only the clock to
// go by, and a stopwatch starts out level with that.
pub fn Bell.steady_end(self, run: Int) -> Moment {
  if @deadline is some(deadline) and deadline.run == run { deadline.steady } else { @ends }
}

// What the clock shows at the bell's real end, if it's set as it was at this reading.
pub fn Bell.end_by(self, reading: Reading) -> Moment {
  end = reading.clock + (@steady_end(reading.run) - reading.steady)
  if is_near(end, @ends) { @ends } else { end }
}

pub fn Bell.time_left(self, reading: Reading) -> Duration { @end_by(reading) - reading.clock }
pub fn Bell.has_run_out(self, reading: Reading) -> Bool { @time_left(reading) <= 0s }

// The same bell, with `ends` by the clock as it's set at this reading.
pub fn Bell.adjusted(self, reading: Reading) -> Bell {
  deadline = Deadline { run: reading.run, steady: @steady_end(reading.run) }
  Bell { ..self, ends: @end_by(reading), deadline }
}

// The reading that says how the clock is set at the bell's end. That's the first one after the end,
// since the clock may be changed again before the suspension can be saved.
pub fn Bell.reading_for_end(self, now: Now) -> Reading {
  if @has_run_out(now.earlier) { now.earlier } else { now.reading }
}

// What the clock will show at the bell's real end, or did.
pub fn Bell.end(self, now: Now) -> Moment { @end_by(@reading_for_end(now)) }

pub type Status = adjourned | sitting | ringing(Bell) | suspended

// The status once the time is `now`, if nothing else has happened.
pub fn Status.at(self, now: Now) -> Status {
  claim if self is :ringing(bell) and bell.has_run_out(now.reading) {
    result == :suspended
  } else {
    result == self
  }

  match self {
    :ringing(bell) if bell.has_run_out(now.reading) => :suspended
    else => self
  }
}
