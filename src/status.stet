// Whether the chamber is sitting, and how the bell and the count change that.
import ./stopwatch { Now, Reading, is_near }

// The bell rings from `started` until just before `ends`, which are by the machine's clock. If the
// clock is changed, `deadline` still says when it really ends, and `ends` is moved to match.
pub data Bell { started: Moment, ends: Moment, deadline: Deadline? = none }

// A time by the stopwatch of one run of the service.
pub data Deadline { run: Int, steady: Moment }

pub fn Bell.new(reading: Reading, period: Duration) -> Bell {
  deadline = Deadline { run: reading.run, steady: reading.steady + period }
  Bell { started: reading.clock, ends: reading.clock + period, deadline }
}

// When it ends by this run's stopwatch. For a bell from an earlier run, there's only the clock to
// go by, and a stopwatch starts out level with that.
pub fn Bell.steady_end(self, run: Int) -> Moment {
  if @deadline is some(deadline) and deadline.run == run { deadline.steady } else { @ends }
}

// What the clock shows at the bell's real end, if it's set as it was at this reading.
pub fn Bell.end_by(self, reading: Reading) -> Moment {
  claim if @is_in_range(reading) {
    ((result - reading.clock) - (@steady_end(reading.run) - reading.steady)).abs() < 1s
  }

  end = reading.clock + (@steady_end(reading.run) - reading.steady)
  if is_near(end, @ends) { @ends } else { end }
}

pub fn Bell.time_left(self, reading: Reading) -> Duration {
  claim if @is_in_range(reading) {
    (result - (@steady_end(reading.run) - reading.steady)).abs() < 1s
  }

  @end_by(reading) - reading.clock
}

pub fn Bell.has_run_out(self, reading: Reading) -> Bool {
  // Whatever the clock shows, it's never a second early or late by the stopwatch.
  claim if @is_in_range(reading) {
    really_left = @steady_end(reading.run) - reading.steady
    if result { really_left < 1s } else { really_left > -1s }
  }

  @time_left(reading) <= 0s
}

// Sums of times stop at 18,000 years from 1970, so the claims keep within 5,000.
spec fn Bell.is_in_range(self, reading: Reading) -> Bool {
  limit = 24h * 365 * 5_000
  (reading.clock - Moment.epoch()).abs() < limit
    and (@steady_end(reading.run) - reading.steady).abs() < limit
}

// The same bell, with `ends` by the clock as it's set at this reading.
pub fn Bell.adjusted(self, reading: Reading) -> Bell {
  deadline = Deadline { run: reading.run, steady: @steady_end(reading.run) }
  Bell { ..self, ends: @end_by(reading), deadline }
}

// The reading that says how the clock is set at the bell's end. That's the first one after the end,
// since the clock may be changed again before the suspension can be saved.
pub fn Bell.reading_for_end(self, now: Now) -> Reading {
  if @has_run_out(now.earlier) { now.earlier } else { now.reading }
}

// What the clock will show at the bell's real end, or did.
pub fn Bell.end(self, now: Now) -> Moment { @end_by(@reading_for_end(now)) }

// The clock and the stopwatch agree on how long it has to go, but for the moment between reading
// them.
spec fn Bell.is_undisturbed_at(self, reading: Reading) -> Bool {
  (reading.clock + (@steady_end(reading.run) - reading.steady) - @ends).abs() <= 200ms
}

// With the clock left alone, a bell goes exactly by the time that dates the record's rows.
pub proof fn undisturbed_bell_goes_by_the_clock(bell: Bell, now: Now) {
  require bell.is_undisturbed_at(now.reading) and bell.is_undisturbed_at(now.earlier)
  claim bell.has_run_out(now.reading) == (now.at() >= bell.ends)
  claim bell.time_left(now.reading) == bell.ends - now.at()
  claim bell.end_by(now.reading) == bell.ends and bell.end(now) == bell.ends
}

pub type Status = adjourned | sitting | ringing(Bell) | suspended

// The status once the time is `now`, if nothing else has happened.
pub fn Status.at(self, now: Now) -> Status {
  claim if self is :ringing(bell) and bell.has_run_out(now.reading) {
    result == :suspended
  } else {
    result == self
  }

  match self {
    :ringing(bell) if bell.has_run_out(now.reading) => :suspended
    else => self
  }
}
