// Measures the time that really passes, which the machine's clock doesn't if someone changes it.
import clock

// The machine's clock and the stopwatch, read together.
//
// `steady` is what the clock would show if nobody had changed it since the service started. So it
// can only be compared within one `run` of the service.
pub data Reading { run: Int = 0, clock: Moment = Moment.epoch(), steady: Moment = Moment.epoch() }

// The time of a change, or of a look at the chamber.
//
// `store_time` is only for the rules, to show that a change read this itself. It dates nothing,
// since it stands still if the clock is put back by up to a minute. `earlier` is the reading that
// the timer last kept, which is the first after a bell's end once that has come.
pub data Now {
  store_time: Moment = Moment.epoch(),
  reading: Reading = Reading {},
  earlier: Reading = Reading {},
}

// What the clock shows, which dates all that a change saves.
pub fn Now.at(self) -> Moment { @reading.clock }

// Two times that are closer than this don't show a change of the clock, since no two clocks are
// read at quite the same moment.
const tolerance = 250ms

pub fn is_near(a: Moment, b: Moment) -> Bool { (a - b).abs() < tolerance }

// A change can't call a port, so get a copy of the stopwatch first, and read that in the change.
pub locked port Timekeeper = Stopwatch { stopwatch, keep }

pub type Stopwatch { first: Reading, started: MonotonicTime, kept: Reading }

pub fn start() -> Stopwatch {
  time = Clock.now().round_down(1ms)
  first = Reading { run: clock.random_id(1 << 62), clock: time, steady: time }
  Stopwatch { first, started: Clock.monotonic(), kept: first }
}

pub fn Stopwatch.stopwatch(self) -> Stopwatch { self }
pub fn Stopwatch.keep(edit self, reading: Reading) { @kept = reading }

// In a change, `store_time` is `tx.now`. Like that, a reading is in whole milliseconds.
pub fn Stopwatch.read(self, store_time: Moment) -> Now {
  time = Clock.now().round_down(1ms)
  steady = (@first.steady + clock.since(@started)).round_down(1ms)
  Now { store_time, reading: Reading { run: @first.run, clock: time, steady }, earlier: @kept }
}

// For use outside a change.
pub fn now() -> Now { Timekeeper.stopwatch().read(Clock.now().round_down(1ms)) }
