// The figures that the clerk enters, and the quorum that follows from them.
import json { Json }

pub const max_seats = 10_000

pub type Seats = Int where 1 <= it <= max_seats
pub type Vacancies = Int where 0 <= it < max_seats
pub type Term = Int where 1 <= it <= 1_000_000
pub type BellSeconds = Int where 1 <= it <= 86_400

pub data Fraction is Json { numerator: Term, denominator: Term }
  where numerator <= denominator, "can't be more than 1"

// The chamber's standing orders.
pub data Orders is Json {
  seats: Seats,
  vacancies: Vacancies,
  fraction: Fraction,
  bell_seconds: BellSeconds,
} where vacancies < seats, "must have fewer vacancies than seats"

pub fn Orders.filled_seats(self) -> Int { @seats - @vacancies }

pub fn Orders.quorum(self) -> Int {
  // It's the smallest whole number that's at least the fraction of the filled seats.
  claim result * @fraction.denominator >= (@seats - @vacancies) * @fraction.numerator
  claim (result - 1) * @fraction.denominator < (@seats - @vacancies) * @fraction.numerator

  // An empty chamber never has a quorum, and a full one always does.
  claim 1 <= result <= @seats - @vacancies

  (@filled_seats() * @fraction.numerator).ceil_div(@fraction.denominator)
}

pub fn Orders.bell_period(self) -> Duration { Duration.from_seconds(@bell_seconds) }

pub fn Orders.summary(self) -> Text {
  fraction = "{@fraction.numerator}/{@fraction.denominator}"
  "{@seats} seats, {@vacancies} vacant, quorum {fraction}, bell {@bell_seconds} s"
}
