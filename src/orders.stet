// The figures that the clerk enters, and the quorum that follows from them.
import json { Json }

pub const max_seats = 10_000

pub type Seats = Int where 1 <= it <= max_seats
pub type Vacancies = Int where 0 <= it < max_seats
pub type Term = Int where 1 <= it <= 1_000_000
pub type BellSeconds = Int where 1 <= it <= 86_400

pub data Fraction is Json { numerator: Term, denominator: Term }
  where numerator <= denominator, "can't be more than 1"

// The chamber's standing orders.
pub data Orders is Json {
  seats: Seats,
  vacancies: Vacancies,
  fraction: Fraction,
  bell_seconds: BellSeconds,
} where vacancies < seats, "must have fewer vacancies than seats"

pub fn Orders.filled_seats(self) -> Int { @seats - @vacancies }

pub fn Orders.quorum(self) -> Int {
  // It's the smallest whole number that's at least the fraction of the filled seats.
  claim result * @fraction.denominator >= (@seats - @vacancies) * @fraction.numerator
  claim (result - 1) * @fraction.denominator < (@seats - @vacancies) * @fraction.numerator

  // An empty chamber never has a quorum, and a full one always does.
  claim 1 <= result <= @seats - @vacancies

  (@filled_seats() * @fraction.numerator).ceil_div(@fraction.denominator)
}

pub fn Orders.bell_period(self) -> Duration { Duration.from_seconds(@bell_seconds) }

pub fn Orders.summary(self) -> Text {
  fraction = "{@fraction.numerator}/{@fraction.denominator}"
  "{@seats} seats, {@vacancies} vacant, quorum {fraction}, bell {@bell_seconds} s"
}

// What a save from the clerk's page goes by: the revision that it had `shown`, and a number that
// tells that `page` from any other. A save with nothing shown replaces whatever is there.
pub data Basis { shown: Int? = none, page: Int? = none }

// It counts the changes to the figures. All those since number `base` were made by `page`, if any.
pub data Revision { number: Int = 0, page: Int? = none, base: Int = 0 } where base <= number

// Whether that page has shown every change that it didn't make itself.
pub fn Revision.is_known_to(self, basis: Basis) -> Bool {
  claim if basis.shown is none or basis.shown == @number { result }

  shown = basis.shown else return true
  shown == @number or (@is_by(basis.page) and shown >= @base)
}

pub fn Revision.next(self, page: Int?) -> Revision {
  // A change shuts out every other page until it's shown there, and never its own.
  claim every basis: Basis {
    if basis.shown is some(shown) and shown <= @number {
      is_own = page is not none and basis.page == page
      result.is_known_to(basis) == (is_own and @is_known_to(basis))
    }
  }

  Revision { number: @number + 1, page, base: if @is_by(page) { @base } else { @number } }
}

fn Revision.is_by(self, page: Int?) -> Bool { page is not none and page == @page }
