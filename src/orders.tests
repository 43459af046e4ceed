fn quorum(seats: Seats, vacancies: Vacancies, numerator: Term, denominator: Term) -> Int {
  Orders {
    seats,
    vacancies,
    fraction: Fraction { numerator, denominator },
    bell_seconds: 1,
  }.quorum()
}

expect quorum(100, 0, 1, 2) == 50
expect quorum(101, 0, 1, 2) == 51
expect quorum(151, 1, 1, 5) == 30
expect quorum(151, 0, 1, 5) == 31
expect quorum(9, 0, 2, 3) == 6
expect quorum(10_000, 9_999, 1, 1_000_000) == 1
expect quorum(10_000, 0, 1_000_000, 1_000_000) == 10_000
