import server/scenarios { anonymous, kill, start }
import ./scenes { log_in, enroll, set_seats, with_server }

with scenarios

test "a badge belongs to one member, even after a crash" {
  with_server(() => {
    clerk = log_in("admin")
    expect enroll(clerk, "ann", "Ann", "B1").status() == 200
    kill()
    start([])
    expect enroll(clerk, "bo", "Bo", "B1").text_at("error") == "badge_taken"

    // Replacing a badge frees the old one.
    expect enroll(clerk, "ann", "Ann", "B2").status() == 200
    expect enroll(clerk, "bo", "Bo", "B1").status() == 200
  })
}

test "a member needs an id, a name and a badge, from someone who is signed in" {
  with_server(() => {
    clerk = log_in("admin")
    expect enroll(clerk, "a%20b", "Ann", "B1").status() == 404
    expect enroll(clerk, "ann", " ", "B1").status() == 400
    expect enroll(clerk, "ann", "Ann", "").status() == 400
    expect enroll(clerk, "ann", "Ann", "B1\n").status() == 400
    expect enroll(anonymous(), "ann", "Ann", "B1").status() == 401
  })
}

test "the quorum is worked out from the seats and vacancies" {
  with_server(() => {
    clerk = log_in("admin")
    expect clerk.get("/orders").status() == 404
    expect set_seats(clerk, 101, 0).int_at("quorum") == 51
    expect set_seats(clerk, 101, 1).int_at("quorum") == 50
    expect clerk.get("/orders").int_at("filled_seats") == 100
  })
}

test "a majority takes a fraction that's just over a half" {
  with_server(() => {
    clerk = log_in("admin")
    half = `{"numerator":1,"denominator":2}`
    majority = `{"numerator":500001,"denominator":1000000}`
    for (seats, fraction, quorum) in [
      (168, half, 84),
      (168, majority, 85),
      (169, majority, 85),
      (10_000, majority, 5_001),
    ] {
      form = "\{\"seats\":{seats},\"vacancies\":0,\"fraction\":{fraction},\"bell_seconds\":240}"
      expect clerk.put("/orders", form).int_at("quorum") == quorum
    }
  })
}

test "figures that make no sense are refused" {
  with_server(() => {
    clerk = log_in("admin")
    for (seats, vacancies) in [(0, 0), (5, 5), (5, 6), (5, -1), (10_001, 0)] {
      expect set_seats(clerk, seats, vacancies).status() == 400
    }

    good = `{"seats":5,"vacancies":0,"fraction":{"numerator":1,"denominator":2},"bell_seconds":60}`
    for (part, bad_part) in [(":1,", ":0,"), (":1,", ":3,"), (":2}", ":0}"), (":60", ":0")] {
      expect clerk.put("/orders", good.replace(part, bad_part)).status() == 400
    }

    expect clerk.get("/orders").status() == 404
    expect clerk.put("/orders", good).status() == 200
  })
}
