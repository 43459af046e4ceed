import tasks
import server/scenarios { TestClient, anonymous, kill, power_loss, start }
import ./scenes { clerk_page_attribute, enroll, log_in, set_seats, sit_in_roll_call, with_server }

with scenarios

test "a badge belongs to one member, even after a crash" {
  with_server(() => {
    clerk = log_in("admin")
    expect enroll(clerk, "ann", "Ann", "B1").status() == 200
    kill()
    start([])
    expect enroll(clerk, "bo", "Bo", "B1").text_at("error") == "badge_taken"

    // Replacing a badge frees the old one.
    expect enroll(clerk, "ann", "Ann", "B2").status() == 200
    expect enroll(clerk, "bo", "Bo", "B1").status() == 200
  })
}

test "a member needs an id, a name and a badge, from someone who is signed in" {
  with_server(() => {
    clerk = log_in("admin")
    expect enroll(clerk, "a%20b", "Ann", "B1").status() == 404
    expect enroll(clerk, "ann", " ", "B1").status() == 400
    expect enroll(clerk, "ann", "Ann", "").status() == 400
    expect enroll(clerk, "ann", "Ann", "B1\n").status() == 400
    expect enroll(anonymous(), "ann", "Ann", "B1").status() == 401
  })
}

test "the quorum is worked out from the seats and vacancies" {
  with_server(() => {
    clerk = log_in("admin")
    expect clerk.get("/orders").status() == 404
    expect set_seats(clerk, 101, 0).int_at("quorum") == 51
    expect set_seats(clerk, 101, 1).int_at("quorum") == 50
    expect clerk.get("/orders").int_at("filled_seats") == 100
  })
}

test "a majority takes a fraction that's just over a half" {
  with_server(() => {
    clerk = log_in("admin")
    half = `{"numerator":1,"denominator":2}`
    majority = `{"numerator":500001,"denominator":1000000}`
    for (seats, fraction, quorum) in [
      (168, half, 84),
      (168, majority, 85),
      (169, majority, 85),
      (10_000, majority, 5_001),
    ] {
      form = "\{\"seats\":{seats},\"vacancies\":0,\"fraction\":{fraction},\"bell_seconds\":240}"
      expect clerk.put("/orders", form).int_at("quorum") == quorum
    }
  })
}

test "figures that make no sense are refused" {
  with_server(() => {
    clerk = log_in("admin")
    for (seats, vacancies) in [(0, 0), (5, 5), (5, 6), (5, -1), (10_001, 0)] {
      expect set_seats(clerk, seats, vacancies).status() == 400
    }

    good = `{"seats":5,"vacancies":0,"fraction":{"numerator":1,"denominator":2},"bell_seconds":60}`
    for (part, bad_part) in [(":1,", ":0,"), (":1,", ":3,"), (":2}", ":0}"), (":60", ":0")] {
      expect clerk.put("/orders", good.replace(part, bad_part)).status() == 400
    }

    expect clerk.get("/orders").status() == 404
    expect clerk.put("/orders", good).status() == 200
  })
}

// Returns the reply's status.
fn save(clerk: TestClient, query: Str, bell_seconds: Int) -> Int {
  rest = `"seats":5,"vacancies":0,"fraction":{"numerator":3,"denominator":5}`
  clerk.put("/orders?{query}", "\{{rest},\"bell_seconds\":{bell_seconds}}").status()
}

test "a save that's behind is refused just for someone else's change, even after a restart" {
  with_server(() => {
    (admin, clerk, _) = sit_in_roll_call()
    query = "shown={clerk_page_attribute(clerk, "figures", "data-revision")}&page=1"
    expect save(admin, "", 240) == 200  // It changes nothing.
    expect save(clerk, query, 100) == 200
    power_loss()
    start([])
    expect save(clerk, query, 200) == 200

    for bell_seconds in [300, 200] { expect save(admin, "", bell_seconds) == 200 }
    expect save(clerk, query, 400) == 409 and save(clerk, "shown=", 400) == 400
    expect clerk.get("/orders").int_at("orders.bell_seconds") == 200
  })
}

test "of pages that save at once from the same figures, just one is taken" {
  set_time_limit(120s)
  with_server(() => {
    clerk = scenes.log_in("admin")
    shown = clerk_page_attribute(clerk, "figures", "data-revision")
    statuses = simulate(
      only: [],
      () => tasks.map_index(3, i => save(clerk, "shown={shown}&page={i}", i + 1)),
    )
    expect statuses.sorted() == [200, 409, 409]
    expect statuses.find(200) == clerk.get("/orders").int_at("orders.bell_seconds") - 1
  })
}
