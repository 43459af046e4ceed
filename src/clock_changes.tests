// What happens to a bell when the machine's clock is changed.
import csv
import server/scenarios { TestClient, kill, move_clock, start, wait }
import ./scenes { count, open_sitting, send_swipe, status, with_server }

with scenarios

// Ann leaves at 09:00:00, which starts a bell of four minutes. Returns the admin and a door.
fn start_bell() -> (TestClient, TestClient) {
  (admin, door) = open_sitting()
  _ = send_swipe(door, "ANN", "exit")
  (admin, door)
}

fn time_of_day(timestamp: Str) -> Text { timestamp[11..19] }

// The times of the record's rows for this event.
fn times_of(client: TestClient, event: Str) -> List<Text> {
  rows = csv.rows(client.get("/record/2027-03-01").body, ',')
  rows.filter(cells => cells[2] == event).map(cells => time_of_day(cells[1]))
}

fn expect_bell(client: TestClient, left: Str, ends: Str) {
  expect status(client) == "bell"
  expect time_of_day(client.get("/chamber").text_at("bell.ends")) == ends
  for path in ["/board", "/speaker"] { expect client.get(path).body.contains(">{left}<") }
}

test "a clock that's put forward doesn't cut a bell short" {
  with_server(() => {
    (admin, door) = start_bell()
    wait(30s)
    move_clock(10m)
    wait(30s)
    expect_bell(admin, left: "3:00", ends: "09:14:00")

    _ = send_swipe(door, "ANN", "entry")
    expect status(admin) == "sitting"
    expect times_of(admin, "quorum_restored") == ["09:11:00"]
    expect times_of(admin, "suspended") == []
  })
}

test "a restart after the clock was changed doesn't cut a bell short" {
  with_server(() => {
    (admin, _) = start_bell()
    wait(30s)
    move_clock(10m)
    wait(30s)
    kill()
    start([])
    expect_bell(admin, left: "3:00", ends: "09:14:00")

    wait(179s)
    expect status(admin) == "bell"
    wait(1s)
    expect status(admin) == "suspended" and times_of(admin, "suspended") == ["09:14:00"]
    expect admin.get("/record/2027-03-01").body
      .contains("bell_started,,,,,1,2,until 2027-03-01T09:04:00")
  })
}

test "a clock that's put back doesn't drag a bell out" {
  with_server(() => {
    (admin, door) = start_bell()
    wait(30s)
    move_clock(-10m)
    expect_bell(admin, left: "3:30", ends: "08:54:00")

    wait(209s)
    expect status(admin) == "bell"
    wait(1s + 50ms)  // The suspension takes a moment to save.
    expect status(admin) == "suspended" and times_of(admin, "suspended") == ["08:54:00"]

    wait(30s)
    _ = send_swipe(door, "ANN", "entry")
    expect status(admin) == "suspended" and count(admin) == 2
  })
}

test "a bell runs on by the clock while the service is down" {
  with_server(() => {
    (admin, _) = start_bell()
    wait(30s)
    scenarios.send_sigterm()
    wait(5m)
    start([])
    wait(50ms)
    expect status(admin) == "suspended" and times_of(admin, "suspended") == ["09:04:00"]
  })
}
