import tasks
import server/scenarios { TestClient, kill, power_loss, wait }
import ./scenes {
  add_account, clerk_page_attribute, count, enroll, last_rows, mark_all, marked, present, rows,
  send_swipe, sit_in_roll_call, status, swipe_by_hand, with_server,
}

with scenarios

test "marks move nobody, write nothing in the record, and may be repeated" {
  with_server(() => {
    (_, clerk, _) = sit_in_roll_call()
    expect clerk.get("/roll-call").text_at("started_at").starts_with("2027-03-01T09:00:00")
    mark_all(clerk, ["ed", "ann", "di", "ed"])
    expect marked(clerk) == ["ann", "di", "ed"]
    for id in ["di", "di", "bo"] { expect clerk.delete("/roll-call/marks/{id}").status() == 204 }
    expect marked(clerk) == ["ann", "ed"]
    expect present(clerk) == ["ann", "bo", "cy"]
    expect clerk.get("/chamber").json_at("roll_call") == "true"
    expect last_rows(clerk, 1) == ["09:00:00|roll_call_started||||clerk|3|3|"]
  })
}

test "any entry marks its member and any exit unmarks them, but only during a roll call" {
  with_server(() => {
    (_, clerk, door) = sit_in_roll_call()
    mark_all(clerk, ["ed"])
    expect swipe_by_hand(clerk, "ed", "exit") == "unmatched_exit"
    expect swipe_by_hand(clerk, "ann", "entry") == "already_in"
    for badge in ["DI", "X1"] { _ = send_swipe(door, badge, "entry") }
    expect marked(clerk) == ["ann", "di"]

    _ = clerk.post("/roll-call/cancel", "")
    _ = send_swipe(door, "ED", "entry")
    _ = clerk.post("/roll-call", "")
    expect marked(clerk) == []
  })
}

test "a roll call goes on through a new name or badge, and any change of status" {
  with_server(() => {
    (_, clerk, door) = sit_in_roll_call()
    mark_all(clerk, ["ed"])
    _ = enroll(clerk, "ed", "Edda", "EDDA")
    _ = send_swipe(door, "CY", "exit")
    wait(5m)
    expect status(clerk) == "suspended"
    _ = send_swipe(door, "CY", "entry")
    for action in ["resume", "adjourn", "open"] {
      expect clerk.post("/sitting/{action}", "").status() == 204
    }

    expect marked(clerk) == ["cy", "ed"]
  })
}

test "a roll call outlasts a crash, and canceling it moves nobody" {
  with_server(() => {
    (admin, clerk, _) = sit_in_roll_call()
    mark_all(clerk, ["ann", "ed"])
    _ = clerk.delete("/members/ed")
    _ = enroll(clerk, "ed", "Ed", "ED")
    kill()
    scenarios.start([])
    expect marked(clerk) == ["ann"]
    expect clerk.post("/roll-call", "").status() == 409
    for method in ["PUT", "DELETE"] {
      expect clerk.call(method, "/roll-call/marks/zed", "").status() == 404
    }

    officer = add_account(admin, "officer", "officer")
    for path in ["/roll-call", "/clerk"] { expect officer.get(path).status() == 403 }
    expect officer.put("/roll-call/marks/bo", "").status() == 403

    expect clerk.post("/roll-call/cancel", "").status() == 204
    expect present(clerk) == ["ann", "bo", "cy"]
    expect clerk.get("/chamber").json_at("roll_call") == "false"
    expect last_rows(clerk, 1) == ["09:00:00|roll_call_cancelled||||clerk|3|3|"]
    for (method, path) in [
      ("GET", "/roll-call"),
      ("PUT", "/roll-call/marks/ann"),
      ("PUT", "/roll-call/marks/zed"),
      ("DELETE", "/roll-call/marks/ann"),
      ("POST", "/roll-call/close"),
      ("POST", "/roll-call/cancel"),
    ] {
      expect clerk.call(method, path, "").status() == 409
    }

    expect clerk.post("/roll-call", "").status() == 204 and marked(clerk) == []
  })
}

fn close_now(clerk: TestClient) { expect clerk.post("/roll-call/close", "").status() == 204 }

test "closing counts just those marked, and rings no false bell on the way" {
  with_server(() => {
    (admin, clerk, door) = sit_in_roll_call()
    since = clerk.get("/chamber").text_at("present.0.since")
    mark_all(clerk, ["ed", "ann", "di"])
    expect marked(clerk) == ["ann", "di", "ed"] and present(clerk) == ["ann", "bo", "cy"]
    wait(1m)
    close_now(admin)
    expect present(clerk) == ["ann", "di", "ed"] and status(clerk) == "sitting"

    chamber = clerk.get("/chamber")
    expect chamber.json_at("roll_call") == "false" and chamber.text_at("present.0.since") == since
    expect chamber.text_at("present.1.since").starts_with("2027-03-01T09:01:00")

    _ = send_swipe(door, "BO", "exit")
    expect last_rows(clerk, 8) == [
      "09:00:00|roll_call_started||||clerk|3|3|",
      "09:01:00|called_present||ann|Ann|admin|3|3|",
      "09:01:00|called_absent||bo|Bo|admin|3|3|corrected",
      "09:01:00|called_absent||cy|Cy|admin|3|3|corrected",
      "09:01:00|called_present||di|Di|admin|3|3|corrected",
      "09:01:00|called_present||ed|Ed|admin|3|3|corrected",
      "09:01:00|roll_call_closed||||admin|3|3|",
      "09:01:00|unmatched_exit|yes|bo|Bo|North|3|3|",
    ]
  })
}

test "the latest swipe or mark wins, and a closing that's short starts a whole bell" {
  with_server(() => {
    (_, clerk, door) = sit_in_roll_call()
    mark_all(clerk, ["ann", "bo", "ed"])
    for (badge, direction, outcome, counted) in [
      ("DI", "entry", "entered", 4),
      ("BO", "exit", "left", 3),
      ("ED", "exit", "unmatched_exit", 3),
      ("CY", "entry", "already_in", 3),
    ] {
      expect send_swipe(door, badge, direction).text_at("outcome") == outcome
      expect count(clerk) == counted
    }

    expect marked(clerk) == ["ann", "cy", "di"]
    _ = clerk.delete("/roll-call/marks/cy")
    wait(1m)
    close_now(clerk)
    expect last_rows(clerk, 7) == [
      "09:01:00|called_present||ann|Ann|clerk|2|3|",
      "09:01:00|called_absent||bo|Bo|clerk|2|3|",
      "09:01:00|called_absent||cy|Cy|clerk|2|3|corrected",
      "09:01:00|called_present||di|Di|clerk|2|3|",
      "09:01:00|called_absent||ed|Ed|clerk|2|3|",
      "09:01:00|roll_call_closed||||clerk|2|3|",
      "09:01:00|bell_started|||||2|3|until 2027-03-01T09:05:00+00:00",
    ]
  })
}

// Cy leaves at 09:00, which starts the bell. Returns the clerk, who has then marked `ids`.
fn mark_during_bell(ids: [Str]) -> TestClient {
  (_, clerk, door) = sit_in_roll_call()
  _ = send_swipe(door, "CY", "exit")
  mark_all(clerk, ids)
  expect status(clerk) == "bell"
  clerk
}

test "a closing that finds a quorum stops the bell" {
  with_server(() => {
    clerk = mark_during_bell(["ann", "bo", "di"])
    wait(3m)
    close_now(clerk)
    expect status(clerk) == "sitting"
    expect last_rows(clerk, 2)
      == ["09:03:00|roll_call_closed||||clerk|3|3|", "09:03:00|quorum_restored|||||3|3|"]
  })
}

test "a bell that's still short after a closing keeps its end" {
  with_server(() => {
    clerk = mark_during_bell(["ann"])
    ends = clerk.get("/chamber").text_at("bell.ends")
    wait(3m)
    close_now(clerk)
    expect count(clerk) == 1 and clerk.get("/chamber").text_at("bell.ends") == ends
    wait(2m)
    expect last_rows(clerk, 2)
      == ["09:03:00|roll_call_closed||||clerk|1|3|", "09:04:00|suspended|||||1|3|"]
  })
}

test "a bell doesn't wait for a roll call, and closing doesn't end a suspension" {
  with_server(() => {
    clerk = mark_during_bell(["ann", "bo", "di"])
    wait(5m)
    close_now(clerk)
    expect last_rows(clerk, 7)[..2]
      == ["09:04:00|suspended|||||2|3|", "09:05:00|called_present||ann|Ann|clerk|3|3|"]
    expect count(clerk) == 3 and status(clerk) == "suspended"
    expect clerk.post("/sitting/resume", "").status() == 204
  })
}

test "closing outside a sitting can empty the chamber, and rings no bell" {
  with_server(() => {
    (_, clerk, _) = sit_in_roll_call()
    _ = clerk.post("/sitting/adjourn", "")
    close_now(clerk)
    expect count(clerk) == 0 and status(clerk) == "adjourned"
    expect last_rows(clerk, 6) == [
      "09:00:00|called_absent||ann|Ann|clerk|0|3|corrected",
      "09:00:00|called_absent||bo|Bo|clerk|0|3|corrected",
      "09:00:00|called_absent||cy|Cy|clerk|0|3|corrected",
      "09:00:00|called_absent||di|Di|clerk|0|3|",
      "09:00:00|called_absent||ed|Ed|clerk|0|3|",
      "09:00:00|roll_call_closed||||clerk|0|3|",
    ]
  })
}

test "a roll call that's closed a day late goes by its old marks, in the second day's record" {
  with_server(() => {
    (_, clerk, door) = scenes.sit_without_ed()
    _ = clerk.post("/roll-call", "")
    mark_all(clerk, ["ann", "bo", "ed"])
    _ = clerk.post("/sitting/adjourn", "")
    _ = send_swipe(door, "BO", "exit")
    wait(24h)
    close_now(clerk)
    expect present(clerk) == ["ann", "ed"] and status(clerk) == "adjourned"
    for (day, calls) in [("2027-03-01", 0), ("2027-03-02", 5)] {
      expect rows(clerk, day).count(row => row.event.starts_with("called_")) == calls
    }
  })
}

test "the roll is called in ASCII order of id, even if it's empty or there are no figures" {
  with_server(() => {
    admin = scenes.log_in("admin")
    _ = admin.post("/roll-call", "")
    close_now(admin)
    expect last_rows(admin, 1) == ["09:00:00|roll_call_closed||||admin|0||"]

    in_order: List<Text> = ["10", "9", "B", "_", "a", "a-b", "aa", "b"]
    for i, id in in_order.reversed() { _ = enroll(admin, id, "Name {i}", id) }
    _ = admin.post("/roll-call", "")
    mark_all(admin, ["b", "aa", "a-b", "a", "_", "B", "9", "10"])
    expect marked(admin) == in_order
    close_now(admin)
    expect rows(admin).last_items(9)[..8].map(row => row.member_id) == in_order
  })
}

test "whatever fails, a closing is all there or not at all" {
  set_time_limit(120s)
  with_server(() => {
    (_, clerk, _) = sit_in_roll_call()
    mark_all(clerk, ["ann", "di"])
    reply = simulate(() => clerk.post("/roll-call/close", ""))
    power_loss()
    scenarios.start([])

    // One of the faults puts the clock back, and then only the rows' numbers give their order.
    events = rows(clerk).sorted_by(row => row.number).map(row => row.event)
    added = events[(events.find("roll_call_started") else panic("it was started")) + 1..]
    if clerk.get("/chamber").json_at("roll_call") == "true" {
      expect reply.end is not :status(204) and added.is_empty()
      expect present(clerk) == ["ann", "bo", "cy"] and marked(clerk) == ["ann", "di"]
    } else {
      expect present(clerk) == ["ann", "di"]
      expect added.join(" ")
        == "called_present called_absent called_absent called_present called_absent roll_call_closed bell_started"
    }
  })
}

test "two closings, a mark and a swipe at once are taken one after another" {
  set_time_limit(120s)
  with_server(() => {
    (admin, clerk, door) = sit_in_roll_call()
    mark_all(clerk, ["ann", "bo"])
    statuses = simulate(only: [], () => tasks.map_index(4, i => {
      reply = match i {
        0 => clerk.post("/roll-call/close", "")
        1 => admin.post("/roll-call/close", "")
        2 => admin.put("/roll-call/marks/ed", "")
        else => send_swipe(door, "DI", "entry")
      }

      reply.status()
    }))

    // Di is counted whichever came first, and Ed just if his mark was in time.
    expect statuses[..2].sorted() == [204, 409] and statuses[2] is 204 | 409
    expect present(clerk).join(" ") == if statuses[2] == 204 { "ann bo di ed" } else { "ann bo di" }
  })
}

test "a page's press ends its own roll call after a restart, and never one that races it" {
  set_time_limit(120s)
  button = each("close", "cancel")
  with_server(() => {
    clerk = scenes.log_in("admin")
    _ = clerk.post("/roll-call", "")
    path = clerk_page_attribute(clerk, button, "data-path")
    _ = simulate(
      only: [],
      () => tasks.all(
        () => clerk.post(path, "").status(),
        () => {
          _ = clerk.post("/roll-call/cancel", "")
          clerk.post("/roll-call", "").status()
        },
      ),
    )

    newer_path = clerk_page_attribute(clerk, button, "data-path")
    kill()
    scenarios.start([])
    expect clerk.post(path, "").text_at("error") == "other_roll_call"
    expect clerk.post(newer_path, "").status() == 204
  })
}

// test/largest_chamber.py times this closing, on the built program.
test "a power cut during the closing of 10,000 leaves all of it or none" {
  set_time_limit(480s)
  with_server(() => {
    admin = scenes.log_in("admin")
    for i in 0..10_000 {
      _ = enroll(admin, "m{i}", "Member", "B{i}")
      _ = swipe_by_hand(admin, "m{i}", "entry")
    }

    _ = admin.post("/roll-call", "")
    var outcomes = Set<Bool>()

    // Each cut comes later than the last, until one finds the closing on the disk.
    for tenths in 1..=30 {
      scenarios.set_disk_fault(:slow(500ms))
      _ = tasks.all(
        () => admin.post("/roll-call/close", ""),
        () => {
          wait(100ms * tenths)
          power_loss()
        },
      )

      scenarios.set_disk_fault(:ok)
      scenarios.start([])
      chamber = admin.get("/chamber")
      is_running = chamber.json_at("roll_call") == "true"
      absent = admin.get("/record/2027-03-01").body.count("called_absent")
      expect (chamber.int_at("count"), absent) == if is_running { (10_000, 0) } else { (0, 10_000) }
      outcomes.add(is_running)
      if not is_running { break }
    }

    expect outcomes.size == 2
  })
}
