// Undoing a swipe that was made by hand.
import tasks
import server/scenarios { TestClient, kill, move_clock, power_loss, wait }
import ./scenes {
  add_account, count, last_rows, mark_all, marked, present, send_swipe, status, swipe_by_hand,
  with_server,
}

with scenarios

// As `sit_without_ed`, but they came in at 08:00, and it's now 09:00.
fn sit_for_an_hour() -> (TestClient, TestClient, TestClient) {
  move_clock(-1h)
  clients = scenes.sit_without_ed()
  wait(1h)
  clients
}

// Returns the reply's status.
fn undo(client: TestClient, id: Str) -> Int {
  client.post("/members/{id}/swipes/undo", "").status()
}

test "another clerk undoes an exit once, and the member gets their time back" {
  with_server(() => {
    (admin, clerk, door) = sit_for_an_hour()
    before = clerk.get("/chamber").body
    _ = swipe_by_hand(clerk, "di", "exit")
    expect undo(add_account(admin, "second", "clerk"), "di") == 204

    chamber = clerk.get("/chamber")
    expect chamber.body == before and chamber.int_at("count") == 4
    expect chamber.text_at("present.3.since").starts_with("2027-03-01T08:00:00")
    expect last_rows(clerk, 2)
      == ["09:00:00|left||di|Di|clerk|3|3|", "09:00:00|swipe_undone||di|Di|second|4|3|exit"]
    expect undo(clerk, "di") == 409
    expect send_swipe(door, "DI", "exit").text_at("outcome") == "left"
  })
}

test "an entry can be undone after a crash, and others stay where they are now" {
  with_server(() => {
    (_, clerk, door) = sit_for_an_hour()
    _ = swipe_by_hand(clerk, "ed", "entry")
    _ = send_swipe(door, "BO", "exit")
    kill()
    scenarios.start([])
    expect undo(clerk, "ed") == 204
    expect present(clerk) == ["ann", "cy", "di"] and status(clerk) == "sitting"
    expect last_rows(clerk, 1) == ["09:00:00|swipe_undone||ed|Ed|clerk|3|3|entry"]
  })
}

// Di leaves by the door, and at 09:00 the clerk swipes Cy out. Returns the clerk and the door.
fn start_bell_by_hand() -> (TestClient, TestClient) {
  (_, clerk, door) = sit_for_an_hour()
  _ = send_swipe(door, "DI", "exit")
  _ = swipe_by_hand(clerk, "cy", "exit")
  expect status(clerk) == "bell"
  (clerk, door)
}

test "undoing the exit that started a bell stops it" {
  with_server(() => {
    (clerk, _) = start_bell_by_hand()
    wait(10s)
    expect undo(clerk, "cy") == 204
    expect count(clerk) == 3 and status(clerk) == "sitting"
    expect last_rows(clerk, 4) == [
      "09:00:00|left||cy|Cy|clerk|2|3|",
      "09:00:00|bell_started|||||2|3|until 2027-03-01T09:04:00+00:00",
      "09:00:10|swipe_undone||cy|Cy|clerk|3|3|exit",
      "09:00:10|quorum_restored|||||3|3|",
    ]
  })
}

test "an undo that leaves the sitting short starts a bell" {
  with_server(() => {
    (_, clerk, door) = sit_for_an_hour()
    _ = swipe_by_hand(clerk, "ed", "entry")
    for badge in ["BO", "CY"] { _ = send_swipe(door, badge, "exit") }
    expect count(clerk) == 3
    expect undo(clerk, "ed") == 204 and count(clerk) == 2
    expect last_rows(clerk, 2) == [
      "09:00:00|swipe_undone||ed|Ed|clerk|2|3|entry",
      "09:00:00|bell_started|||||2|3|until 2027-03-01T09:04:00+00:00",
    ]
  })
}

test "an undo gives back the mark that the member had" {
  with_server(() => {
    (_, clerk, _) = sit_for_an_hour()
    _ = clerk.post("/roll-call", "")
    mark_all(clerk, ["ann"])
    for (id, direction) in [("ann", "exit"), ("bo", "exit"), ("ed", "entry")] {
      _ = swipe_by_hand(clerk, id, direction)
      expect undo(clerk, id) == 204
    }

    expect count(clerk) == 4 and marked(clerk) == ["ann"]
  })
}

test "an undo that's refused changes nothing" {
  with_server(() => {
    (admin, clerk, door) = sit_for_an_hour()
    expect undo(clerk, "ann") == 409 and undo(clerk, "zed") == 404
    _ = swipe_by_hand(clerk, "ed", "entry")
    expect undo(add_account(admin, "officer", "officer"), "ed") == 403
    expect send_swipe(door, "ED", "entry").text_at("outcome") == "already_in"
    expect undo(clerk, "ed") == 409

    _ = swipe_by_hand(clerk, "di", "exit")
    _ = clerk.post("/roll-call", "")
    expect undo(clerk, "di") == 409
    expect present(clerk) == ["ann", "bo", "cy", "ed"]
    expect not clerk.get("/record/2027-03-01").contains("swipe_undone")
  })
}

test "a mark since the swipe doesn't stop the undo, or outlast it" {
  with_server(() => {
    (_, clerk, _) = sit_for_an_hour()
    _ = clerk.post("/roll-call", "")
    _ = swipe_by_hand(clerk, "ann", "exit")
    mark_all(clerk, ["ann", "bo"])
    expect undo(clerk, "ann") == 204 and marked(clerk) == ["bo"]
  })
}

test "two undos and a door's swipe at once undo the clerk's swipe at most once" {
  set_time_limit(120s)
  with_server(() => {
    (clerk, door) = scenes.open_sitting()  // It's short, so that more orders get tried.
    _ = swipe_by_hand(clerk, "di", "entry")
    statuses = simulate(only: [], () => tasks.map_index(3, i => match i {
      0 | 1 => undo(clerk, "di")
      else => send_swipe(door, "DI", "entry").status()
    }))

    // The door's swipe stands, whichever came first.
    expect present(clerk).has("di")
    events = scenes.rows(clerk).last_items(3).map(row => row.event).join(" ")
    if statuses.has(204) {
      expect statuses.sorted() == [200, 204, 409] and events == "entered swipe_undone entered"
    } else {
      expect statuses == [409, 409, 200] and events == "opened entered already_in"
    }
  })
}

test "whatever fails, an undo that's tried again is done just once" {
  set_time_limit(120s)
  with_server(() => {
    (clerk, _) = start_bell_by_hand()
    _ = clerk.post("/roll-call", "")
    _ = swipe_by_hand(clerk, "ed", "entry")
    reply = simulate(() => clerk.post("/members/ed/swipes/undo", ""))
    power_loss()
    scenarios.start([])

    was_saved = not present(clerk).has("ed")
    expect was_saved or reply.end is not :status(204)
    expect marked(clerk).has("ed") != was_saved
    expect undo(clerk, "ed") == if was_saved { 409 } else { 204 }
    record = clerk.get("/record/2027-03-01").body
    expect record.count("swipe_undone") == 1 and record.count("bell_started") == 2
  })
}

// ## Where a rule about the bell outranks putting things back

test "an undo doesn't end a suspension, even one that the swipe led to" {
  with_server(() => {
    (clerk, _) = start_bell_by_hand()
    wait(5m)
    expect undo(clerk, "cy") == 204 and status(clerk) == "suspended"
    expect last_rows(clerk, 2)
      == ["09:04:00|suspended|||||2|3|", "09:05:00|swipe_undone||cy|Cy|clerk|3|3|exit"]
    expect clerk.post("/sitting/resume", "").status() == 204
  })
}

test "the swipe's bell rings on to the same end, if the undo leaves the chamber short" {
  with_server(() => {
    (clerk, door) = start_bell_by_hand()
    wait(1m)
    _ = send_swipe(door, "BO", "exit")
    expect undo(clerk, "cy") == 204 and status(clerk) == "bell"
    wait(4m)
    expect last_rows(clerk, 2)
      == ["09:01:00|swipe_undone||cy|Cy|clerk|2|3|exit", "09:04:00|suspended|||||2|3|"]
  })
}

test "undoing the entry that stopped a bell starts a whole new one, or none if there's a quorum" {
  (minutes, is_di_back) = (each(1, 5), each(false, true))  // The first bell was to end at 09:04.
  with_server(() => {
    (clerk, door) = start_bell_by_hand()
    _ = swipe_by_hand(clerk, "ed", "entry")
    wait(1m * minutes)
    if is_di_back { _ = send_swipe(door, "DI", "entry") }
    expect undo(clerk, "ed") == 204
    if is_di_back {
      expect status(clerk) == "sitting"
    } else {
      expect last_rows(clerk, 1)
        == ["09:0{minutes}:00|bell_started|||||2|3|until 2027-03-01T09:0{minutes + 4}:00+00:00"]
    }
  })
}
