import tasks
import server/scenarios { TestClient }
import ./scenes { add_account, add_door, count, enroll, log_in, send_swipe, with_server }

with scenarios

test "a door counts members by their badges" {
  with_server(() => {
    admin = log_in("admin")
    door = add_door(admin, "North")
    _ = enroll(admin, "ann", "Ann", "B1")
    expect send_swipe(door, "B1", "entry").text_at("outcome") == "entered"
    expect send_swipe(door, "B9", "entry").text_at("outcome") == "unknown_badge"
    expect send_swipe(door, "B1", "sideways").status() == 400

    // A new badge is still the same member, and the lost one no longer works.
    _ = enroll(admin, "ann", "Ann", "B2")
    expect send_swipe(door, "B2", "entry").text_at("outcome") == "already_in"
    expect send_swipe(door, "B1", "exit").text_at("outcome") == "unknown_badge"
    expect count(admin) == 1
  })
}

test "a door's key only sends swipes, and only until it's removed" {
  with_server(() => {
    admin = log_in("admin")
    door = add_door(admin, "North")
    expect door.get("/chamber").status() == 401
    expect send_swipe(admin, "B1", "entry").status() == 401

    id = admin.get("/doors").text_at("doors.0.id")
    expect admin.delete("/doors/{id}").status() == 204
    expect send_swipe(door, "B1", "entry").status() == 401
  })
}

test "each door says when it was made, and by whom until that account is removed" {
  with_server(() => {
    admin = log_in("admin")
    _ = add_door(admin, "North")
    scenarios.wait(1m)
    kari = add_account(admin, "kari", "admin")
    south = add_door(kari, "South")
    listed = admin.get("/doors")
    for (i, name, maker, at) in [
      (0, "North", "admin", "09:00:00"),
      (1, "South", "kari", "09:01:00"),
    ] {
      expect listed.text_at("doors.{i}.name") == name
        and listed.text_at("doors.{i}.made_by") == maker
      expect listed.text_at("doors.{i}.made_at").starts_with("2027-03-01T{at}")
    }

    expect admin.get("/accounts").text_at("accounts.1.name") == "kari"
    expect admin.delete("/accounts/{admin.get("/accounts").text_at("accounts.1.id")}").status()
      == 204
    orphaned = admin.get("/doors").body
    expect orphaned == listed.body.replace(`"made_by":"kari"`, `"made_by":null`)
    expect send_swipe(south, "B1", "entry").status() == 200

    _ = add_account(admin, "kari", "admin")
    scenarios.kill()
    scenarios.start([])
    expect admin.get("/doors").body == orphaned
  })
}

test "a door is replaced as README.md says, and no swipe is lost" {
  with_server(() => {
    admin = log_in("admin")
    for id in ["ann", "bo"] { _ = enroll(admin, id, id, id) }
    old_key = add_door(admin, "North")
    new_key = add_door(admin, "North")
    expect send_swipe(old_key, "ann", "entry").text_at("outcome") == "entered"
    expect send_swipe(new_key, "bo", "entry").text_at("outcome") == "entered"

    expect admin.delete("/doors/{admin.get("/doors").text_at("doors.0.id")}").status() == 204
    expect send_swipe(old_key, "ann", "exit").status() == 401
    expect send_swipe(new_key, "bo", "exit").text_at("outcome") == "left" and count(admin) == 1
  })
}

test "a badge that's swiped at several doors at once is counted once" {
  with_server(() => {
    admin = log_in("admin")
    doors = ["North", "South", "East"].map(name => add_door(admin, name))
    _ = enroll(admin, "ann", "Ann", "B1")
    outcomes = simulate(only: [], () => tasks.map_index(3, i => {
      send_swipe(doors[i], "B1", "entry").text_at("outcome")
    }))

    expect outcomes.sorted() == ["already_in", "already_in", "entered"]
    expect count(admin) == 1
  })
}

test "a door's retry is recognized for a day, and is then a new swipe" {
  (delay, counted) = each((23h, 4), (25h, 5))
  with_server(() => {
    (_, clerk, door) = scenes.sit_without_ed()
    retrying = door.with_header("idempotency-key", "ed-entry")
    expect send_swipe(retrying, "ED", "entry").text_at("outcome") == "entered"
    expect send_swipe(door, "ED", "exit").text_at("outcome") == "left"
    scenarios.wait(delay)
    expect send_swipe(retrying, "ED", "entry").text_at("outcome") == "entered"
    expect count(clerk) == counted
  })
}

fn enter(door: TestClient, i: Int) -> scenarios.Reply {
  send_swipe(door.with_header("idempotency-key", "swipe-{i}"), "B{i}", "entry")
}

test "whatever fails, an acknowledged swipe is kept and a retry isn't a second swipe" {
  set_time_limit(120s)
  with_server(() => {
    admin = log_in("admin")
    door = add_door(admin, "North")
    for i in 0..2 { _ = enroll(admin, "m{i}", "Member {i}", "B{i}") }
    replies = simulate(() => tasks.map_index(2, i => enter(door, i)))

    chamber = admin.get("/chamber")
    for i, reply in replies {
      if reply.end is :status(200) { expect chamber.contains("Member {i}") }
    }

    for i in 0..2 { expect enter(door, i).text_at("outcome") == "entered" }
    expect count(admin) == 2
  })
}
