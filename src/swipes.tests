import tasks
import server/scenarios { TestClient, kill, start }
import ./scenes { add_door, count, enroll, log_in, send_swipe, swipe_by_hand, with_server }

with scenarios

test "a member is counted once, however many times they swipe in" {
  with_server(() => {
    clerk = log_in("admin")
    _ = enroll(clerk, "ann", "Ann", "B1")
    expect swipe_by_hand(clerk, "ann", "entry") == "entered"
    expect swipe_by_hand(clerk, "ann", "entry") == "already_in"
    kill()
    start([])
    expect swipe_by_hand(clerk, "ann", "entry") == "already_in"
    expect count(clerk) == 1
    expect swipe_by_hand(clerk, "ann", "exit") == "left"
    expect count(clerk) == 0
  })
}

test "an exit with no entry changes nobody's count" {
  with_server(() => {
    clerk = log_in("admin")
    for id in ["ann", "bo"] { _ = enroll(clerk, id, id, id) }
    expect swipe_by_hand(clerk, "ann", "exit") == "unmatched_exit"
    expect count(clerk) == 0
    _ = swipe_by_hand(clerk, "bo", "entry")
    expect swipe_by_hand(clerk, "ann", "exit") == "unmatched_exit"
    expect count(clerk) == 1
  })
}

test "a door counts members by their badges" {
  with_server(() => {
    admin = log_in("admin")
    door = add_door(admin, "North")
    _ = enroll(admin, "ann", "Ann", "B1")
    expect send_swipe(door, "B1", "entry").text_at("outcome") == "entered"
    expect send_swipe(door, "B9", "entry").text_at("outcome") == "unknown_badge"
    expect send_swipe(door, "B1", "sideways").status() == 400

    // A new badge is still the same member, and the lost one no longer works.
    _ = enroll(admin, "ann", "Ann", "B2")
    expect send_swipe(door, "B2", "entry").text_at("outcome") == "already_in"
    expect send_swipe(door, "B1", "exit").text_at("outcome") == "unknown_badge"
    expect count(admin) == 1
  })
}

test "a badge that's swiped at several doors at once is counted once" {
  with_server(() => {
    admin = log_in("admin")
    doors = ["North", "South", "East"].map(name => add_door(admin, name))
    _ = enroll(admin, "ann", "Ann", "B1")
    outcomes = simulate(only: [], () => tasks.map_index(3, i => {
      send_swipe(doors[i], "B1", "entry").text_at("outcome")
    }))

    expect outcomes.sorted() == ["already_in", "already_in", "entered"]
    expect count(admin) == 1
  })
}

test "a door's retry is recognized for a day, and is then a new swipe" {
  (delay, counted) = each((23h, 4), (25h, 5))
  with_server(() => {
    (_, clerk, door) = scenes.sit_without_ed()
    retrying = door.with_header("idempotency-key", "ed-entry")
    expect send_swipe(retrying, "ED", "entry").text_at("outcome") == "entered"
    expect send_swipe(door, "ED", "exit").text_at("outcome") == "left"
    scenarios.wait(delay)
    expect send_swipe(retrying, "ED", "entry").text_at("outcome") == "entered"
    expect count(clerk) == counted
  })
}

fn enter(door: TestClient, i: Int) -> scenarios.Reply {
  send_swipe(door.with_header("idempotency-key", "swipe-{i}"), "B{i}", "entry")
}

test "whatever fails, an acknowledged swipe is kept and a retry isn't a second swipe" {
  set_time_limit(120s)
  with_server(() => {
    admin = log_in("admin")
    door = add_door(admin, "North")
    for i in 0..2 { _ = enroll(admin, "m{i}", "Member {i}", "B{i}") }
    replies = simulate(() => tasks.map_index(2, i => enter(door, i)))

    chamber = admin.get("/chamber")
    for i, reply in replies {
      if reply.end is :status(200) { expect chamber.contains("Member {i}") }
    }

    for i in 0..2 { expect enter(door, i).text_at("outcome") == "entered" }
    expect count(admin) == 2
  })
}
