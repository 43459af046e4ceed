import server/scenarios { kill, start }
import ./scenes { count, enroll, log_in, swipe_by_hand, with_server }

with scenarios

test "a member is counted once, however many times they swipe in" {
  with_server(() => {
    clerk = log_in("admin")
    _ = enroll(clerk, "ann", "Ann", "B1")
    expect swipe_by_hand(clerk, "ann", "entry") == "entered"
    expect swipe_by_hand(clerk, "ann", "entry") == "already_in"
    kill()
    start([])
    expect swipe_by_hand(clerk, "ann", "entry") == "already_in"
    expect count(clerk) == 1
    expect swipe_by_hand(clerk, "ann", "exit") == "left"
    expect count(clerk) == 0
  })
}

test "an exit with no entry changes nobody's count" {
  with_server(() => {
    clerk = log_in("admin")
    for id in ["ann", "bo"] { _ = enroll(clerk, id, id, id) }
    expect swipe_by_hand(clerk, "ann", "exit") == "unmatched_exit"
    expect count(clerk) == 0
    _ = swipe_by_hand(clerk, "bo", "entry")
    expect swipe_by_hand(clerk, "ann", "exit") == "unmatched_exit"
    expect count(clerk) == 1
  })
}

test "those present are listed by name, until they're taken off the roll" {
  with_server(() => {
    clerk = log_in("admin")
    for (id, name) in [("1", "Zoe"), ("2", "de Vries")] {
      _ = enroll(clerk, id, name, id)
      _ = swipe_by_hand(clerk, id, "entry")
    }

    expect clerk.get("/chamber").text_at("present.0.name") == "de Vries"
    expect clerk.delete("/members/2").status() == 204
    expect clerk.get("/chamber").text_at("present.0.name") == "Zoe"
    expect count(clerk) == 1 and clerk.get("/members").int_at("members.size") == 1
    expect clerk.post("/members/2/swipes", `{"direction":"entry"}`).status() == 404
  })
}
