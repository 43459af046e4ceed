import server/scenarios { power_loss, start, wait }
import ./scenes { log_in, open_sitting, send_swipe, set_seats, status, with_server }

with scenarios

test "a sitting opens only with a quorum, and no bell rings outside one" {
  with_server(() => {
    expect log_in("admin").post("/sitting/open", "").text_at("error") == "no_orders"
    (admin, door) = open_sitting()
    expect admin.post("/sitting/open", "").text_at("error") == "not_adjourned"
    expect admin.post("/sitting/adjourn", "").status() == 204
    expect admin.post("/sitting/adjourn", "").text_at("error") == "no_sitting"

    _ = send_swipe(door, "ANN", "exit")
    expect status(admin) == "adjourned"
    expect admin.post("/sitting/open", "").text_at("error") == "no_quorum"
  })
}

test "the bell rings while the count is below quorum, and each drop gets a whole period" {
  with_server(() => {
    (admin, door) = open_sitting()
    _ = send_swipe(door, "ANN", "exit")
    expect status(admin) == "bell"
    wait(239s)
    expect 0 < admin.get("/chamber").int_at("bell.remaining_ms") <= 1000
    _ = send_swipe(door, "CY", "entry")
    expect status(admin) == "sitting"

    _ = send_swipe(door, "CY", "exit")
    wait(239s)
    expect status(admin) == "bell"
  })
}

test "a bell that runs out suspends the sitting until the clerk resumes it" {
  with_server(() => {
    (admin, door) = open_sitting()
    _ = send_swipe(door, "ANN", "exit")
    wait(200s)
    _ = send_swipe(door, "BO", "exit")  // A further drop doesn't restart the bell.
    expect admin.post("/sitting/resume", "").text_at("error") == "not_suspended"
    wait(40s)
    expect status(admin) == "suspended"
    expect admin.post("/sitting/resume", "").text_at("error") == "no_quorum"

    for badge in ["ANN", "BO"] { _ = send_swipe(door, badge, "entry") }
    expect status(admin) == "suspended"
    expect admin.post("/sitting/resume", "").status() == 204
    expect status(admin) == "sitting"
  })
}

test "new figures and a removed member can start or stop the bell" {
  with_server(() => {
    (admin, _) = open_sitting()
    _ = set_seats(admin, 5, 0)
    expect status(admin) == "bell"
    _ = set_seats(admin, 5, 1)
    expect status(admin) == "sitting"
    _ = admin.delete("/members/ann")
    expect status(admin) == "bell"
  })
}

test "a bell keeps its deadline through a power failure" {
  with_server(() => {
    (admin, door) = open_sitting()
    _ = send_swipe(door, "ANN", "exit")
    ends = admin.get("/chamber").text_at("bell.ends")
    power_loss()
    wait(100s)
    start([])
    expect admin.get("/chamber").text_at("bell.ends") == ends

    power_loss()
    wait(140s)
    start([])
    _ = send_swipe(door, "ANN", "entry")
    expect status(admin) == "suspended"
  })
}
