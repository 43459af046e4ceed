import server/scenarios { kill, wait }
import ./scenes {
  add_account, enroll, last_rows, mark_all, marked, present, send_swipe, start_roll_call, status,
  swipe_by_hand, with_server,
}

with scenarios

test "marks move nobody, write nothing in the record, and may be repeated" {
  with_server(() => {
    (_, clerk, _) = start_roll_call()
    expect clerk.get("/roll-call").text_at("started_at").starts_with("2027-03-01T09:00:00")
    mark_all(clerk, ["ed", "ann", "di", "ed"])
    expect marked(clerk) == ["ann", "di", "ed"]
    for id in ["di", "di", "bo"] { expect clerk.delete("/roll-call/marks/{id}").status() == 204 }
    expect marked(clerk) == ["ann", "ed"]
    expect present(clerk) == ["ann", "bo", "cy"]
    expect clerk.get("/chamber").json_at("roll_call") == "true"
    expect last_rows(clerk, 1) == ["09:00:00|roll_call_started||||clerk|3|3|"]
  })
}

test "any entry marks its member and any exit unmarks them, but only during a roll call" {
  with_server(() => {
    (_, clerk, door) = start_roll_call()
    mark_all(clerk, ["ed"])
    expect swipe_by_hand(clerk, "ed", "exit") == "unmatched_exit"
    expect swipe_by_hand(clerk, "ann", "entry") == "already_in"
    for badge in ["DI", "X1"] { _ = send_swipe(door, badge, "entry") }
    expect marked(clerk) == ["ann", "di"]

    _ = clerk.post("/roll-call/cancel", "")
    _ = send_swipe(door, "ED", "entry")
    _ = clerk.post("/roll-call", "")
    expect marked(clerk) == []
  })
}

test "a roll call goes on through a new name or badge, and any change of status" {
  with_server(() => {
    (_, clerk, door) = start_roll_call()
    mark_all(clerk, ["ed"])
    _ = enroll(clerk, "ed", "Edda", "EDDA")
    _ = send_swipe(door, "CY", "exit")
    wait(5m)
    expect status(clerk) == "suspended"
    _ = send_swipe(door, "CY", "entry")
    for action in ["resume", "adjourn", "open"] {
      expect clerk.post("/sitting/{action}", "").status() == 204
    }

    expect marked(clerk) == ["cy", "ed"]
  })
}

// The ticket's case 5.
test "a roll call outlasts a crash, and canceling it moves nobody" {
  with_server(() => {
    (admin, clerk, _) = start_roll_call()
    mark_all(clerk, ["ann", "ed"])
    _ = clerk.delete("/members/ed")
    _ = enroll(clerk, "ed", "Ed", "ED")
    kill()
    scenarios.start([])
    expect marked(clerk) == ["ann"]
    expect clerk.post("/roll-call", "").status() == 409
    for method in ["PUT", "DELETE"] {
      expect clerk.call(method, "/roll-call/marks/zed", "").status() == 404
    }

    officer = add_account(admin, "officer", "officer")
    expect officer.get("/roll-call").status() == 403
    expect officer.put("/roll-call/marks/bo", "").status() == 403

    expect clerk.post("/roll-call/cancel", "").status() == 204
    expect present(clerk) == ["ann", "bo", "cy"]
    expect clerk.get("/chamber").json_at("roll_call") == "false"
    expect last_rows(clerk, 1) == ["09:00:00|roll_call_cancelled||||clerk|3|3|"]
    for (method, path) in [
      ("GET", "/roll-call"),
      ("PUT", "/roll-call/marks/ann"),
      ("PUT", "/roll-call/marks/zed"),
      ("DELETE", "/roll-call/marks/ann"),
      ("POST", "/roll-call/cancel"),
    ] {
      expect clerk.call(method, path, "").status() == 409
    }

    expect clerk.post("/roll-call", "").status() == 204 and marked(clerk) == []
  })
}
