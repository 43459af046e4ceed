import tasks
import server/scenarios { anonymous, kill, set_disk_fault, start, wait }
import ./scenes {
  add_account, count, enroll, log_in, open_sitting, send_swipe, status, swipe_by_hand, with_server,
}

with scenarios

test "those present are listed by name, until they're taken off the roll" {
  with_server(() => {
    clerk = log_in("admin")
    for (id, name) in [("1", "Zoe"), ("2", "de Vries")] {
      _ = enroll(clerk, id, name, id)
      _ = swipe_by_hand(clerk, id, "entry")
    }

    expect clerk.get("/chamber").text_at("present.0.name") == "de Vries"
    expect clerk.delete("/members/2").status() == 204
    expect clerk.get("/chamber").text_at("present.0.name") == "Zoe"
    expect count(clerk) == 1 and clerk.get("/members").int_at("members.size") == 1
    expect clerk.post("/members/2/swipes", `{"direction":"entry"}`).status() == 404
  })
}

test "the board shows who is present, the count against the quorum, and the bell" {
  with_server(() => {
    (admin, door) = open_sitting()
    screen = add_account(admin, "screen", "board")
    _ = enroll(admin, "bo", "<b>Bo</b>", "BO")
    quorate = screen.get("/board").body
    expect quorate.contains("<ul><li>&lt;b&gt;Bo&lt;/b&gt;</li><li>Ann</li></ul>")
    expect quorate.contains("<strong>2</strong> present<br>Quorum of 2 met")

    _ = send_swipe(door, "ANN", "exit")
    wait(30s)
    ringing = screen.get("/board").body
    expect ringing.contains("1 short of a quorum of 2") and ringing.contains(">3:30<")
    expect not ringing.contains("Ann")

    wait(210s + 50ms)  // The suspension takes a moment to save.
    expect screen.get("/board").contains("Sitting suspended")
  })
}

test "a browser is asked to log in, and then shown the chamber" {
  with_server(() => {
    var browser = anonymous().with_header("accept", "text/html,*/*;q=0.8").with_cookies()
    form = browser.get("/")
    expect form.status() == 401 and form.contains("Please log in.")
    expect browser.post("/login", "name=admin&password=guess").contains("Wrong name")
    expect browser.post("/login", "name=admin&password=admin+password").contains("Not sitting")
  })
}

test "a page is told of each swipe, and of a suspension that no request causes" {
  with_server(() => {
    (admin, door) = open_sitting()
    live = add_account(admin, "screen", "board").stream("/events")
    expect live.read_for(5s).size == 1  // One is sent at once.
    for (badge, direction) in [("CY", "exit"), ("ANN", "exit")] {
      _ = send_swipe(door, badge, direction)
      expect live.read_for(1s).size == 1
    }

    expect live.read_for(238s).is_empty()
    expect live.read_for(2s).size == 1
    expect admin.get("/board").contains("Sitting suspended")
  })
}

test "only the clerks are told of a mark, and everyone of a roll call's end" {
  with_server(() => {
    (admin, clerk, _) = scenes.sit_in_roll_call()
    (other_clerk, speaker) =
      (admin.stream("/events"), add_account(admin, "speaker", "officer").stream("/events"))
    _ = (other_clerk.read_for(1s), speaker.read_for(1s))
    for method in ["PUT", "DELETE"] {
      _ = clerk.call(method, "/roll-call/marks/ed", "")
      expect other_clerk.read_for(1s).size == 1 and speaker.read_for(1s).is_empty()
    }

    _ = clerk.post("/roll-call/cancel", "")
    expect other_clerk.read_for(1s).size == 1 and speaker.read_for(1s).size == 1
  })
}

test "no suspension is shown while the swipe that prevents it is being saved" {
  with_server(() => {
    (admin, door) = open_sitting()
    _ = send_swipe(door, "ANN", "exit")
    wait(239s)
    set_disk_fault(:slow(3s))
    (outcome, shown_meanwhile) = tasks.all(
      () => send_swipe(door, "ANN", "entry").text_at("outcome"),
      () => {
        wait(2s)
        admin.get("/board").body
      },
    )

    expect shown_meanwhile.contains("<h1>Quorum bell</h1>") and shown_meanwhile.contains(">0:00<")
    expect outcome == "entered" and status(admin) == "sitting"
  })
}
