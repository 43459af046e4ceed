import server/scenarios { TestClient, set_disk_fault, wait }
import ./scenes {
  count, expect_warning_of, mark_all, send_swipe, sit_without_ed, status, swipe_by_hand,
  with_server,
}

with scenarios

// Sends these swipes while the disk is full, and then waits until the store has found room again.
fn refuse(door: TestClient, badges: [Str], direction: Str) {
  set_disk_fault(:full)
  for badge in badges { expect send_swipe(door, badge, direction).status() == 507 }
  set_disk_fault(:ok)
  wait(2s)
}

test "the pages warn until each member whose swipe was refused has swiped again" {
  with_server(() => {
    (_, clerk, door) = sit_without_ed()
    refuse(door, ["DI", "CY"], "exit")
    expect send_swipe(door, "ANN", "entry").text_at("outcome") == "already_in" and count(clerk) == 4
    expect_warning_of(clerk, ["Cy (cy)", "Di (di)"])

    expect send_swipe(door, "DI", "exit").text_at("outcome") == "left" and count(clerk) == 3
    expect_warning_of(clerk, ["Cy (cy)"])

    expect swipe_by_hand(clerk, "cy", "exit") == "left"
    expect count(clerk) == 2 and status(clerk) == "bell"
    expect_warning_of(clerk, [])
  })
}

test "a roll call ends the warning only if it started after the refusal, and is closed" {
  with_server(() => {
    (_, clerk, door) = sit_without_ed()
    _ = clerk.post("/roll-call", "")
    mark_all(clerk, ["ann", "bo", "cy", "di"])
    refuse(door, ["DI"], "exit")
    for path in ["/roll-call/close", "/roll-call", "/roll-call/cancel", "/roll-call"] {
      expect clerk.post(path, "").status() == 204 and count(clerk) == 4
      expect_warning_of(clerk, ["Di (di)"])
    }

    mark_all(clerk, ["ann", "bo", "cy"])
    expect clerk.post("/roll-call/close", "").status() == 204 and count(clerk) == 3
    expect_warning_of(clerk, [])
  })
}

test "only a member's swipe raises the warning, and removing them ends it" {
  with_server(() => {
    (_, clerk, door) = sit_without_ed()
    set_disk_fault(:full)
    expect send_swipe(door, "NOBODY", "entry").status() == 507
    stranger = scenarios.anonymous().with_header("authorization", "Bearer wrong")
    expect send_swipe(stranger, "ANN", "exit").status() == 401
    expect send_swipe(door, "ANN", "out").status() == 400
    expect_warning_of(clerk, [])

    refuse(door, ["ED"], "entry")
    expect_warning_of(clerk, ["Ed (ed)"])
    expect clerk.delete("/members/ed").status() == 204
    expect_warning_of(clerk, [])
  })
}
