import tasks
import server/scenarios { TestClient, set_disk_fault, wait }
import ./scenes {
  count, expect_warning_of, mark_all, send_swipe, sit_without_ed, status, swipe_by_hand,
  with_server,
}

with scenarios

// Sends these swipes while the disk is full, and then waits until the store has found room again.
fn refuse(door: TestClient, badges: [Str], direction: Str) {
  set_disk_fault(:full)
  for badge in badges { expect send_swipe(door, badge, direction).status() == 507 }
  set_disk_fault(:ok)
  wait(2s)
}

test "the pages warn until each member whose swipe was refused has swiped again" {
  with_server(() => {
    (_, clerk, door) = sit_without_ed()
    refuse(door, ["DI", "CY"], "exit")
    expect send_swipe(door, "ANN", "entry").text_at("outcome") == "already_in" and count(clerk) == 4
    expect_warning_of(clerk, ["Cy (cy)", "Di (di)"])

    expect send_swipe(door, "DI", "exit").text_at("outcome") == "left" and count(clerk) == 3
    expect_warning_of(clerk, ["Cy (cy)"])

    expect swipe_by_hand(clerk, "cy", "exit") == "left"
    expect count(clerk) == 2 and status(clerk) == "bell"
    expect_warning_of(clerk, [])
  })
}

type Trouble = nothing | full_disk | failing_disk | slow_disk | reused_key

test "whatever stops a door's swipe, each page either counts it or warns" {
  trouble = each(Trouble.all)
  (badge, member, direction, true_count) =
    each(("ANN", "Ann (ann)", "exit", 1), ("CY", "Cy (cy)", "entry", 3))
  with_server(() => {
    (admin, door) = scenes.open_sitting()
    earlier = door.with_header("idempotency-key", "earlier")
    _ = send_swipe(earlier, "BO", "entry")
    live = admin.stream("/events")
    _ = live.read_for(1s)
    match trouble {
      :nothing | :reused_key => {}
      :full_disk => set_disk_fault(:full)
      :failing_disk => set_disk_fault(:error)
      :slow_disk => set_disk_fault(:slow(3s))
    }

    _ = send_swipe(if trouble is :reused_key { earlier } else { door }, badge, direction)
    _ = send_swipe(earlier, "BO", "entry")  // A retry saves nothing, so it's no sign of recovery.

    is_wrong = count(admin) != true_count
    expect is_wrong == (trouble is not :nothing | :slow_disk)

    var named: List<Text> = if is_wrong { [member] } else { [] }
    if trouble is :failing_disk { named.push("Bo (bo)") }  // Then even his retry is refused.
    expect_warning_of(admin, named.sorted())
    expect live.read_for(2s).size == 1
  })
}

test "a roll call ends the warning only if it started after the refusal, and is closed" {
  with_server(() => {
    (_, clerk, door) = sit_without_ed()
    _ = clerk.post("/roll-call", "")
    mark_all(clerk, ["ann", "bo", "cy", "di"])
    refuse(door, ["DI"], "exit")
    for path in ["/roll-call/close", "/roll-call", "/roll-call/cancel", "/roll-call"] {
      expect clerk.post(path, "").status() == 204 and count(clerk) == 4
      expect_warning_of(clerk, ["Di (di)"])
    }

    mark_all(clerk, ["ann", "bo", "cy"])
    expect clerk.post("/roll-call/close", "").status() == 204 and count(clerk) == 3
    expect_warning_of(clerk, [])
  })
}

test "a roll call that started before a restart doesn't account for a swipe refused after it" {
  with_server(() => {
    (_, clerk, door) = sit_without_ed()
    _ = clerk.post("/roll-call", "")
    mark_all(clerk, ["ann", "bo", "cy", "di"])
    scenarios.kill()
    scenarios.start([])
    refuse(door, ["DI"], "exit")
    expect clerk.post("/roll-call/close", "").status() == 204 and count(clerk) == 4
    expect_warning_of(clerk, ["Di (di)"])
  })
}

test "only a member's swipe raises the warning, and removing them ends it" {
  with_server(() => {
    (_, clerk, door) = sit_without_ed()
    set_disk_fault(:full)
    expect send_swipe(door, "NOBODY", "entry").status() == 507
    stranger = scenarios.anonymous().with_header("authorization", "Bearer wrong")
    expect send_swipe(stranger, "ANN", "exit").status() == 401
    expect send_swipe(door, "ANN", "out").status() == 400
    expect_warning_of(clerk, [])

    refuse(door, ["ED"], "entry")
    expect_warning_of(clerk, ["Ed (ed)"])
    expect clerk.delete("/members/ed").status() == 204
    expect_warning_of(clerk, [])
  })
}

test "a member who is removed and enrolled again starts with no warning, as all do after a restart" {
  with_server(() => {
    (_, clerk, door) = sit_without_ed()
    refuse(door, ["CY", "DI"], "exit")
    _ = clerk.delete("/members/di")
    _ = scenes.enroll(clerk, "di", "Di", "DI")
    _ = scenes.enroll(clerk, "cy", "<Cy>", "NEW")
    expect_warning_of(clerk, ["&lt;Cy&gt; (cy)"])
    scenarios.kill()
    scenarios.start([])
    expect_warning_of(clerk, [])
  })
}

test "a repeat of what was saved before the refusal accounts for nobody" {
  with_server(() => {
    (_, clerk, door) = sit_without_ed()
    send_keyed(clerk, door)
    _ = scenes.enroll(clerk, "di", "Di", "DI")
    _ = clerk.post("/roll-call", "")
    refuse(door, ["DI"], "entry")
    send_keyed(clerk, door)
    expect clerk.post("/roll-call/close", "").status() == 204
    expect_warning_of(clerk, ["Di (di)"])

    _ = clerk.post("/roll-call", "")
    send_keyed(clerk, door)
    expect_warning_of(clerk, ["Di (di)"])
  })
}

// One of each request that can account for Di.
fn send_keyed(clerk: TestClient, door: TestClient) {
  expect send_swipe(door.with_header("idempotency-key", "door"), "DI", "entry").status() == 200
  expect swipe_by_hand(clerk.with_header("idempotency-key", "hand"), "di", "exit") == "left"
  for key, (method, path) in [
    ("POST", "/roll-call"),
    ("POST", "/roll-call/close"),
    ("DELETE", "/members/di"),
  ] {
    expect clerk.with_header("idempotency-key", "{key}").call(method, path, "").status() == 204
  }
}

test "an open page is told when the warning comes, names another member, and goes" {
  with_server(() => {
    (_, clerk, door) = sit_without_ed()
    live = clerk.stream("/events")
    _ = live.read_for(1s)
    for badge in ["CY", "DI"] {
      refuse(door, [badge], "exit")
      expect live.read_for(1s).size == 1
    }

    for badge in ["CY", "DI"] {
      _ = send_swipe(door, badge, "exit")
      expect not live.read_for(2s).is_empty()
    }
  })
}

test "doors and a clerk that act at once account for just their own members" {
  set_time_limit(120s)
  with_server(() => {
    (clerk, door) = scenes.open_sitting()
    refuse(door, ["ANN", "BO", "CY", "DI"], "entry")
    _ = simulate(only: [], () => tasks.map_index(3, i => match i {
      0 => send_swipe(door, "ANN", "entry").status()
      1 => clerk.post("/members/bo/swipes", `{"direction":"entry"}`).status()
      else => clerk.delete("/members/cy").status()
    }))

    expect_warning_of(clerk, ["Di (di)"])
  })
}

test "a swipe that's saved after its badge was replaced doesn't account for the old holder" {
  with_server(() => {
    (_, clerk, door) = sit_without_ed()
    refuse(door, ["DI"], "exit")
    set_disk_fault(:slow(3s))
    (_, outcome) = tasks.all(
      () => scenes.enroll(clerk, "di", "Di", "NEW").status(),
      () => {
        wait(1s)
        send_swipe(door, "DI", "exit").text_at("outcome")
      },
    )

    expect outcome == "unknown_badge"
    expect_warning_of(clerk, ["Di (di)"])
  })
}

type Who = ann | bo
type Report = refused(Who) | saved(Who) | closed

// A report's turn is its place in the list, and `delay` says when it's made.
data Delayed { report: Report, delay: u8 }

test "in whatever order they're reported, just the refusals with nothing later remain" (
  reports: List<Delayed>,
) {
  var ledger = Ledger()
  for i in List.filled_by(reports.size, i => i).sorted_by(i => reports[i].delay) {
    match reports[i].report {
      :refused(who) => ledger.refuse(who.name, i + 1)
      :saved(who) => ledger.account_for(who.name, i + 1)
      :closed => ledger.account_for_all(i + 1)
    }
  }

  for who in Who.all {
    latest = reports.last_where(
      it => it.report is :closed or it.report == :refused(who) or it.report == :saved(who)
    )
    expect ledger.ids().has(who.name) == (latest?.report == :refused(who))
  }
}
