import server/scenarios { anonymous, move_clock }
import ./scenes { add_account, open_sitting, send_swipe, set_seats, with_server }

with scenarios

test "the Speaker sees the bell, who is in and out, and today's flags" {
  with_server(() => {
    (admin, door) = open_sitting()
    speaker = add_account(admin, "speaker", "officer")
    for badge in ["ANN", "CY", "X1"] { _ = send_swipe(door, badge, "exit") }
    shown = speaker.get("/speaker").body
    expect shown.contains(">4:00<") and shown.contains("1 short of a quorum of 2")
    expect shown.contains("Present (1)</h2><ul><li>Bo, since 09:00</li></ul>")
    expect shown.contains("Absent (3)</h2><ul><li>Ann</li><li>Cy</li><li>Di</li></ul>")
    expect shown.contains(
      "<li>09:00 Unknown badge (North)</li><li>09:00 Cy: exit without an entry (North)</li></ul>"
    )
    expect shown.contains(`href="/record/2027-03-01"`)

    move_clock(24h)
    next_day = speaker.get("/speaker").body
    expect next_day.contains("Bo, since 1 Mar 09:00") and not next_day.contains("North")
  })
}

test "the Speaker is warned if the roll doesn't match the filled seats" {
  with_server(() => {
    (admin, _) = open_sitting()
    expect not admin.get("/speaker").contains("on the roll")
    _ = set_seats(admin, 4, 1)
    expect admin.get("/speaker").contains("Members on the roll: 4. Filled seats: 3.")
  })
}

test "logging in leads to the Speaker's page, except for the chamber's screen" {
  with_server(() => {
    (admin, _) = open_sitting()
    for (role, path) in [("officer", "/speaker"), ("board", "/board")] {
      _ = add_account(admin, role, role)
      var browser = anonymous().with_header("accept", "text/html").with_cookies()
      expect browser.post("/login", "name={role}&password={role}+password").status() == 200
      expect browser.path == path
    }
  })
}

test "flags that were dated by a fast clock don't hide today's" {
  with_server(() => {
    (admin, door) = open_sitting()
    move_clock(48h)
    for _ in 0..20 { _ = send_swipe(door, "X1", "entry") }
    move_clock(0h - 48h)
    _ = send_swipe(door, "CY", "exit")
    expect admin.get("/speaker").body
      .contains(`<ul class="wide"><li>09:00 Cy: exit without an entry (North)</li></ul>`)
  })
}

type Hours = Int where -30 <= it <= 30
type Flags = Int where 0 <= it <= 12

// The clock is set forward or back, and then some unknown badges are swiped.
data Burst { clock_change: Hours, flags: Flags }
type Bursts = List<Burst> where it.size <= 5

test "the Speaker's flags are the last 20 in the record that the page links to" (bursts: Bursts) {
  set_time_limit(120s)
  with_server(() => {
    (admin, door) = open_sitting()
    for burst in bursts {
      move_clock(1h * burst.clock_change)
      for _ in 0..burst.flags { _ = send_swipe(door, "X1", "entry") }
    }

    page = admin.get("/speaker").body
    record = scenes.rows(admin, day: between(page, `<a href="/record/`, `"`))
    flagged = record.filter(row => row.flagged == "yes").last_items(20).reversed()
    expect between(page, `<ul class="wide">`, "</ul>")
      == flagged
        .map(row => "<li>{scenes.time_of_day(row.time)[..5]} Unknown badge (North)</li>")
        .join("")
  })
}

fn between(text: Str, before: Str, after: Str) -> Text {
  (text.cut_text(before).1 else panic("the page has that part")).cut_text(after).0
}
