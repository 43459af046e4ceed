import server/scenarios { TestClient, kill, move_clock, start, wait }
import ./scenes { add_account, enroll, log_in, open_sitting, rows, send_swipe, with_server }

with scenarios

// Each row of a day's record, with its cells joined by bars.
fn lines(client: TestClient, day: Str) -> List<Text> {
  rows(client, day).map(row => "{row.number}|{row.time}|{row.summary()}")
}

test "the record has the day's attendance and bells, in order" {
  with_server(() => {
    (admin, door) = open_sitting()
    wait(1m)
    for (badge, direction) in [("CY", "exit"), ("X1", "entry"), ("BO", "entry"), ("ANN", "exit")] {
      _ = send_swipe(door, badge, direction)
    }

    wait(1m)
    _ = send_swipe(door, "ANN", "entry")
    _ = admin.delete("/members/bo")

    // The suspension is dated at the bell's end, though the server was down then.
    kill()
    wait(10m)
    start([])
    _ = send_swipe(door, "DI", "entry")
    for action in ["resume", "adjourn"] { _ = admin.post("/sitting/{action}", "") }

    journal_clerk = add_account(admin, "journal", "officer")
    expect lines(journal_clerk, "2027-03-01").join("\n").replace("2027-03-01T", "") == """
      1|09:00:00+00:00|orders_set||||admin|0|2|4 seats, 0 vacant, quorum 1/2, bell 240 s
      2|09:00:00+00:00|enrolled||ann|Ann|admin|0|2|
      3|09:00:00+00:00|enrolled||bo|Bo|admin|0|2|
      4|09:00:00+00:00|enrolled||cy|Cy|admin|0|2|
      5|09:00:00+00:00|enrolled||di|Di|admin|0|2|
      6|09:00:00+00:00|entered||ann|Ann|North|1|2|
      7|09:00:00+00:00|entered||bo|Bo|North|2|2|
      8|09:00:00+00:00|opened||||admin|2|2|
      9|09:01:00+00:00|unmatched_exit|yes|cy|Cy|North|2|2|
      10|09:01:00+00:00|unknown_badge|yes|||North|2|2|entry
      11|09:01:00+00:00|already_in||bo|Bo|North|2|2|
      12|09:01:00+00:00|left||ann|Ann|North|1|2|
      13|09:01:00+00:00|bell_started|||||1|2|until 09:05:00+00:00
      14|09:02:00+00:00|entered||ann|Ann|North|2|2|
      15|09:02:00+00:00|quorum_restored|||||2|2|
      16|09:02:00+00:00|member_removed||bo|Bo|admin|1|2|
      17|09:02:00+00:00|bell_started|||||1|2|until 09:06:00+00:00
      18|09:06:00+00:00|suspended|||||1|2|
      19|09:12:00+00:00|entered||di|Di|North|2|2|
      20|09:12:00+00:00|resumed||||admin|2|2|
      21|09:12:00+00:00|adjourned||||admin|2|2|
      """
  })
}

test "a day runs from midnight to midnight in the chamber's time zone" {
  with_server(() => {
    kill()
    start(["TIME_ZONE=Pacific/Auckland"])  // It's 22:00 there.
    admin = log_in("admin")
    move_clock(119m)
    _ = enroll(admin, "ann", "Ann", "B1")
    move_clock(1m)
    _ = enroll(admin, "bo", "Bo", "B2")
    expect lines(admin, "2027-03-01") == ["1|2027-03-01T23:59:00+13:00|enrolled||ann|Ann|admin|0||"]
    expect lines(admin, "2027-03-02") == ["2|2027-03-02T00:00:00+13:00|enrolled||bo|Bo|admin|0||"]
    expect lines(admin, "0000-01-01").is_empty() and lines(admin, "9999-12-30").is_empty()
    expect admin.get("/record/2027-02-30").status() == 404
  })
}

test "a name can't run as a formula" {
  with_server(() => {
    admin = log_in("admin")
    _ = enroll(admin, "ann", "=1+1, \"Ann\"", "B1")
    expect rows(admin)[0].member == "'=1+1, \"Ann\""
  })
}

test "only a clerk is shown the code of a badge that was tried before it was issued" {
  with_server(() => {
    (admin, door) = open_sitting()
    _ = send_swipe(door, "NEW-BADGE", "entry")
    _ = enroll(admin, "eve", "Eve", "NEW-BADGE")
    for (role, detail) in [("officer", "entry"), ("clerk", "entry with badge NEW-BADGE")] {
      expect lines(add_account(admin, role, role), "2027-03-01")[8]
        == "9|2027-03-01T09:00:00+00:00|unknown_badge|yes|||North|2|2|{detail}"
    }
  })
}

test "a member id with a digit gets a ', unless it's a plain number that a spreadsheet keeps" {
  with_server(() => {
    admin = log_in("admin")
    cells: List<Text> = [
      "ann", "0", "1001", "12345678901", "'123456789012", "'007", "'m1", "'3-4", "'1E5", "'-1",
      "'-a", "'true", "'FALSE",
    ]
    for i, cell in cells { _ = enroll(admin, cell.trim_prefix("'"), "Ann", "B{i}") }
    expect rows(admin).map(row => row.member_id) == cells
  })
}
