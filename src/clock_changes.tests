// What happens to a bell when the machine's clock is changed.
import random
import tasks
import time
import server/scenarios { TestClient, checkpoint, kill, move_clock, set_disk_fault, start, wait }
import ./scenes {
  count, once_there_is_room, open_sitting, rows, send_swipe, status, time_of_day, with_server,
}

with scenarios

// Ann leaves at 09:00:00, which starts a bell of four minutes. Returns the admin and a door.
fn start_bell() -> (TestClient, TestClient) {
  (admin, door) = open_sitting()
  _ = send_swipe(door, "ANN", "exit")
  (admin, door)
}

// The times of the record's rows for this event.
fn times_of(client: TestClient, event: Str) -> List<Text> {
  rows(client).filter(row => row.event == event).map(row => time_of_day(row.time))
}

fn expect_bell(client: TestClient, left: Str, ends: Str) {
  expect status(client) == "bell"
  expect time_of_day(client.get("/chamber").text_at("bell.ends")) == ends
  for path in ["/board", "/speaker"] { expect client.get(path).body.contains(">{left}<") }
}

test "a clock that's put forward doesn't cut a bell short" {
  with_server(() => {
    (admin, door) = start_bell()
    wait(30s)
    move_clock(10m)
    wait(30s)
    expect_bell(admin, left: "3:00", ends: "09:14:00")

    _ = send_swipe(door, "ANN", "entry")
    expect status(admin) == "sitting"
    expect times_of(admin, "quorum_restored") == ["09:11:00"]
    expect times_of(admin, "suspended") == []
  })
}

test "a restart after the clock was changed doesn't cut a bell short" {
  with_server(() => {
    (admin, _) = start_bell()
    wait(30s)
    move_clock(10m)
    wait(30s)
    kill()
    start([])
    expect_bell(admin, left: "3:00", ends: "09:14:00")

    wait(179s)
    expect status(admin) == "bell"
    wait(1s)
    expect status(admin) == "suspended" and times_of(admin, "suspended") == ["09:14:00"]
    expect admin.get("/record/2027-03-01").body
      .contains("bell_started,,,,,1,2,until 2027-03-01T09:04:00")
  })
}

test "a clock that's put back doesn't drag a bell out" {
  with_server(() => {
    (admin, door) = start_bell()
    wait(30s)
    move_clock(-10m)
    expect_bell(admin, left: "3:30", ends: "08:54:00")

    wait(209s)
    expect status(admin) == "bell"
    wait(1s + 50ms)  // The suspension takes a moment to save.
    expect status(admin) == "suspended" and times_of(admin, "suspended") == ["08:54:00"]

    wait(30s)
    _ = send_swipe(door, "ANN", "entry")
    expect status(admin) == "suspended" and count(admin) == 2
  })
}

test "a bell runs on by the clock while the service is down" {
  with_server(() => {
    (admin, _) = start_bell()
    wait(30s)
    scenarios.send_sigterm()
    wait(5m)
    start([])
    wait(50ms)
    expect status(admin) == "suspended" and times_of(admin, "suspended") == ["09:04:00"]
  })
}

test "swipes that race a change of the clock are in time, even on a slow disk" {
  shift = each(10m, -30s)
  with_server(() => {
    (admin, door) = start_bell()
    wait(200s)
    set_disk_fault(:slow(3s))
    _ = simulate(
      only: [],
      () => tasks.all(
        () => send_swipe(door, "CY", "entry").status(),
        () => move_clock(shift),
        () => send_swipe(door, "DI", "entry").status(),
      ),
    )

    wait(1m)
    expect status(admin) == "sitting" and count(admin) == 3
    expect times_of(admin, "quorum_restored").size == 1 and times_of(admin, "suspended") == []
  })
}

test "a slow disk isn't taken for a change of the clock" {
  with_server(() => {
    (admin, door) = start_bell()
    set_disk_fault(:slow(3s))
    _ = tasks.map_index(4, _ => send_swipe(door, "BO", "entry").status())
    wait(4m)
    expect times_of(admin, "clock_changed") == [] and times_of(admin, "suspended") == ["09:04:00"]
  })
}

test "a bell that starts just after the clock is put back is whole in the record" {
  with_server(() => {
    (admin, _, door) = scenes.sit_without_ed()
    _ = send_swipe(door, "DI", "exit")
    wait(10m - 1ms * (checkpoint().at % 60_000))
    expect send_swipe(door, "BO", "entry").text_at("outcome") == "already_in"
    move_clock(-50s)
    wait(1s)
    _ = send_swipe(door, "ANN", "exit")
    expect time_of_day(admin.get("/chamber").text_at("bell.started")) == "09:09:11"

    wait(241s)
    latest = copy rows(admin).last_items(4)
    expect latest.map(row => "{time_of_day(row.time)} {row.event}")
      == ["09:09:11 left", "09:09:11 bell_started", "09:10:00 already_in", "09:13:11 suspended"]
    expect latest.find_min_by(row => row.number) == 2
  })
}

// ## Any changes of the clock, at any time

// The store's own time stands still through a step back of up to a minute, and follows a larger
// one.
const shifts: List<Duration> = [200ms, 900ms, 2s, 30s, 1m, 61s, 4m, 10m]

type Shift = Int where 0 <= it < shifts.size
type Way = forward | back
type Seconds = Int where 1 <= it <= 250

type Step =
  | pause(Seconds)
  | change_clock(Way, Shift)
  | nudge_clock_often(Way)
  | move_ann  // in if she's out, and out if she's in
  | restart
  | fill_disk  // until the next step that has to save

type Steps = List<Step> where it.size <= 12

// What someone with a stopwatch expects. `shift` is how far the clock has been moved in all, and
// `real_end` is by a clock that never was.
data Witness {
  status: Text = "sitting",
  shift: Duration = 0s,
  real_end: Moment = Moment.epoch(),
  suspensions: List<Moment> = [],
  is_disk_full: Bool = false,
}

fn Witness.time_left(self) -> Duration { @real_end - (Moment.from_ms(checkpoint().at) - @shift) }

fn Witness.change_clock(edit self, way: Way, size: Duration) {
  by = if way is :forward { size } else { -size }
  move_clock(by)
  @shift += by
}

// It never stops within a second of the bell's end, where either status would be right.
fn Witness.pause(edit self, length: Duration) {
  wait(length)
  if @status != "bell" { return }
  if @time_left().abs() <= 1s { wait(2s) }
  if @time_left() < 0s {
    @status = "suspended"
    @suspensions.push(@real_end + @shift)
  }
}

fn Witness.make_room(edit self) {
  if @is_disk_full { set_disk_fault(:ok) }
  @is_disk_full = false
}

fn Witness.perform(edit self, admin: TestClient, door: TestClient, step: Step) {
  match step {
    :pause(seconds) => @pause(1s * seconds)
    :change_clock(way, shift) => @change_clock(way, shifts[shift])
    :nudge_clock_often(way) => for _ in 0..10 {
      @change_clock(way, 200ms)
      @pause(1s)
    }
    :move_ann => {
      @make_room()
      if @status == "sitting" {
        expect once_there_is_room(() => send_swipe(door, "ANN", "exit")).status() == 200
        @status = "bell"
        @real_end = Moment.from_ms(checkpoint().at) - @shift + 4m
      } else {
        expect once_there_is_room(() => send_swipe(door, "ANN", "entry")).status() == 200
        expect admin.post("/sitting/resume", "").status()
          == if @status == "bell" { 409 } else { 204 }
        @status = "sitting"
      }
    }
    :restart => {
      @make_room()
      @pause(5s)
      scenarios.power_loss()
      start([])
    }
    :fill_disk => {
      set_disk_fault(:full, optional: true)
      @is_disk_full = true
    }
  }
}

fn Witness.expect_chamber(self, chamber: scenarios.Reply) {
  if @is_disk_full and @status == "suspended" and chamber.text_at("status") == "bell" {
    expect chamber.int_at("bell.remaining_ms") == 0
    return
  }

  expect chamber.text_at("status") == @status
  if @status == "bell" {
    expect (1ms * chamber.int_at("bell.remaining_ms") - @time_left()).abs() < 1s
    expect (moment_of(chamber.text_at("bell.ends")) - (@real_end + @shift)).abs() < 1s
  }
}

fn moment_of(timestamp: Str) -> Moment {
  time.parse(timestamp) else panic("the server's times parse")
}

fn compare(steps: [Step]) {
  with_server(() => {
    (admin, door) = open_sitting()
    var witness = Witness {}
    for step in [Step.move_ann] + steps + [Step.restart] {
      witness.perform(admin, door, step)
      witness.expect_chamber(admin.get("/chamber"))
    }

    suspensions = rows(admin).filter(row => row.event == "suspended").sorted_by(row => row.number)
    expect suspensions.size == witness.suspensions.size
    for i, row in suspensions {
      expect (moment_of(row.time) - witness.suspensions[i].round_down(1s)).abs() <= 1s
    }
  })
}

test "a bell lasts its length by a stopwatch, whatever is done to the clock" (steps: Steps) {
  set_time_limit(120s)
  compare(steps)
}

// Short lists seldom change the clock both before and after a bell's end.
test "bells last their length through a morning of changes to the clock" {
  set_time_limit(120s)
  var rng = random.new(1)
  compare(List.filled_by(400, _ => {
    way = Way.all[rng.below(2)]
    match rng.below(16) {
      0..=4 => Step.pause(1 + rng.below(250))
      5..=9 => :change_clock(way, rng.below(shifts.size))
      10 => :nudge_clock_often(way)
      11..=13 => :move_ann
      14 => :restart
      else => :fill_disk
    }
  }))
}

test "a suspension that can't be saved yet is dated as the clock read at the bell's end" {
  (before_end, after_end) = (each(Way.all), each(Way.all))
  compare([
    :fill_disk,
    :pause(200),
    :change_clock(before_end, 7),
    :pause(50),
    :change_clock(after_end, 6),
    :pause(10),
    each(Step.move_ann, Step.restart),
  ])
}

// ## The times of everything else

type Act = swipe_ann | swipe_bo_by_hand | undo | enroll | set_orders | call_roll | adjourn_or_open
type Jump = Int where -70_000 <= it <= 70_000  // in milliseconds

data Timed { jump: Jump, act: Act }
type Timeline = List<Timed> where it.size <= 12

fn act_out(admin: TestClient, door: TestClient, act: Act) {
  present = scenes.present(admin)
  match act {
    :swipe_ann => _ = send_swipe(door, "ANN", if present.has("ann") { "exit" } else { "entry" })
    :swipe_bo_by_hand =>
      _ = scenes.swipe_by_hand(admin, "bo", if present.has("bo") { "exit" } else { "entry" })
    :undo => _ = admin.post("/members/bo/swipes/undo", "")
    :enroll => _ = scenes.enroll(admin, "cy", "Cy", "CY")
    :set_orders => _ = scenes.set_seats(admin, 4, 0)
    :call_roll => if admin.post("/roll-call", "").status() == 409 {
      scenes.mark_all(admin, ["ann", "bo"])
      _ = admin.post("/roll-call/close", "")
    }
    :adjourn_or_open => _ = admin.post(
      if status(admin) == "adjourned" { "/sitting/open" } else { "/sitting/adjourn" },
      "",
    )
  }
}

// Every time that's been saved, with what it's the time of. The timer's rows are left out, since
// they aren't written during the act that causes them.
fn saved_times(admin: TestClient) -> List<(Text, Text)> {
  var times = rows(admin)
    .filter(row => row.event != "clock_changed")
    .map(row => ("row {row.number}", copy row.time))
  chamber = admin.get("/chamber")
  for i in 0..chamber.int_at("count") {
    times.push((chamber.text_at("present.{i}.id"), chamber.text_at("present.{i}.since")))
  }

  if chamber.json_at("bell") != "null" { times.push(("bell", chamber.text_at("bell.started"))) }
  if chamber.json_at("roll_call") == "true" {
    times.push(("roll call", admin.get("/roll-call").text_at("started_at")))
  }

  times
}

fn expect_true_times(timeline: [Timed]) {
  with_server(() => {
    move_clock(3h)  // so that it stays in one day
    (admin, door) = open_sitting()
    var known = Set.of(saved_times(admin))
    for step in timeline {
      move_clock(1ms * step.jump)
      began = Moment.from_ms(checkpoint().at)
      act_out(admin, door, step.act)
      ended = Moment.from_ms(checkpoint().at)
      for (what, timestamp) in saved_times(admin) {
        if known.has((what, timestamp)) { continue }
        known.add((what, timestamp))
        earliest = if what.starts_with("row") { began.round_down(1s) } else { began }
        expect earliest <= moment_of(timestamp) <= ended
      }
    }
  })
}

test "each time that's saved is what the clock then showed" (timeline: Timeline) {
  set_time_limit(120s)
  expect_true_times(timeline)
}

test "saved times follow the clock through steps of every size, from a moment to over a minute" {
  set_time_limit(120s)
  var rng = random.new(1)
  expect_true_times(List.filled_by(150, _ => {
    size = [100, 200, 900, 30_000, 60_000, 61_000][rng.below(6)]
    Timed { jump: size * (rng.below(3) - 1), act: Act.all[rng.below(Act.all.size)] }
  }))
}
