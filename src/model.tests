// Compares the server with a plain model, which is written from the spec and calls none of its
// code.
//
// The model counts whole minutes from 09:00. A pause is two and a bell an odd number, so the
// moments that requests take never decide a race with the bell's end. state.tests has those.
import json
import random
import server/scenarios { Reply, TestClient, move_clock, power_loss, set_disk_fault, start }
import ./scenes { enroll, open_sitting, send_swipe, with_server }

with scenarios

type Who = ann | bo | cy | di

// At first each member has the badge with their name, and nobody has the spare.
type Badge = ann | bo | cy | di | spare

fn Badge.code(self) -> Text { @name.upper_ascii() }

type Way = entry | exit

table Share  | numerator: Int | denominator: Int {
  half       | 1              | 2
  third      | 1              | 3
  two_thirds | 2              | 3
  whole      | 1              | 1
}

table BellLength | minutes: Int {
  short          | 1
  medium         | 3
  long           | 5
}

table Shift | minutes: Int {
  forward   | 10
  back      | -10
}

type Seats = Int where 1 <= it <= 6
type Vacancies = Int where 0 <= it <= 2
data Figures { seats: Seats, vacancies: Vacancies, share: Share, bell: BellLength }

type Step =
  | swipe(Badge, Way)
  | swipe_by_hand(Who, Way)
  | undo(Who)
  | figures(Figures)
  | put_member(Who, Badge)
  | remove_member(Who)
  | open
  | resume
  | adjourn
  | start_roll_call
  | mark(Who)
  | unmark(Who)
  | close_roll_call
  | cancel_roll_call
  | pause
  | pause_unnoticed  // The disk is full, so the timer has saved nothing when the next step comes.
  | refused_swipe(Badge, Way)  // as such a pause begins
  | refused_swipe_by_hand(Who, Way)
  | change_clock(Shift)  // and then pause
  | power_cut

type Steps = List<Step> where it.size <= 24

const pause_minutes = 2
const first_figures: Figures = Figures { seats: 4, vacancies: 0, share: :half, bell: :medium }

// It changes with the badge, so that the record has to give the name as it was then.
fn name_for(who: Who, badge: Badge) -> Text { "{who.name} with {badge.name}" }

fn clock(minute: Int) -> Text {
  "2027-03-01T{(9 + minute.floor_div(60)).zero_pad(2)}:{minute.floor_mod(60).zero_pad(2)}"
}

// ## The model

data Person { who: Who, name: Text, badge: Badge, in_since: Int? = none }

// A swipe that can be undone, and how its member stood just before it.
data Slip { who: Who, way: Way, in_since: Int?, was_marked: Bool }

// It starts as `compare` sets the server up. `rows` is what the record should gain.
data Model {
  roll: List<Person> = [
    Person { who: :ann, name: "Ann", badge: :ann, in_since: 0 },
    Person { who: :bo, name: "Bo", badge: :bo, in_since: 0 },
    Person { who: :cy, name: "Cy", badge: :cy },
    Person { who: :di, name: "Di", badge: :di },
  ],
  figures: Figures = first_figures,
  status: Text = "sitting",
  is_calling_roll: Bool = false,
  marked: Set<Who> = Set(),
  slips: List<Slip> = [],
  unaccounted: Set<Who> = Set(),
  refused_since_call: Set<Who> = Set(),  // since the latest roll call started
  minute: Int = 0,
  bell_ends: Int = 0,
  is_timer_late: Bool = false,  // The last row is a suspension that may not be saved yet.
  rows: List<Text> = [],
}

fn Model.inside(self) -> List<Person> { @roll.filter(person => person.in_since is not none) }

fn Model.quorum(self) -> Int {
  filled = @figures.seats - @figures.vacancies
  var quorum = 0
  while quorum * @figures.share.denominator < filled * @figures.share.numerator { quorum += 1 }
  quorum
}

fn Model.is_quorate(self) -> Bool { @inside().size >= @quorum() }

// Every cell of a row but its number.
fn Model.write(edit self, event: Str, by: Str = "", person: Person? = none, detail: Str = "") {
  flag = if event == "unmatched_exit" or event == "unknown_badge" { "yes" } else { "" }
  member = if person is some(known) { "{known.who.name}|{known.name}" } else { "|" }
  @is_timer_late = false
  @rows.push("{clock(@minute)}|{event}|{flag}|{member}|{by}|{@inside().size}|{@quorum()}|{detail}")
}

fn Model.events_since(self, before: Model) -> List<Text> {
  @rows[before.rows.size..].map(row => {
    [_time, event, ..] = row.split('|').list() else panic("a row has an event")
    copy event
  })
}

fn Model.swipe(edit self, at: Int, way: Way, by: Str) -> Text {
  was_in = @roll[at].in_since is not none
  outcome = if way is :entry {
    if was_in { "already_in" } else { "entered" }
  } else {
    if was_in { "left" } else { "unmatched_exit" }
  }

  @slips.retain(slip => slip.who != @roll[at].who)
  _ = @unaccounted.swap_remove(@roll[at].who)
  @roll[at].in_since = if way is :entry { some(@roll[at].in_since else @minute) } else { none }
  _ = @mark(@roll[at].who, is_marked: way is :entry)
  @write(outcome, by, @roll[at])
  outcome
}

fn Model.refuse(edit self, who: Who?) -> Text {
  if who is some(member) {
    @unaccounted.add(member)
    @refused_since_call.add(member)
  }

  @act(:pause_unnoticed)
}

fn Model.mark(edit self, who: Who, is_marked: Bool) -> Text {
  if not @is_calling_roll { return "409" }
  if not @roll.any(person => person.who == who) { return "404" }
  if is_marked { @marked.add(who) } else { _ = @marked.swap_remove(who) }
  "204"
}

fn Model.call_roll(edit self) {
  were_in = @inside().map(person => person.who)
  for edit person in @roll {
    person.in_since = if @marked.has(person.who) {
      some(person.in_since else @minute)
    } else {
      none
    }
  }

  for person in @roll.sorted_by(person => person.who.name) {
    is_in = @marked.has(person.who)
    detail = if is_in == were_in.has(person.who) { "" } else { "corrected" }
    @write(if is_in { "called_present" } else { "called_absent" }, "admin", person, detail)
  }
}

fn Model.run_sitting(edit self, is_allowed: Bool, status: Str, event: Str) -> Text {
  if not is_allowed { return "409" }
  @status = status
  @write(event, "admin")
  "204"
}

// Returns a swipe's outcome, or else the response's status.
fn Model.act(edit self, step: Step) -> Text {
  match step {
    :swipe(badge, way) => {
      if @roll.find_where(person => person.badge == badge) is some(at) {
        return @swipe(at, way, "North")
      }

      @write("unknown_badge", "North", detail: "{way.name} with badge {badge.code()}")
      "unknown_badge"
    }
    :swipe_by_hand(who, way) => {
      at = @roll.find_where(person => person.who == who) else return "404"
      slip = Slip { who, way, in_since: @roll[at].in_since, was_marked: @marked.has(who) }
      outcome = @swipe(at, way, "admin")
      if outcome == "entered" or outcome == "left" { @slips.push(slip) }
      outcome
    }
    :refused_swipe(badge, _) => @refuse(@roll.first_where(person => person.badge == badge)?.who)
    :refused_swipe_by_hand(who, _) => @refuse(@roll.first_where(person => person.who == who)?.who)
    :undo(who) => {
      at = @roll.find_where(person => person.who == who) else return "404"
      slip = @slips.remove(@slips.find_where(each_slip => each_slip.who == who) else return "409")
      @roll[at].in_since = slip.in_since
      _ = @mark(who, slip.was_marked)
      @write("swipe_undone", "admin", @roll[at], slip.way.name)
      "204"
    }
    :figures(given) => {
      if given.vacancies >= given.seats { return "400" }
      @figures = given
      share = "{given.share.numerator}/{given.share.denominator}"
      detail = "{given.seats} seats, {given.vacancies} vacant, quorum {share}, bell {given.bell.minutes * 60} s"
      @write("orders_set", "admin", detail: detail)
      "200"
    }
    :put_member(who, badge) => {
      if @roll.any(other => other.badge == badge and other.who != who) { return "409" }
      earlier = @roll.first_where(other => other.who == who)
      person = Person { who, name: name_for(who, badge), badge, in_since: earlier?.in_since }
      event = if earlier is none { "enrolled" } else { "member_edited" }
      @roll = @roll.filter(other => other.who != who) + [person]
      @write(event, "admin", person)
      "200"
    }
    :remove_member(who) => {
      at = @roll.find_where(person => person.who == who) else return "404"
      person = @roll.remove(at)
      _ = @marked.swap_remove(who)
      @slips.retain(slip => slip.who != who)
      _ = @unaccounted.swap_remove(who)
      @write("member_removed", "admin", person)
      "204"
    }
    :open => @run_sitting(@status == "adjourned" and @is_quorate(), "sitting", "opened")
    :resume => @run_sitting(@status == "suspended" and @is_quorate(), "sitting", "resumed")
    :adjourn => {
      if @status != "adjourned" { @slips = [] }
      @run_sitting(@status != "adjourned", "adjourned", "adjourned")
    }
    :start_roll_call => {
      if @is_calling_roll { return "409" }
      @is_calling_roll = true
      @marked = Set()
      @refused_since_call = Set()
      @slips = []
      @write("roll_call_started", "admin")
      "204"
    }
    :mark(who) => @mark(who, is_marked: true)
    :unmark(who) => @mark(who, is_marked: false)
    :close_roll_call | :cancel_roll_call => {
      if not @is_calling_roll { return "409" }
      @is_calling_roll = false
      @slips = []
      if step is :close_roll_call {
        @call_roll()
        @unaccounted = @unaccounted.intersection(@refused_since_call)
        @write("roll_call_closed", "admin")
      } else {
        @write("roll_call_cancelled", "admin")
      }

      "204"
    }
    :pause | :pause_unnoticed => {
      for _ in 0..pause_minutes {
        @minute += 1
        if @status == "bell" and @minute == @bell_ends {
          @status = "suspended"
          @write("suspended")
          @is_timer_late = true
        }
      }

      if step is :pause { @is_timer_late = false }

      ""
    }
    :change_clock(shift) => {
      @minute += shift.minutes
      @bell_ends += shift.minutes
      if @status == "bell" { @write("clock_changed", detail: "until {clock(@bell_ends)}") }
      @act(:pause)
    }
    :power_cut => {
      @unaccounted = Set()
      ""
    }
  }
}

fn Model.apply(edit self, step: Step) -> Text {
  was_quorate = @is_quorate()
  answer = @act(step)
  if @status == "sitting" and was_quorate and not @is_quorate() {
    @status = "bell"
    @bell_ends = @minute + @figures.bell.minutes
    @write("bell_started", detail: "until {clock(@bell_ends)}")
  } else if @status == "bell" and @is_quorate() {
    @status = "sitting"
    @write("quorum_restored")
  }

  answer
}

// ## The server

fn put_figures(admin: TestClient, given: Figures) -> Reply {
  share = json.object()
    .put("numerator", given.share.numerator)
    .put("denominator", given.share.denominator)
  orders = json.object()
    .put("seats", given.seats)
    .put("vacancies", given.vacancies)
    .object("fraction", share)
  admin.put("/orders", orders.put("bell_seconds", given.bell.minutes * 60).finish())
}

// It ends on a whole minute, so that the moments that requests take never add up to one.
fn pause() {
  scenarios.wait(1m * pause_minutes - 1ms * (scenarios.checkpoint().at % 60_000))
}

// Returns what `Model.act` does.
fn perform(admin: TestClient, door: TestClient, step: Step) -> Text {
  match step {
    :pause => pause()
    :pause_unnoticed | :refused_swipe(_, _) | :refused_swipe_by_hand(_, _) => {
      set_disk_fault(:full, optional: true)
      if step is not :pause_unnoticed { expect send(admin, door, step).status() >= 400 }
      pause()
      set_disk_fault(:ok)
    }
    :change_clock(shift) => {
      move_clock(1m * shift.minutes)
      pause()
    }
    :power_cut => {
      power_loss()
      start([])
    }
    else => {
      reply = scenes.once_there_is_room(() => send(admin, door, step))
      is_swipe = step is :swipe(_, _) | :swipe_by_hand(_, _)
      return if is_swipe and reply.status() == 200 {
        reply.text_at("outcome")
      } else {
        "{reply.status()}"
      }
    }
  }

  ""
}

fn send(admin: TestClient, door: TestClient, step: Step) -> Reply {
  match step {
    :swipe(badge, way) | :refused_swipe(badge, way) => send_swipe(door, badge.code(), way.name)
    :swipe_by_hand(who, way) | :refused_swipe_by_hand(who, way) =>
      admin.post("/members/{who.name}/swipes", json.object().put("direction", way.name).finish())
    :undo(who) => admin.post("/members/{who.name}/swipes/undo", "")
    :figures(given) => put_figures(admin, given)
    :put_member(who, badge) => enroll(admin, who.name, name_for(who, badge), badge.code())
    :remove_member(who) => admin.delete("/members/{who.name}")
    :open => admin.post("/sitting/open", "")
    :resume => admin.post("/sitting/resume", "")
    :adjourn => admin.post("/sitting/adjourn", "")
    :start_roll_call => admin.post("/roll-call", "")
    :mark(who) => admin.put("/roll-call/marks/{who.name}", "")
    :unmark(who) => admin.delete("/roll-call/marks/{who.name}")
    :close_roll_call => admin.post("/roll-call/close", "")
    :cancel_roll_call => admin.post("/roll-call/cancel", "")
    :pause | :pause_unnoticed | :change_clock(_) | :power_cut => panic("that isn't a request")
  }
}

fn to_minute(time: Str) -> Text { time.first_bytes(clock(0).size) }

// The record's rows as `Model.write` has them. They come in order of time, which is also the order
// of their numbers unless the clock was put back.
fn recorded_rows(admin: TestClient, was_put_back: Bool) -> List<Text> {
  var sheet = scenes.rows(admin)
  expect sheet.map(row => row.time).is_sorted()
  if was_put_back { sheet.sort_by(row => row.number) }

  var rows = List<Text>()
  for i, row in sheet {
    expect row.number == i + 1
    detail = if row.detail.strip_prefix("until ") is some(end) {
      "until {to_minute(end)}"
    } else {
      row.detail
    }

    rows.push("{to_minute(row.time)}|{scenes.Row { ..row, detail }.summary()}")
  }

  rows
}

fn expect_chamber(chamber: Reply, model: Model) {
  inside = model.inside().sorted_by(person => person.who.name)
  is_unsaved = model.is_timer_late and chamber.text_at("status") == "bell"
  expect is_unsaved or chamber.text_at("status") == model.status
  expect chamber.int_at("count") == inside.size and chamber.int_at("present.size") == inside.size
  expect chamber.int_at("quorum") == model.quorum()
  expect chamber.json_at("has_quorum") == "{model.is_quorate()}"
  expect chamber.json_at("roll_call") == "{model.is_calling_roll}"
  for i, person in inside {
    expect chamber.text_at("present.{i}.id") == person.who.name
    expect chamber.text_at("present.{i}.name") == person.name
    expect to_minute(chamber.text_at("present.{i}.since")) == person.in_since.map(clock)
  }

  if model.status == "bell" or is_unsaved {
    left = 1ms * chamber.int_at("bell.remaining_ms")
    expect to_minute(chamber.text_at("bell.ends")) == clock(model.bell_ends)
    expect if is_unsaved {
      left == 0s
    } else {
      (left - 1m * (model.bell_ends - model.minute)).abs() < 5s
    }
  } else {
    expect chamber.json_at("bell") == "null"
  }
}

fn expect_warning(admin: TestClient, model: Model) {
  named = model.roll.filter(person => model.unaccounted.has(person.who))
  scenes.expect_warning_of(
    admin,
    named.sorted_by(person => person.who.name).map(person => "{person.name} ({person.who.name})"),
  )
}

fn compare(steps: [Step]) {
  // Reading three pages at each step would be too slow for the other long days.
  has_refusals = steps.any(step => step is :refused_swipe(_, _) | :refused_swipe_by_hand(_, _))
  with_server(() => {
    (admin, door) = open_sitting()
    _ = put_figures(admin, first_figures)
    earlier = recorded_rows(admin, was_put_back: false)
    var model = Model {}
    for step in steps {
      expect perform(admin, door, step) == model.apply(step)
      expect_chamber(admin.get("/chamber"), model)
      if has_refusals { expect_warning(admin, model) }
      if model.is_calling_roll {
        expect scenes.marked(admin) == model.marked.keys().map(who => copy who.name).sorted()
      }
    }

    scenarios.wait(3s)  // for the timer
    expect recorded_rows(admin, steps.has(:change_clock(:back))) == earlier + model.rows
  })
}

// ## The tests

test "the server agrees with a plain model of the chamber" (steps: Steps) {
  set_time_limit(120s)
  compare(steps)
}

fn pick<T: Copy>(edit rng: random.Rng, choices: [T]) -> T { choices[rng.below(choices.size)] }

// The weights keep the chamber near its quorum, and in a sitting for most of the time.
fn draw_step(edit rng: random.Rng) -> Step {
  (who, badge) = (pick(edit rng, Who.all), pick(edit rng, Badge.all))
  way = pick(edit rng, [Way.entry, :entry, :exit])
  match rng.below(42) {
    0..=11 => :swipe(badge, way)
    12..=15 => :swipe_by_hand(who, way)
    16..=19 => :figures(Figures {
      seats: pick<Seats>(edit rng, [1, 2, 3, 4, 5, 6]),
      vacancies: pick<Vacancies>(edit rng, [0, 1, 2]),
      share: pick(edit rng, Share.all),
      bell: pick(edit rng, BellLength.all),
    })
    20..=23 => :put_member(who, badge)
    24 => :remove_member(who)
    25..=27 => :open
    28..=31 => :resume
    32 => :adjourn
    33..=35 => :pause
    36..=38 => :pause_unnoticed
    39..=40 => :change_clock(pick(edit rng, Shift.all))
    else => :power_cut
  }
}

// Short lists seldom get far into a bell. This also checks that its own steps do.
test "the server agrees with the model through a long, busy day" {
  set_time_limit(480s)
  var rng = random.new(1), steps = List<Step>(), model = Model {}, seen = Set<Text>()
  for _ in 0..1_500 {
    step = draw_step(edit rng)
    before = copy model
    _ = model.apply(step)
    steps.push(step)
    for event in model.events_since(before) { seen.add("{event} during {before.status}") }

    if before.status == "bell" and model.status == "bell" {
      if model.figures.bell != before.figures.bell { seen.add("new length during bell") }
      if step is :power_cut { seen.add("power cut during bell") }
    }
  }

  during_bell = [
    "entered", "left", "already_in", "unmatched_exit", "unknown_badge", "enrolled", "member_edited",
    "member_removed", "orders_set", "quorum_restored", "suspended", "adjourned", "new length",
    "power cut", "clock_changed",
  ]

  wanted = during_bell.map(event => "{event} during bell")
    + ["opened during adjourned", "resumed during suspended", "adjourned during suspended"]
  expect wanted.filter(case => not seen.has(case)) == []
  compare(steps)
  compare(steps.filter(step => step is not :change_clock(_)))
}

// Half of these are a roll call's.
fn draw_step_with_roll_calls(edit rng: random.Rng) -> Step {
  who = pick(edit rng, Who.all)
  match rng.below(50) {
    0..=5 => :start_roll_call
    6..=17 => :mark(who)
    18..=19 => :unmark(who)
    20..=23 => :close_roll_call
    24 => :cancel_roll_call
    else => draw_step(edit rng)
  }
}

test "the server agrees with the model through a day of roll calls" {
  set_time_limit(480s)
  var rng = random.new(1), steps = List<Step>(), model = Model {}, seen = Set<Text>()
  for _ in 0..1_500 {
    step = draw_step_with_roll_calls(edit rng)
    before = copy model
    _ = model.apply(step)
    steps.push(step)
    if not before.is_calling_roll { continue }
    if step is :close_roll_call { seen.add("closing from {before.status} to {model.status}") }
    if step is :power_cut { seen.add("power cut") }
    for event in model.events_since(before) { seen.add(event) }
  }

  wanted = [
    "closing from adjourned to adjourned",
    "closing from sitting to sitting",
    "closing from sitting to bell",
    "closing from bell to bell",
    "closing from bell to sitting",
    "closing from suspended to suspended",
    "power cut",
    "entered",
    "left",
    "already_in",
    "unmatched_exit",
    "enrolled",
    "member_edited",
    "member_removed",
    "orders_set",
    "opened",
    "suspended",
    "resumed",
    "adjourned",
    "clock_changed",
    "roll_call_cancelled",
  ]
  expect wanted.filter(case => not seen.has(case)) == []
  compare(steps)
}

// Over half of these are swipes by hand and undos.
fn draw_step_with_undos(edit rng: random.Rng) -> Step {
  who = pick(edit rng, Who.all)
  match rng.below(20) {
    0..=5 => :swipe_by_hand(who, pick(edit rng, Way.all))
    6..=10 => :undo(who)
    11..=14 => draw_step_with_roll_calls(edit rng)
    else => draw_step(edit rng)
  }
}

test "the server agrees with the model through a day of undos" {
  set_time_limit(480s)
  var rng = random.new(1), steps = List<Step>(), model = Model {}, seen = Set<Text>()
  for _ in 0..2_000 {
    step = draw_step_with_undos(edit rng)
    before = copy model
    answer = model.apply(step)
    steps.push(step)
    if step is :undo(_) and answer == "204" {
      seen.add("undo from {before.status} to {model.status}")
      if before.marked != model.marked { seen.add("undo of a mark") }
    }

    for slip in before.slips {
      fate = if model.slips.has(slip) { "outlasts" } else { "ends with" }
      if step is :power_cut { seen.add("{fate} power cut") }
      for event in model.events_since(before) { seen.add("{fate} {event}") }
    }
  }

  changes = [
    "adjourned to adjourned",
    "sitting to sitting",
    "sitting to bell",
    "bell to bell",
    "bell to sitting",
    "suspended to suspended",
  ]
  outlasted = ["power cut", "member_edited", "orders_set", "opened", "suspended", "resumed"]
  ends = [
    "entered", "left", "already_in", "unmatched_exit", "member_removed", "adjourned",
    "roll_call_started", "roll_call_closed", "roll_call_cancelled",
  ]

  wanted = changes.map(change => "undo from {change}")
    + outlasted.map(event => "outlasts {event}")
    + ends.map(event => "ends with {event}")
    + ["undo of a mark"]
  expect wanted.filter(case => not seen.has(case)) == []
  compare(steps)
}

fn draw_step_with_refusals(edit rng: random.Rng) -> Step {
  way = pick(edit rng, Way.all)
  match rng.below(20) {
    0..=2 => :refused_swipe(pick(edit rng, Badge.all), way)
    3 => :refused_swipe_by_hand(pick(edit rng, Who.all), way)
    4..=7 => draw_step_with_undos(edit rng)
    else => draw_step_with_roll_calls(edit rng)
  }
}

test "the pages' warning agrees with the model through a day of refused swipes" {
  set_time_limit(480s)
  var rng = random.new(1), steps = List<Step>(), model = Model {}, seen = Set<Text>()
  for _ in 0..1_000 {
    step = draw_step_with_refusals(edit rng)
    before = copy model
    _ = model.apply(step)
    steps.push(step)
    for who in before.unaccounted {
      fate = if model.unaccounted.has(who) { "outlasts" } else { "ends with" }
      if step is :power_cut { seen.add("{fate} power cut") }
      for event in model.events_since(before) { seen.add("{fate} {event}") }
    }
  }

  either = ["entered", "left", "already_in", "unmatched_exit", "member_removed", "roll_call_closed"]
  outlasted = [
    "unknown_badge", "member_edited", "swipe_undone", "roll_call_started", "roll_call_cancelled",
    "adjourned",
  ]

  wanted = either.flat_map(event => ["outlasts {event}", "ends with {event}"])
    + outlasted.map(event => "outlasts {event}")
    + ["ends with power cut"]
  expect wanted.filter(case => not seen.has(case)) == []
  compare(steps)
}
