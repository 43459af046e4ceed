// These tests break each rule in `State.rules` on purpose. The routes never do, so nothing else
// would notice if a rule were weakened or removed.
import ./orders { Fraction }

const noon = Moment.from_seconds(1_800_014_400)
const bell: Bell = Bell(time_at(noon).reading, 60s)
const ann: Person = Person { id: "ann", name: "Ann" }

// `at` is what the clock would show, had it not been put forward by `shift` since noon.
fn time_at(at: Moment, shift: Duration = 0s) -> Now {
  Now {
    store_time: at + shift,
    reading: Reading { run: 1, clock: at + shift, steady: at },
    earlier: Reading { run: 1, clock: noon, steady: noon },
  }
}

fn stamp_at(at: Moment) -> Stamp { Stamp { now: time_at(at) } }

// A sitting whose quorum is one, with Ann in the chamber.
fn sitting() -> State {
  var state = State {}
  stamp = stamp_at(noon)
  fraction = Fraction { numerator: 1, denominator: 1 }
  state.set_orders(stamp, Orders { seats: 1, vacancies: 0, fraction, bell_seconds: 60 })
  state.enroll(stamp, "ann", Member { name: "Ann", badge: "B1" })
  _ = state.swipe(stamp, "ann", :entry)
  state.open(stamp)
  state
}

// The same, once Ann has left at noon.
fn ringing() -> State {
  var state = sitting()
  _ = state.swipe(stamp_at(noon), "ann", :exit)
  state
}

const no_rule = ""

// The name of the first rule that the edit breaks, or `no_rule`.
fn broken_rule(before: State, at: Moment, make_edit: fn(edit State)) -> Text {
  broken_rule_for("clerk", :clerk, before, time_at(at), make_edit)
}

fn broken_rule_for(
  caller: Str,
  role: Role,
  before: State,
  now: Now,
  make_edit: fn(edit State),
) -> Text {
  var after = copy before, tx = saved_state.fake_tx(caller, now.store_time, role.rank)
  after.times.put(time_key, now)
  make_edit(edit after)
  saved_state.run_rules(before, after, edit tx)
  if tx.broken_rule is some(broken) { "{broken.text()}" } else { no_rule }
}

fn is_allowed(before: State, at: Moment, make_edit: fn(edit State)) -> Bool {
  broken_rule(before, at, make_edit) == no_rule
}

// This writes nothing in the record.
fn State.force(edit self, status: Status, is_ann_present: Bool) {
  @statuses.put(status_key, status)
  if is_ann_present { @present.put("ann", noon) } else { @present.remove("ann") }
}

test "only members on the roll are counted" {
  rule = "only members on the roll are counted"
  expect broken_rule(sitting(), noon, state => state.present.put("eve", noon)) == rule
  expect broken_rule(sitting(), noon, state => state.roll.remove("ann")) == rule
}

// The same as `sitting`, in a roll call with nobody marked.
fn calling() -> State {
  var state = sitting()
  state.start_roll_call(stamp_at(noon))
  state
}

// The same, once Ann is marked.
fn marked() -> State {
  var state = calling()
  state.mark("ann", is_marked: true)
  state
}

test "only members are marked, and only in a roll call" {
  rule = "only members are marked, and only in a roll call"
  expect is_allowed(calling(), noon, state => state.marks.put("ann", ()))
  expect broken_rule(calling(), noon, state => state.marks.put("eve", ())) == rule
  expect broken_rule(sitting(), noon, state => state.marks.put("ann", ())) == rule
  expect rule == broken_rule(marked(), noon, state => {
    state.remove_member(stamp_at(noon), "ann")
    state.marks.put("ann", ())
  })
}

test "each change of the figures is a new revision" {
  rule = "each change of the figures is a new revision"
  orders = sitting().orders else panic("a sitting has orders")
  for bell_seconds in [60, 61] {
    expect rule == broken_rule(sitting(), noon, state => {
      state.set_orders(stamp_at(noon), Orders { ..orders, bell_seconds })
      state.revision = if bell_seconds == 60 {
        state.revision.next(none)
      } else {
        sitting().revision
      }
    })
  }
}

test "nothing in the record is changed or removed" {
  rule = "nothing in the record is changed or removed"
  expect broken_rule(sitting(), noon, state => state.journal.remove((noon, 1))) == rule
  expect rule == broken_rule(sitting(), noon, state => {
    _ = state.journal.update((noon, 1), entry => { entry.count = 9 })
  })
}

const untrue = "each new entry in the record is true"

fn swiped(direction: Direction, outcome: Outcome, member: Person?, badge: Text? = none) -> Event {
  :swiped(Swipe { direction, outcome, member, badge })
}

test "an entry has the true time, number, count and quorum" {
  true_entry = Entry { event: swiped(:entry, :already_in, ann), by: none, count: 1, quorum: 1 }
  for (key, entry, rule) in [
    ((noon, 5), true_entry, no_rule),
    ((noon - 1ms, 5), true_entry, untrue),
    ((noon, 0), true_entry, untrue),
    ((noon, 6), true_entry, untrue),
    ((noon, 5), Entry { ..true_entry, count: 2 }, untrue),
    ((noon, 5), Entry { ..true_entry, quorum: 2 }, untrue),
  ] {
    expect rule == broken_rule(sitting(), noon, state => {
      state.last_entry_number = 5
      state.journal.insert(key, entry)
    })
  }
}

test "an entry goes by the clock, and not by the store's time" {
  now = Now { ..time_at(noon, shift: -50s), store_time: noon }
  for (at, rule) in [(noon - 50s, no_rule), (noon, untrue)] {
    expect rule == broken_rule_for("clerk", :clerk, sitting(), now, state => {
      state.record_at(at, Stamp { now }, swiped(:entry, :already_in, ann))
    })
  }
}

test "the record can't have an event that didn't happen" {
  orders = sitting().orders else panic("a sitting has orders")
  events: List<Event> = [
    swiped(:entry, :entered, ann),
    swiped(:exit, :left, ann),
    swiped(:exit, :unmatched_exit, ann),
    swiped(:exit, :already_in, ann),
    swiped(:entry, :already_in, none),
    swiped(:entry, :already_in, Person { ..ann, name: "Eve" }),
    swiped(:entry, :already_in, ann, badge: "B1"),
    swiped(:entry, :unknown_badge, ann),
    swiped(:exit, :unknown_badge, none, badge: "B1"),
    swiped(:exit, :unknown_badge, none),
    :enrolled(ann),
    :member_edited(Person { ..ann, id: "eve" }),
    :member_removed(ann),
    :orders_set(Orders { ..orders, bell_seconds: 1 }),
    :opened,
    :bell_started(bell),
    :quorum_restored,
    :suspended,
    :resumed,
    :adjourned,
    :clock_changed(bell),
    :roll_call_started,
    :roll_call_cancelled,
    :called(Call { member: ann, is_present: true, is_correction: false }),
    :swipe_undone(Undo { member: ann, direction: :exit }),
  ]

  for event in events {
    expect broken_rule(sitting(), noon, state => state.record(stamp_at(noon), event)) == untrue
  }
}

test "an exit without an entry can't be recorded as anything else" {
  for outcome in Outcome.all {
    rule = broken_rule(ringing(), noon, state => {
      state.record(stamp_at(noon), swiped(:exit, outcome, ann))
    })

    expect rule == if outcome is :unmatched_exit { no_rule } else { untrue }
  }
}

test "a swipe sets its member's mark, and a roll call begins and ends with none" {
  stamp = stamp_at(noon)
  expect untrue == broken_rule(calling(), noon, state => {
    state.record(stamp, swiped(:entry, :already_in, ann))
  })

  expect untrue == broken_rule(sitting(), noon, state => {
    state.start_roll_call(stamp)
    state.mark("ann", is_marked: true)
  })

  expect untrue == broken_rule(marked(), noon, state => {
    state.roll_call = none
    state.record(stamp, :roll_call_cancelled)
  })
}

test "a roll call can't have an earlier one's number" {
  expect untrue == broken_rule(sitting(), noon, state => {
    roll_call = RollCall { started_at: noon, number: state.last_entry_number }
    state.set_roll_call(stamp_at(noon), roll_call, :roll_call_started)
  })
}

test "a suspension that's noticed late is dated at the bell's end" {
  late = bell.ends + 1h
  for (at, rule) in [(bell.ends, no_rule), (late, untrue)] {
    expect rule == broken_rule(ringing(), late, state => {
      state.statuses.put(status_key, :suspended)
      state.record_at(at, stamp_at(late), :suspended)
    })
  }
}

const unrecorded = "each change to the chamber is in the record"

// The same chamber, with no sitting, so that the count can change without a bell.
fn adjourned() -> State {
  var state = sitting()
  state.adjourn(stamp_at(noon))
  state
}

test "nothing in the chamber can change without an entry" {
  renamed = Member { name: "Anne", badge: "B1" }
  expect broken_rule(adjourned(), noon, state => state.present.remove("ann")) == unrecorded
  expect broken_rule(adjourned(), noon, state => state.present.put("ann", noon - 1h)) == unrecorded
  expect broken_rule(adjourned(), noon, state => state.roll.put("ann", renamed)) == unrecorded
  expect unrecorded == broken_rule(adjourned(), noon, state => {
    state.orders = none
    state.revision = state.revision.next(none)
  })

  expect broken_rule(adjourned(), noon, state => { state.last_entry_number = 0 }) == unrecorded
  expect broken_rule(adjourned(), noon, state => state.force(:sitting, true)) == unrecorded
  expect broken_rule(sitting(), noon, state => state.force(:adjourned, true)) == unrecorded
  expect broken_rule(calling(), noon, state => { state.roll_call = none }) == unrecorded
}

test "an entry about one thing doesn't cover another" {
  stamp = stamp_at(noon)
  var chamber = adjourned()
  chamber.enroll(stamp, "bo", Member { name: "Bo", badge: "B2" })
  expect unrecorded == broken_rule(chamber, noon, state => {
    state.present.put("bo", noon)
    _ = state.swipe(stamp, "ann", :entry)
  })

  expect unrecorded == broken_rule(chamber, noon, state => {
    state.present.put("bo", noon)
    state.enroll(stamp, "bo", Member { name: "Bo", badge: "B3" })
  })

  expect unrecorded == broken_rule(sitting(), noon, state => {
    state.force(:ringing(bell), false)
    state.record(stamp, swiped(:exit, :left, ann))
  })
}

const bo: Person = Person { id: "bo", name: "Bo" }

// A roll call outside a sitting. Ann is counted, and only Bo is marked.
fn miscounted() -> State {
  var state = adjourned()
  state.enroll(stamp_at(noon), "bo", Member { name: "Bo", badge: "B2" })
  state.start_roll_call(stamp_at(noon))
  state.mark("bo", is_marked: true)
  state
}

fn State.count_bo_for_ann(edit self) {
  @present.remove("ann")
  @present.put("bo", noon)
}

test "a closing has a true entry for every member, in order" {
  absent = Call { member: ann, is_present: false, is_correction: true }
  present = Call { member: bo, is_present: true, is_correction: true }
  cases: List<(List<Call>, Text)> = [
    ([absent, present], no_rule),
    ([], untrue),
    ([absent], untrue),
    ([present], untrue),
    ([present, absent], untrue),
    ([absent, Call { ..present, is_correction: false }], untrue),
    ([absent, Call { ..present, is_present: false, is_correction: false }], untrue),
    ([absent, Call { ..present, member: Person { ..bo, name: "Eve" } }], untrue),
  ]
  for (calls, rule) in cases {
    expect rule == broken_rule(miscounted(), noon, state => {
      state.count_bo_for_ann()
      for call in calls { state.record(stamp_at(noon), :called(call)) }
      state.set_roll_call(stamp_at(noon), none, :roll_call_closed)
    })
  }
}

test "the record can't have a closing while no roll call is running" {
  expect broken_rule(State {}, noon, state => state.record(stamp_at(noon), :roll_call_closed))
    == untrue
}

test "marks move nobody until the closing, and then they have to" {
  stamp = stamp_at(noon)
  expect broken_rule(miscounted(), noon, state => state.count_bo_for_ann()) == unrecorded
  expect unrecorded == broken_rule(miscounted(), noon, state => {
    state.count_bo_for_ann()
    state.cancel_roll_call(stamp)
  })

  expect "closing a roll call counts just those marked"
    == broken_rule(miscounted(), noon, state => {
      state.mark("ann", is_marked: true)
      state.close_roll_call(stamp)
    })
}

test "a closing at the bell's very end is too late, though the timer hasn't run" {
  for (at, status) in [(bell.ends - 1ms, Status.sitting), (bell.ends, Status.suspended)] {
    var chamber = ringing()
    chamber.start_roll_call(stamp_at(noon))
    chamber.mark("ann", is_marked: true)
    expect is_allowed(chamber, at, state => state.close_roll_call(stamp_at(at)))
    chamber.close_roll_call(stamp_at(at))
    expect chamber.status() == status and chamber.count() == 1
  }
}

// The same as `miscounted`, once the clerk has swiped Ann out by mistake.
fn slipped() -> State {
  var state = miscounted()
  _ = state.swipe(stamp_at(noon), "ann", :exit, is_by_hand: true)
  state
}

// The rule that's broken by undoing that swipe an hour later, and then making this edit.
fn broken_by_undo_and(make_edit: fn(edit State)) -> Text {
  broken_rule(slipped(), noon + 1h, state => {
    state.undo_swipe(stamp_at(noon + 1h), "ann")
    make_edit(edit state)
  })
}

test "an undo puts its member back as they were, uses the swipe up, and moves nobody else" {
  expect broken_by_undo_and(_ => {}) == no_rule
  expect broken_by_undo_and(state => state.present.put("ann", noon + 1h)) == untrue
  expect broken_by_undo_and(state => state.marks.put("ann", ())) == untrue
  expect broken_by_undo_and(state => state.marks.remove("bo")) == untrue
  expect untrue == broken_by_undo_and(state => {
    state.undoable.put("ann", Standing { since: noon, is_marked: false })
  })

  expect untrue == broken_by_undo_and(state => {
    state.record(stamp_at(noon + 1h), :swipe_undone(Undo { member: ann, direction: :entry }))
  })

  expect untrue == broken_rule(slipped(), noon, state => {
    state.present.put("bo", noon)
    state.undo_swipe(stamp_at(noon), "ann")
  })
}

test "only an undo gives a member an earlier time" {
  expect unrecorded == broken_rule(slipped(), noon + 1h, state => {
    _ = state.swipe(stamp_at(noon + 1h), "ann", :entry)
    state.present.put("ann", noon)
  })
}

test "only a member's latest swipe can be undone, and only a clerk's" {
  rule = "only a member's latest swipe can be undone, and only a clerk's"
  (stamp, standing) = (stamp_at(noon), Standing { since: noon, is_marked: false })
  expect rule == broken_rule_for("key:1", :board, sitting(), stamp.now, state => {
    _ = state.swipe(stamp, "ann", :exit, is_by_hand: true)
  })

  expect broken_rule(sitting(), noon, state => state.undoable.put("ann", standing)) == rule
  expect broken_rule(slipped(), noon, state => state.undoable.remove("ann")) == rule
  for (direction, earlier, broken) in [
    (Direction.exit, standing, no_rule),
    (Direction.exit, Standing { ..standing, since: noon - 1h }, rule),
    (Direction.exit, Standing { ..standing, is_marked: true }, rule),
    (Direction.entry, standing, rule),
  ] {
    expect broken == broken_rule(sitting(), noon, state => {
      _ = state.swipe(stamp, "ann", direction)
      state.undoable.put("ann", earlier)
    })
  }

  for act in [Act.swipe, :remove_member, :adjourn, :start, :close, :cancel] {
    var chamber = if act is :close | :cancel { calling() } else { sitting() }
    _ = chamber.swipe(stamp, "ann", :exit, is_by_hand: true)
    expect rule == broken_rule(chamber, noon, state => {
      match act {
        :swipe => { _ = state.swipe(stamp, "ann", :exit) }
        :remove_member => state.remove_member(stamp, "ann")
        :adjourn => state.adjourn(stamp)
        :start => state.start_roll_call(stamp)
        :close => state.close_roll_call(stamp)
        else => state.cancel_roll_call(stamp)
      }

      state.undoable.put("ann", standing)
    })
  }
}

test "an undo at the bell's very end is too late, though the timer hasn't run" {
  for (at, status) in [(bell.ends - 1ms, Status.sitting), (bell.ends, Status.suspended)] {
    var chamber = sitting()
    _ = chamber.swipe(stamp_at(noon), "ann", :exit, is_by_hand: true)
    expect is_allowed(chamber, at, state => state.undo_swipe(stamp_at(at), "ann"))
    chamber.undo_swipe(stamp_at(at), "ann")
    expect chamber.status() == status and chamber.count() == 1
  }
}

const out_of_step = "in a sitting, the bell rings just while there's no quorum"
const out_of_order = "a bell runs its period, and only then suspends"

test "a drop has to start a bell of the set length, and nothing else may" {
  expect is_allowed(sitting(), noon, state => {
    state.force(:ringing(bell), false)
    for event in [swiped(:exit, :left, ann), :bell_started(bell)] {
      state.record(stamp_at(noon), event)
    }
  })

  expect broken_rule(sitting(), noon, state => state.force(:sitting, false)) == out_of_step
  expect broken_rule(sitting(), noon, state => state.force(:ringing(bell), true)) == out_of_step
  expect broken_rule(sitting(), noon, state => state.force(:suspended, false)) == out_of_order

  short = Bell { ..bell, ends: noon + 59s }
  expect broken_rule(sitting(), noon, state => state.force(:ringing(short), false)) == out_of_order
  expect broken_rule(ringing(), noon, state => state.force(:ringing(short), false)) == out_of_order

  really_short = Bell { ..bell, deadline: Bell(time_at(noon).reading, 59s).deadline }
  expect broken_rule(sitting(), noon, state => state.force(:ringing(really_short), false))
    == out_of_order
}

test "a quorum stops the bell before its end, and a suspension comes no sooner than that" {
  last = bell.ends - 1ms
  expect is_allowed(ringing(), last, state => { _ = state.swipe(stamp_at(last), "ann", :entry) })

  expect broken_rule(ringing(), last, state => state.force(:ringing(bell), true)) == out_of_step
  expect broken_rule(ringing(), last, state => state.force(:suspended, false)) == out_of_order
  expect is_allowed(
    ringing(),
    bell.ends,
    state => state.set_status(stamp_at(bell.ends), :suspended, :suspended),
  )
  expect broken_rule(ringing(), bell.ends, state => state.force(:sitting, true)) == out_of_order
}

test "a change can't go by a time that was read before it" {
  expect broken_rule(ringing(), bell.ends, state => {
    _ = state.swipe(stamp_at(noon), "ann", :entry)
  }) == "a change to the chamber reads the time itself"
}

fn broken_rule_in_bell(now: Now, make_edit: fn(edit State)) -> Text {
  broken_rule_for("clerk", :clerk, ringing(), now, make_edit)
}

test "it's the stopwatch that says whether a bell has run out" {
  shift = each(-10m, 10m)
  (early, late) = (time_at(bell.ends - 1ms, shift), time_at(bell.ends, shift))
  expect broken_rule_in_bell(early, state => state.force(:suspended, false)) == out_of_order
  expect broken_rule_in_bell(late, state => state.force(:sitting, true)) == out_of_order
  for (at, rule) in [(bell.ends + shift, no_rule), (bell.ends, untrue)] {
    expect rule == broken_rule_in_bell(late, state => {
      state.statuses.put(status_key, :suspended)
      state.record_at(at, Stamp { now: late }, :suspended)
    })
  }
}

test "a bell's end only moves to follow the clock, and its real end never does" {
  now = time_at(noon + 30s, shift: 10m)
  adjusted = Bell { ..bell, ends: bell.ends + 10m }
  for (moved, rule) in [
    (adjusted, no_rule),
    (Bell { ..adjusted, ends: adjusted.ends + 1s }, out_of_order),
    (Bell { ..adjusted, started: noon + 10m }, out_of_order),
    (Bell { ..adjusted, deadline: none }, out_of_order),
    (bell, untrue),
  ] {
    expect rule == broken_rule_in_bell(now, state => {
      state.set_status(Stamp { now }, :ringing(moved), :clock_changed(moved))
    })
  }

  expect broken_rule_in_bell(now, state => state.force(:ringing(adjusted), false)) == unrecorded
}

test "a bell that was saved without a deadline still ends on time" {
  var state = ringing()
  state.force(:ringing(Bell { started: noon, ends: noon + 60s }), false)
  for now in [time_at(noon + 10s, shift: 10m), time_at(noon + 59s, shift: -10m)] {
    state.keep_time(now)
    expect state.status() is :ringing(_)
  }

  state.keep_time(time_at(noon + 60s, shift: -10m))
  expect state.status() is :suspended
}

const unsuspended = "a bell that has run out suspends before all else"

test "once a bell has run out, nothing can happen before the suspension" {
  for (at, rule) in [(bell.ends - 1ms, no_rule), (bell.ends, unsuspended)] {
    stamp = stamp_at(at)
    expect broken_rule(ringing(), at, state => state.set_status(stamp, :adjourned, :adjourned))
      == rule
    expect broken_rule(
      ringing(),
      at,
      state => state.record(stamp, swiped(:exit, :unmatched_exit, ann)),
    ) == rule
  }

  late = stamp_at(bell.ends)
  expect is_allowed(ringing(), late.now.at(), state => state.adjourn(late))
  expect is_allowed(ringing(), late.now.at(), _ => {})

  // Nor can it be written second, or written while the bell goes on.
  expect untrue == broken_rule(ringing(), late.now.at(), state => {
    state.set_status(late, :adjourned, :adjourned)
    state.record(late, :suspended)
  })

  expect broken_rule(ringing(), late.now.at(), state => state.record(late, :suspended)) == untrue
}

test "no entry shares a suspension's number" {
  late = stamp_at(bell.ends + 1s)
  expect unsuspended == broken_rule(ringing(), late.now.at(), state => {
    state.suspend_if_due(late.now)
    state.last_entry_number -= 1
    state.set_status(late, :adjourned, :adjourned)
  })
}

// The sitting has been suspended, and Ann is back.
fn suspended() -> State {
  var state = ringing()
  _ = state.swipe(stamp_at(bell.ends), "ann", :entry)
  state
}

type Act =
  | swipe
  | undo
  | set_orders
  | enroll
  | remove_member
  | open
  | resume
  | adjourn
  | start
  | close
  | cancel

test "only a clerk changes the chamber, or a door the count" {
  stamp = stamp_at(bell.ends)
  orders = sitting().orders else panic("a sitting has orders")
  callers: List<(Text, Role)> = [
    ("", :board),
    ("screen", :board),
    ("speaker", :officer),
    ("key:1", :board),
    ("clerk", :clerk),
    ("admin", :admin),
  ]
  for (caller, role) in callers {
    for act in Act.all {
      before = match act {
        :undo => slipped()
        :open => adjourned()
        :resume => suspended()
        :close | :cancel => marked()
        else => sitting()
      }

      rule = broken_rule_for(caller, role, before, stamp.now, state => match act {
        :swipe => { _ = state.swipe(stamp, "ann", :exit) }
        :undo => state.undo_swipe(stamp, "ann")
        :set_orders => state.set_orders(stamp, orders)
        :enroll => state.enroll(stamp, "bo", Member { name: "Bo", badge: "B2" })
        :remove_member => state.remove_member(stamp, "ann")
        :open => state.open(stamp)
        :resume => state.resume(stamp)
        :adjourn => state.adjourn(stamp)
        :start => state.start_roll_call(stamp)
        :close => state.close_roll_call(stamp)
        :cancel => state.cancel_roll_call(stamp)
      })

      may = role is :clerk | :admin or (caller == "key:1" and act is :swipe)
      expect rule
        == if may { no_rule } else { "only a clerk changes the chamber, or a door the count" }
    }
  }
}

test "only a clerk or a member's own swipe changes a mark" {
  rule = "only a clerk or a member's own swipe changes a mark"
  stamp = stamp_at(noon)
  var chamber = calling()
  chamber.enroll(stamp, "bo", Member { name: "Bo", badge: "B2" })
  expect rule == broken_rule_for("speaker", :officer, chamber, stamp.now, state => {
    state.mark("ann", is_marked: true)
  })

  for (id, broken) in [("ann", no_rule), ("bo", rule)] {
    expect broken == broken_rule_for("key:1", :board, chamber, stamp.now, state => {
      _ = state.swipe(stamp, "ann", :entry)
      state.mark(id, is_marked: true)
    })
  }
}

test "a swipe can't open or resume a sitting, even if it's the clerk's" {
  stamp = stamp_at(bell.ends)
  for (before, event) in [(adjourned(), Event.opened), (suspended(), Event.resumed)] {
    rule = broken_rule(before, stamp.now.at(), state => {
      _ = state.swipe(stamp, "ann", :entry)
      state.begin_business(stamp, event)
    })

    expect rule == "a change that opens or resumes a sitting does nothing else"
  }
}

test "a swipe at the bell's very end is too late, though the timer hasn't run" {
  for (at, status) in [(bell.ends - 1ms, Status.sitting), (bell.ends, Status.suspended)] {
    var state = ringing()
    _ = state.swipe(stamp_at(at), "ann", :entry)
    expect state.status() == status
  }
}

test "the roll has at most 10,000 members" {
  for (size, rule) in [(10_000, no_rule), (10_001, "The roll is full.")] {
    var chamber = State {}
    for i in 1..size {
      chamber.roll.put("{i}", Member { name: "Ann", badge: "{i}" })
    }

    expect rule == broken_rule(chamber, noon, state => {
      state.enroll(stamp_at(noon), "last", Member { name: "Bo", badge: "last" })
    })
  }
}
