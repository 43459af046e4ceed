// These tests break each rule in `State.rules` on purpose. The routes never do, so nothing else
// would notice if a rule were weakened or removed.
import ./orders { Fraction }

const noon = Moment.from_seconds(1_800_014_400)
const bell: Bell = Bell { started: noon, ends: noon + 60s }
const ann: Person = Person { id: "ann", name: "Ann" }

// A sitting whose quorum is one, with Ann in the chamber.
fn sitting() -> State {
  var state = State {}
  stamp = Stamp { at: noon }
  fraction = Fraction { numerator: 1, denominator: 1 }
  state.set_orders(stamp, Orders { seats: 1, vacancies: 0, fraction, bell_seconds: 60 })
  state.enroll(stamp, "ann", Member { name: "Ann", badge: "B1" })
  _ = state.swipe(stamp, "ann", :entry)
  state.open(stamp)
  state
}

// The same, once Ann has left at noon.
fn ringing() -> State {
  var state = sitting()
  _ = state.swipe(Stamp { at: noon }, "ann", :exit)
  state
}

const no_rule = ""

// The name of the first rule that the edit breaks, or `no_rule`.
fn broken_rule(before: State, now: Moment, make_edit: fn(edit State)) -> Text {
  broken_rule_for("clerk", :clerk, before, now, make_edit)
}

fn broken_rule_for(
  caller: Str,
  role: Role,
  before: State,
  now: Moment,
  make_edit: fn(edit State),
) -> Text {
  var after = copy before, tx = saved_state.fake_tx(caller, now, role.rank)
  make_edit(edit after)
  saved_state.run_rules(before, after, edit tx)
  if tx.broken_rule is some(broken) { "{broken.text()}" } else { no_rule }
}

fn is_allowed(before: State, now: Moment, make_edit: fn(edit State)) -> Bool {
  broken_rule(before, now, make_edit) == no_rule
}

// This writes nothing in the record.
fn State.force(edit self, status: Status, is_ann_present: Bool) {
  @statuses.put(status_key, status)
  if is_ann_present { @present.put("ann", noon) } else { @present.remove("ann") }
}

test "only members on the roll are counted" {
  rule = "only members on the roll are counted"
  expect broken_rule(sitting(), noon, state => state.present.put("eve", noon)) == rule
  expect broken_rule(sitting(), noon, state => state.roll.remove("ann")) == rule
}

test "nothing in the record is changed or removed" {
  rule = "nothing in the record is changed or removed"
  expect broken_rule(sitting(), noon, state => state.journal.remove((noon, 1))) == rule
  expect rule == broken_rule(sitting(), noon, state => {
    _ = state.journal.update((noon, 1), entry => { entry.count = 9 })
  })
}

const untrue = "each new entry in the record is true"

fn swiped(direction: Direction, outcome: Outcome, member: Person?, badge: Text? = none) -> Event {
  :swiped(Swipe { direction, outcome, member, badge })
}

test "an entry has the true time, number, count and quorum" {
  true_entry = Entry { event: swiped(:entry, :already_in, ann), by: none, count: 1, quorum: 1 }
  for (key, entry, rule) in [
    ((noon, 5), true_entry, no_rule),
    ((noon - 1ms, 5), true_entry, untrue),
    ((noon, 0), true_entry, untrue),
    ((noon, 6), true_entry, untrue),
    ((noon, 5), Entry { ..true_entry, count: 2 }, untrue),
    ((noon, 5), Entry { ..true_entry, quorum: 2 }, untrue),
  ] {
    expect rule == broken_rule(sitting(), noon, state => {
      state.last_entry_number = 5
      state.journal.insert(key, entry)
    })
  }
}

test "the record can't have an event that didn't happen" {
  orders = sitting().orders else panic("a sitting has orders")
  events: List<Event> = [
    swiped(:entry, :entered, ann),
    swiped(:exit, :left, ann),
    swiped(:exit, :unmatched_exit, ann),
    swiped(:exit, :already_in, ann),
    swiped(:entry, :already_in, none),
    swiped(:entry, :already_in, Person { ..ann, name: "Eve" }),
    swiped(:entry, :already_in, ann, badge: "B1"),
    swiped(:entry, :unknown_badge, ann),
    swiped(:exit, :unknown_badge, none, badge: "B1"),
    swiped(:exit, :unknown_badge, none),
    :enrolled(ann),
    :member_edited(Person { ..ann, id: "eve" }),
    :member_removed(ann),
    :orders_set(Orders { ..orders, bell_seconds: 1 }),
    :opened,
    :bell_started(bell),
    :quorum_restored,
    :suspended,
    :resumed,
    :adjourned,
  ]

  for event in events {
    expect broken_rule(sitting(), noon, state => state.record(Stamp { at: noon }, event)) == untrue
  }
}

test "an exit without an entry can't be recorded as anything else" {
  for outcome in Outcome.all {
    rule = broken_rule(ringing(), noon, state => {
      state.record(Stamp { at: noon }, swiped(:exit, outcome, ann))
    })

    expect rule == if outcome is :unmatched_exit { no_rule } else { untrue }
  }
}

test "a suspension that's noticed late is dated at the bell's end" {
  late = bell.ends + 1h
  for (at, rule) in [(bell.ends, no_rule), (late, untrue)] {
    expect rule == broken_rule(ringing(), late, state => {
      state.set_status(Stamp { at }, :suspended, :suspended)
    })
  }
}

const unrecorded = "each change to the chamber is in the record"

// The same chamber, with no sitting, so that the count can change without a bell.
fn adjourned() -> State {
  var state = sitting()
  state.adjourn(Stamp { at: noon })
  state
}

test "nothing in the chamber can change without an entry" {
  renamed = Member { name: "Anne", badge: "B1" }
  expect broken_rule(adjourned(), noon, state => state.present.remove("ann")) == unrecorded
  expect broken_rule(adjourned(), noon, state => state.present.put("ann", noon - 1h)) == unrecorded
  expect broken_rule(adjourned(), noon, state => state.roll.put("ann", renamed)) == unrecorded
  expect broken_rule(adjourned(), noon, state => { state.orders = none }) == unrecorded
  expect broken_rule(adjourned(), noon, state => { state.last_entry_number = 0 }) == unrecorded
  expect broken_rule(adjourned(), noon, state => state.force(:sitting, true)) == unrecorded
  expect broken_rule(sitting(), noon, state => state.force(:adjourned, true)) == unrecorded
}

test "an entry about one thing doesn't cover another" {
  stamp = Stamp { at: noon }
  var chamber = adjourned()
  chamber.enroll(stamp, "bo", Member { name: "Bo", badge: "B2" })
  expect unrecorded == broken_rule(chamber, noon, state => {
    state.present.put("bo", noon)
    _ = state.swipe(stamp, "ann", :entry)
  })

  expect unrecorded == broken_rule(chamber, noon, state => {
    state.present.put("bo", noon)
    state.enroll(stamp, "bo", Member { name: "Bo", badge: "B3" })
  })

  expect unrecorded == broken_rule(sitting(), noon, state => {
    state.force(:ringing(bell), false)
    state.record(stamp, swiped(:exit, :left, ann))
  })
}

const out_of_step = "in a sitting, the bell rings just while there's no quorum"
const out_of_order = "a bell runs its period, and only then suspends"

test "a drop has to start a bell of the set length, and nothing else may" {
  expect is_allowed(sitting(), noon, state => {
    state.force(:ringing(bell), false)
    for event in [swiped(:exit, :left, ann), :bell_started(bell)] {
      state.record(Stamp { at: noon }, event)
    }
  })

  expect broken_rule(sitting(), noon, state => state.force(:sitting, false)) == out_of_step
  expect broken_rule(sitting(), noon, state => state.force(:ringing(bell), true)) == out_of_step
  expect broken_rule(sitting(), noon, state => state.force(:suspended, false)) == out_of_order

  short = Bell { ..bell, ends: noon + 59s }
  expect broken_rule(sitting(), noon, state => state.force(:ringing(short), false)) == out_of_order
  expect broken_rule(ringing(), noon, state => state.force(:ringing(short), false)) == out_of_order
}

test "a quorum stops the bell before its end, and a suspension comes no sooner than that" {
  last = bell.ends - 1ms
  expect is_allowed(ringing(), last, state => {
    _ = state.swipe(Stamp { at: last }, "ann", :entry)
  })

  expect broken_rule(ringing(), last, state => state.force(:ringing(bell), true)) == out_of_step
  expect broken_rule(ringing(), last, state => state.force(:suspended, false)) == out_of_order
  expect is_allowed(
    ringing(),
    bell.ends,
    state => state.set_status(Stamp { at: bell.ends }, :suspended, :suspended),
  )
  expect broken_rule(ringing(), bell.ends, state => state.force(:sitting, true)) == out_of_order
}

const unsuspended = "a bell that has run out suspends before all else"

test "once a bell has run out, nothing can happen before the suspension" {
  for (at, rule) in [(bell.ends - 1ms, no_rule), (bell.ends, unsuspended)] {
    stamp = Stamp { at }
    expect broken_rule(ringing(), at, state => state.set_status(stamp, :adjourned, :adjourned))
      == rule
    expect broken_rule(
      ringing(),
      at,
      state => state.record(stamp, swiped(:exit, :unmatched_exit, ann)),
    ) == rule
  }

  late = Stamp { at: bell.ends }
  expect is_allowed(ringing(), late.at, state => state.adjourn(late))
  expect is_allowed(ringing(), late.at, _ => {})

  // Nor can it be written second, or written while the bell goes on.
  expect untrue == broken_rule(ringing(), late.at, state => {
    state.set_status(late, :adjourned, :adjourned)
    state.record(late, :suspended)
  })

  expect broken_rule(ringing(), late.at, state => state.record(late, :suspended)) == untrue
}

test "no entry shares a suspension's number" {
  late = Stamp { at: bell.ends + 1s }
  expect unsuspended == broken_rule(ringing(), late.at, state => {
    state.suspend_if_due(late.at)
    state.last_entry_number -= 1
    state.set_status(late, :adjourned, :adjourned)
  })
}

// The sitting has been suspended, and Ann is back.
fn suspended() -> State {
  var state = ringing()
  _ = state.swipe(Stamp { at: bell.ends }, "ann", :entry)
  state
}

type Act = swipe | set_orders | enroll | remove_member | open | resume | adjourn

test "only a clerk changes the chamber, or a door the count" {
  stamp = Stamp { at: bell.ends }
  orders = sitting().orders else panic("a sitting has orders")
  callers: List<(Text, Role)> = [
    ("", :board),
    ("screen", :board),
    ("speaker", :officer),
    ("key:1", :board),
    ("clerk", :clerk),
    ("admin", :admin),
  ]
  for (caller, role) in callers {
    for act in Act.all {
      before = match act {
        :open => adjourned()
        :resume => suspended()
        else => sitting()
      }

      rule = broken_rule_for(caller, role, before, stamp.at, state => match act {
        :swipe => { _ = state.swipe(stamp, "ann", :exit) }
        :set_orders => state.set_orders(stamp, orders)
        :enroll => state.enroll(stamp, "bo", Member { name: "Bo", badge: "B2" })
        :remove_member => state.remove_member(stamp, "ann")
        :open => state.open(stamp)
        :resume => state.resume(stamp)
        :adjourn => state.adjourn(stamp)
      })

      may = role is :clerk | :admin or (caller == "key:1" and act is :swipe)
      expect rule
        == if may { no_rule } else { "only a clerk changes the chamber, or a door the count" }
    }
  }
}

test "a swipe can't open or resume a sitting, even if it's the clerk's" {
  stamp = Stamp { at: bell.ends }
  for (before, event) in [(adjourned(), Event.opened), (suspended(), Event.resumed)] {
    rule = broken_rule(before, stamp.at, state => {
      _ = state.swipe(stamp, "ann", :entry)
      state.begin_business(stamp, event)
    })

    expect rule == "a change that opens or resumes a sitting does nothing else"
  }
}

test "a swipe at the bell's very end is too late, though the timer hasn't run" {
  for (at, status) in [(bell.ends - 1ms, Status.sitting), (bell.ends, Status.suspended)] {
    var state = ringing()
    _ = state.swipe(Stamp { at }, "ann", :entry)
    expect state.status() == status
  }
}

test "the roll has at most 10,000 members" {
  for (size, rule) in [(10_000, no_rule), (10_001, "The roll is full.")] {
    var chamber = State {}
    for i in 1..size {
      chamber.roll.put("{i}", Member { name: "Ann", badge: "{i}" })
    }

    expect rule == broken_rule(chamber, noon, state => {
      state.enroll(Stamp { at: noon }, "last", Member { name: "Bo", badge: "last" })
    })
  }
}
