// What the record has to say about a change, for `State.rules`. None of this calls the
// functions that write the record, so that it can't share their mistakes.
part of state

inline fn only_adds_entries(before: State, after: State) -> Bool {
  after.journal.all_old_rows(before.journal, _ => false)
}

inline fn has_true_entries(before: State, after: State, now: Now) -> Bool {
  after.journal.all_changes(before.journal, (key, _, entry) => {
    entry is some(added) and is_true_entry(before, after, now, key, added)
  })
}

// Whether `entry` tells the truth about the change from `before` to `after`, made at `now`.
fn is_true_entry(before: State, after: State, now: Now, key: (Moment, Int), entry: Entry) -> Bool {
  (at, number) = key

  // A suspension happened at the bell's end, so it comes before whatever else this change did.
  is_of_its_time = if entry.event is :suspended {
    before.status() is :ringing(bell)
      and key == (bell.end(now), before.last_entry_number + 1)
      and before.has_figures_of(entry)
  } else {
    at == now.at() and after.has_figures_of(entry)
  }

  before.last_entry_number < number <= after.last_entry_number
    and is_of_its_time
    and has_happened(before, after, now, entry.event)
    and (entry.event is not :roll_call_closed or follows_every_call(before, after, key))
}

fn State.has_figures_of(self, entry: Entry) -> Bool {
  entry.count == @present.size() and entry.quorum == @orders?.quorum()
}

fn has_happened(before: State, after: State, now: Now, event: Event) -> Bool {
  (was, status) = (before.status().at(now), after.status())
  match event {
    :swiped(swipe) => is_true_swipe(before, after, swipe)
    :enrolled(person) => not before.roll.has(person.id) and after.has_on_roll(person)
    :member_edited(person) => before.roll.has(person.id) and after.has_on_roll(person)
    :member_removed(person) => before.has_on_roll(person) and not after.roll.has(person.id)
    :orders_set(orders) => after.orders == orders
    :opened => was is :adjourned and status is :sitting
    :bell_started(bell) => was is :sitting and status == :ringing(bell)
    :quorum_restored => was is :ringing(_) and status is :sitting
    :suspended => before.status() is :ringing(_) and was is :suspended and status is not :ringing(_)
    :resumed => was is :suspended and status is :sitting
    :adjourned => was is not :adjourned and status is :adjourned
    :clock_changed(bell) => was is :ringing(_) and status != was and status == :ringing(bell)
    :roll_call_started => {
      before.roll_call is none
        and after.roll_call == RollCall { started_at: now.at(), number: after.last_entry_number }
        and after.marks.size() == 0
    }
    :roll_call_cancelled | :roll_call_closed => ends_roll_call(before, after)
    :called(call) => ends_roll_call(before, after) and is_true_call(before, after, call)
    :swipe_undone(undo) => is_true_undo(before, after, undo)
  }
}

fn ends_roll_call(before: State, after: State) -> Bool {
  before.roll_call is not none and after.roll_call is none and after.marks.size() == 0
}

fn is_true_call(before: State, after: State, call: Call) -> Bool {
  id = call.member.id
  after.has_on_roll(call.member)
    and call.is_present == before.marks.has(id)
    and call.is_present == after.present.has(id)
    and call.is_correction == (call.is_present != before.present.has(id))
}

// Whether the entries just before the one at `key` are new, and call the whole roll in order of id.
fn follows_every_call(before: State, after: State, key: (Moment, Int)) -> Bool {
  ids = after.roll.all().keys()
  first = key.1 - ids.size
  first > before.last_entry_number and after.has_calls_from(key.0, first, ids)
}

fn State.has_calls_from(self, at: Moment, first: Int, ids: [Text]) -> Bool {
  claim result == every key: (Moment, Int) {
    if key.0 == at and first <= key.1 < first + ids.size {
      is_call_of(@entry_at(key), ids[key.1 - first])
    }
  }

  for i, id in ids {
    if not is_call_of(@journal.get((at, first + i)), id) { return false }
  }

  true
}

fn is_call_of(row: Entry?, id: Str) -> Bool {
  row is some(entry) and entry.event is :called(call) and call.member.id == id
}

fn is_true_swipe(before: State, after: State, swipe: Swipe) -> Bool {
  person = swipe.member
    else return swipe.outcome is :unknown_badge
      and swipe.badge is some(badge)
      and after.roll.count_by(it => it.badge, badge) == 0

  (was_in, is_in) = (before.present.has(person.id), after.present.has(person.id))
  after.has_on_roll(person)
    and swipe.badge is none
    and is_in == (swipe.direction is :entry)
    and (after.roll_call is none or after.marks.has(person.id) == is_in)
    and match swipe.outcome {
      :entered => not was_in and is_in
      :already_in => was_in and is_in
      :left => was_in and not is_in
      :unmatched_exit => not was_in and not is_in
      :unknown_badge => false
    }
}

// It uses up the swipe, puts its member back as they were, and leaves everyone else alone.
fn is_true_undo(before: State, after: State, undo: Undo) -> Bool {
  id = undo.member.id
  earlier = before.undoable.get(id) else return false
  after.has_on_roll(undo.member)
    and not after.undoable.has(id)
    and (undo.direction is :entry) == (earlier.since is none)
    and after.present.get(id) == earlier.since
    and (after.roll_call is none or after.marks.has(id) == earlier.is_marked)
    and after.present.all_changes(before.present, (moved, _, _) => moved == id)
    and after.marks.all_changes(before.marks, (marked, _, _) => marked == id)
}

// Whether what can be undone has changed as this change's entries call for, and in no other way.
// Without `inline`, the rule isn't proved for the change that makes a door.
inline fn is_undoable_up_to_date(before: State, after: State, tx: Tx) -> Bool {
  ends_all = has_new(before, after, event => {
    event is :roll_call_started | :roll_call_cancelled | :roll_call_closed | :adjourned
  })

  if ends_all { return after.undoable.size() == 0 }
  has_causes = after.undoable.all_changes(before.undoable, (id, _, _) => {
    has_new(before, after, event => is_move_of(event, id))
  })

  has_causes and not has_new(before, after, event => leaves_false_undo(before, after, event, tx))
}

fn leaves_false_undo(before: State, after: State, event: Event, tx: Tx) -> Bool {
  match event {
    :swiped(swipe)
        if swipe.member is some(person) and after.undoable.get(person.id) is some(earlier) => {
      tx.role < Role.clerk.rank
        or swipe.outcome is not :entered | :left
        or earlier.since != before.present.get(person.id)
        or earlier.is_marked != before.marks.has(person.id)
    }
    :member_removed(person) => after.undoable.has(person.id)
    else => false
  }
}

fn State.has_on_roll(self, person: Person) -> Bool { @roll.get(person.id)?.name == person.name }

// Whether there's a new entry for each thing that changed. `is_true_entry` checks their details.
fn is_recorded(before: State, after: State, at: Moment) -> Bool {
  // A closing has an entry for everyone on the roll, which `follows_every_call` checks in one pass.
  is_roll_called = is_closing(before, after)
  has_moves = after.present.all_changes(before.present, (id, was_since, since) => {
    if since is none or (was_since is none and since == at) {
      (is_roll_called and after.roll.has(id))
        or has_new(before, after, event => is_move_of(event, id))
    } else {
      // Only an undo gives anyone an earlier time.
      has_new(before, after, event => event is :swipe_undone(undo) and undo.member.id == id)
    }
  })

  has_roll = after.roll.all_changes(before.roll, (id, _, _) => {
    has_new(before, after, event => is_roll_edit_of(event, id))
  })

  has_orders =
    after.orders == before.orders or has_new(before, after, event => event is :orders_set(_))
  has_status = after.status() == before.status()
    or has_new(before, after, event => leads_to(event, after.status()))
  has_roll_call = after.roll_call == before.roll_call
    or has_new(
      before,
      after,
      event => event is :roll_call_started | :roll_call_cancelled | :roll_call_closed,
    )

  // So no number is used twice, and a page that watches this one hears of every entry.
  numbers_rise = after.last_entry_number >= before.last_entry_number

  has_moves and has_roll and has_orders and has_status and has_roll_call and numbers_rise
}

inline fn closing_counts_marked(before: State, after: State) -> Bool {
  not is_closing(before, after)
    or after.roll.all().keys().all(id => after.present.has(id) == before.marks.has(id))
}

fn is_closing(before: State, after: State) -> Bool {
  has_new(before, after, event => event is :roll_call_closed)
}

// Whether this change added an entry whose event is wanted. It reads only the change's entries, but
// may read them all, so don't ask it about each of many members.
fn has_new(before: State, after: State, is_wanted: fn(Event) -> Bool) -> Bool {
  not after.journal.all_changes(before.journal, (_, _, entry) => {
    not (entry is some(added) and is_wanted(added.event))
  })
}

// Until the timer runs, only changes that leave the chamber alone, such as a login, can pass.
inline fn suspends_first(before: State, after: State, reading: Reading) -> Bool {
  has_run_out = before.status() is :ringing(bell) and bell.has_run_out(reading)
  not has_run_out
    or after.last_entry_number == before.last_entry_number
    or begins_with_suspension(before, after)
}

// Whether this change added a suspension, and numbered every other entry after it.
fn begins_with_suspension(before: State, after: State) -> Bool {
  has_new(before, after, event => event is :suspended)
    and after.journal.all_changes(before.journal, (key, _, entry) => {
      key.1 > before.last_entry_number + 1 or (entry is some(added) and added.event is :suspended)
    })
}

fn is_move_of(event: Event, id: Str) -> Bool {
  match event {
    :swiped(swipe) => swipe.member?.id == id
    :swipe_undone(undo) => undo.member.id == id
    :member_removed(person) => person.id == id
    else => false
  }
}

fn is_roll_edit_of(event: Event, id: Str) -> Bool {
  match event {
    :enrolled(person) | :member_edited(person) | :member_removed(person) => person.id == id
    else => false
  }
}

table leads_to(event: Event, status: Status) -> Bool {
  :opened or :resumed or :quorum_restored | :sitting    => true
  :bell_started(_) or :clock_changed(_)   | :ringing(_) => true
  :suspended                              | :suspended  => true
  :adjourned                              | :adjourned  => true
  _                                       | _           => false
}
