// What the rules in `State.rules` ask of a change from `before` to `after`. Those about the record
// are in recording.stet.
part of state

// ## The roll and the figures

inline fn counts_only_members(before: State, after: State) -> Bool {
  State { roll, present, .. } = after
  present.all_changes(before.present, (id, _, since) => since is none or roll.has(id))
    and roll.all_changes(before.roll, (id, _, member) => member is not none or not present.has(id))
}

inline fn marks_only_members(before: State, after: State) -> Bool {
  State { roll, marks, roll_call, .. } = after
  marks.all_changes(before.marks, (id, _, mark) => {
    mark is none or (roll.has(id) and roll_call is not none)
  }) and roll.all_changes(before.roll, (id, _, member) => member is not none or not marks.has(id))
}

// Or else a page that's behind couldn't be told from one that isn't.
inline fn revises_with_figures(before: State, after: State) -> Bool {
  if after.orders == before.orders {
    after.revision == before.revision
  } else {
    after.revision == before.revision.next(after.revision.page)
  }
}

// ## The bell

// A new State is in step, so by this rule every saved one is, and `runs_in_order` always applies.
inline fn stays_in_step(before: State, after: State) -> Bool {
  not before.is_in_step() or after.is_in_step()
}

// Business goes on only with a quorum, and the bell rings only without one. This compares the count
// itself, so that it doesn't share a mistake with `has_quorum`.
fn State.is_in_step(self) -> Bool {
  match @status() {
    :sitting => @orders is some(orders) and @present.size() >= orders.quorum()
    :ringing(_) => @orders is some(orders) and @present.size() < orders.quorum()
    :adjourned | :suspended => true
  }
}

pub proof fn new_state_is_in_step() { claim State {}.is_in_step() }

inline fn reads_own_time(before: State, after: State, now: Now, tx: Tx) -> Bool {
  after.last_entry_number == before.last_entry_number or now.store_time == tx.now
}

inline fn runs_in_order(before: State, after: State, reading: Reading) -> Bool {
  not before.is_in_step() or may_follow(before.status(), after.status(), reading, after.orders)
}

// Whether one change, made at this reading, may take the status from `before` to `after`.
//
// With `is_in_step`, this gives the rules about the bell. A bell only follows :sitting, which had a
// quorum, so it takes a drop. A suspension only follows one bell that has rung from its start to
// its end, and there was no quorum in any of that time.
//
// One change may both suspend and adjourn, so this lets any bell go to :adjourned. It's
// `suspends_first` that requires the suspension in between, and `is_permitted` and `is_deliberate`
// say who may open, resume or adjourn.
fn may_follow(before: Status, after: Status, reading: Reading, orders: Orders?) -> Bool {
  match (before, after) {
    (:sitting, :ringing(bell)) => {
      bell.started == reading.clock
        and orders is some(given)
        and bell.ends == reading.clock + Duration.from_seconds(given.bell_seconds)
        and bell.steady_end(reading.run)
          == reading.steady + Duration.from_seconds(given.bell_seconds)
    }

    // Its real end never moves, and `ends` only does to follow the clock.
    (:ringing(was), :ringing(bell)) if bell != was => {
      bell.started == was.started
        and bell.steady_end(reading.run) == was.steady_end(reading.run)
        and bell.ends == was.end_by(reading)
        and bell.ends != was.ends
    }
    (:ringing(bell), :sitting) => not bell.has_run_out(reading)
    (:ringing(bell), :suspended) => bell.has_run_out(reading)
    (_, :ringing(_)) | (_, :suspended) => after == before
    (_, :sitting) | (_, :adjourned) => true
  }
}

// ## Who may do what

// Each change has its entry, so this covers all that can happen in the chamber but marks.
inline fn is_permitted(before: State, after: State, tx: Tx) -> Bool {
  not has_new(before, after, event => not may_cause(tx, event))
}

fn may_cause(tx: Tx, event: Event) -> Bool {
  is_clerk = tx.role >= Role.clerk.rank
  is_door = tx.user_id.starts_with("key:")  // Doors have the only API keys.
  match event {
    // The other rules say when.
    :bell_started(_) | :quorum_restored | :suspended | :clock_changed(_) => true
    :swiped(_) => is_clerk or is_door
    else => is_clerk
  }
}

inline fn may_change_marks(before: State, after: State, tx: Tx) -> Bool {
  tx.role >= Role.clerk.rank or after.marks.all_changes(before.marks, (id, _, _) => {
    has_new(before, after, event => is_move_of(event, id))
  })
}

// So a swipe or new figures can't restart business as a side effect, even if they're a clerk's.
inline fn is_deliberate(before: State, after: State) -> Bool {
  before.status() is :sitting | :ringing(_)
    or after.status() is not :sitting
    or after.last_entry_number == before.last_entry_number + 1
}
