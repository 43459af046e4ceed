// The stored data, and the rules that every change to it has to pass. Of this module's parts,
// chamber.stet and chamber/ make every edit, and recording.stet has the rules' tests of the
// journal.
part chamber, chamber/figures, chamber/roll, chamber/roll_call, chamber/sitting, chamber/swipes
part chamber/undo, recording

import error
import server/saved_state { Tx }
import server/store
import ./access { Role }
import ./journal { Call, Direction, Entry, Event, Journal, Outcome, Person, Stamp, Swipe, Undo }
import ./orders { Basis, Orders, Revision, max_seats }
import ./roll { Member, MemberId, Roll }
import ./status { Bell, Status }
import ./stopwatch { Now, Reading }

// `statuses` and `times` have one row each.
const status_key = 0
const time_key = 0

// `number` is that of its start's entry, or 0 if an earlier version saved it. Two may have one
// time.
pub data RollCall { started_at: Moment, number: Int = 0 }

// Where one member stands. `since` is none if they're out.
pub data Standing { since: Moment?, is_marked: Bool }

pub type State {
  pub readonly roll: Roll = store.Table(),  // by member id

  // When each member who is in the chamber came in, by member id. The count is this table's size,
  // so it can't hold anyone twice or be negative.
  pub readonly present: store.Table<Text, Moment> = store.Table(),

  pub readonly orders: Orders? = none,            // none until the clerk first enters them
  pub readonly revision: Revision = Revision {},  // of `orders`
  pub readonly statuses: store.Table<Int, Status> = store.Table(),
  pub readonly journal: Journal = store.Table(),
  pub readonly last_entry_number: Int = 0,

  pub readonly roll_call: RollCall? = none,                   // none unless one is running
  pub readonly marks: store.Table<Text, ()> = store.Table(),  // the ids that it has marked present

  // For each member whose latest swipe can be undone, where they stood just before it.
  pub readonly undoable: store.Table<Text, Standing> = store.Table(),

  // The time of the latest change to the chamber, for the rules, which can't read the stopwatch.
  times: store.Table<Int, Now, store.Unsaved> = store.Table(),
}

pub State is store.Tables

pub const database = saved_state.Database<State>.new()

pub State is saved_state.Stored {
  keeps_members = true

  fn rules(before: State, after: State, edit tx: Tx) {
    // A new table won't compile until it's listed here.
    State {
      roll,
      present,
      orders,
      revision,
      statuses: _,
      journal,
      last_entry_number: _,
      roll_call,
      marks,
      undoable: _,
      times,
    } = after

    tx.guard_rule(
      "the roll has at most 10,000 members",
      roll.size() <= max_seats,
      message: "The roll is full.",
    )

    only_members = present.all_changes(
      before.present,
      (id, _, since) => since is none or roll.has(id),
    )
      and roll.all_changes(
        before.roll,
        (id, _, member) => member is not none or not present.has(id),
      )
    kept_only_members = tx.keeps_rule("only members on the roll are counted", only_members)
    proved require kept_only_members

    marks_fit = marks.all_changes(before.marks, (id, _, mark) => {
      mark is none or (roll.has(id) and roll_call is not none)
    }) and roll.all_changes(before.roll, (id, _, member) => member is not none or not marks.has(id))

    kept_marks_fit = tx.keeps_rule("only members are marked, and only in a roll call", marks_fit)
    proved require kept_marks_fit

    // Or else a page that's behind couldn't be told from one that isn't.
    revised = if orders == before.orders {
      revision == before.revision
    } else {
      revision == before.revision.next(revision.page)
    }

    kept_revised = tx.keeps_rule("each change of the figures is a new revision", revised)
    proved require kept_revised

    only_grows = journal.all_old_rows(before.journal, _ => false)
    kept_only_grows = tx.keeps_rule("nothing in the record is changed or removed", only_grows)
    proved require kept_only_grows

    // A new State is in step, so by this rule every saved one is, and the next rule always applies.
    in_step = not before.is_in_step() or after.is_in_step()
    kept_in_step =
      tx.keeps_rule("in a sitting, the bell rings just while there's no quorum", in_step)
    proved require kept_in_step

    // Each change to the chamber has an entry, so any other passes the rules below at any time.
    now = times.get(time_key) else Now {}
    timed = after.last_entry_number == before.last_entry_number or now.store_time == tx.now
    kept_timed = tx.keeps_rule("a change to the chamber reads the time itself", timed)
    proved require kept_timed

    in_order = not before.is_in_step()
      or may_follow(before.status(), after.status(), now.reading, after.orders)
    kept_in_order = tx.keeps_rule("a bell runs its period, and only then suspends", in_order)
    proved require kept_in_order

    counts_marked = not is_closing(before, after)
      or roll.all().keys().all(id => present.has(id) == before.marks.has(id))
    kept_counts_marked =
      tx.keeps_rule("closing a roll call counts just those marked", counts_marked)
    proved require kept_counts_marked

    rows_true = journal.all_changes(before.journal, (key, _, entry) => {
      entry is some(added) and is_true_entry(before, after, now, key, added)
    })

    kept_rows_true = tx.keeps_rule("each new entry in the record is true", rows_true)
    proved require kept_rows_true

    recorded = is_recorded(before, after, now.at())
    kept_recorded = tx.keeps_rule("each change to the chamber is in the record", recorded)
    proved require kept_recorded

    // Until the timer runs, only changes that leave the chamber alone, such as a login, can pass.
    has_run_out = before.status() is :ringing(bell) and bell.has_run_out(now.reading)
    suspends = not has_run_out
      or after.last_entry_number == before.last_entry_number
      or begins_with_suspension(before, after)
    kept_suspends = tx.keeps_rule("a bell that has run out suspends before all else", suspends)
    proved require kept_suspends

    // Each change has its entry, so this covers all that can happen in the chamber but marks.
    permitted = not has_new(before, after, event => not may_cause(tx, event))
    kept_permitted =
      tx.keeps_rule("only a clerk changes the chamber, or a door the count", permitted)
    proved require kept_permitted

    may_mark = tx.role >= Role.clerk.rank or marks.all_changes(before.marks, (id, _, _) => {
      has_new(before, after, event => is_move_of(event, id))
    })

    kept_may_mark = tx.keeps_rule("only a clerk or a member's own swipe changes a mark", may_mark)
    proved require kept_may_mark

    // With `rows_true`, by which an undo uses its swipe up, none is undone twice, and no door's is.
    undoes_latest = is_undoable_up_to_date(before, after, tx)
    kept_undoes_latest =
      tx.keeps_rule("only a member's latest swipe can be undone, and only a clerk's", undoes_latest)
    proved require kept_undoes_latest

    // So a swipe or new figures can't restart business as a side effect, even if they're a clerk's.
    deliberate = before.status() is :sitting | :ringing(_)
      or after.status() is not :sitting
      or after.last_entry_number == before.last_entry_number + 1
    kept_deliberate =
      tx.keeps_rule("a change that opens or resumes a sitting does nothing else", deliberate)
    proved require kept_deliberate
  }
}

fn may_cause(tx: Tx, event: Event) -> Bool {
  is_clerk = tx.role >= Role.clerk.rank
  is_door = tx.user_id.starts_with("key:")  // Doors have the only API keys.
  match event {
    // The other rules say when.
    :bell_started(_) | :quorum_restored | :suspended | :clock_changed(_) => true
    :swiped(_) => is_clerk or is_door
    else => is_clerk
  }
}

// Business goes on only with a quorum, and the bell rings only without one. This compares the count
// itself, so that it doesn't share a mistake with `has_quorum`.
fn State.is_in_step(self) -> Bool {
  match @status() {
    :sitting => @orders is some(orders) and @present.size() >= orders.quorum()
    :ringing(_) => @orders is some(orders) and @present.size() < orders.quorum()
    :adjourned | :suspended => true
  }
}

pub proof fn new_state_is_in_step() { claim State {}.is_in_step() }

// Whether one change, made at `now`, may take the status from `before` to `after`.
//
// With `is_in_step`, this gives the rules about the bell. A bell only follows :sitting, which had a
// quorum, so it takes a drop. A suspension only follows one bell that has rung from its start to
// its end, and there was no quorum in any of that time.
//
// One change may both suspend and adjourn, so this lets any bell go to :adjourned. It's the rule
// `suspends` that requires the suspension in between, and `permitted` and `deliberate` say who
// may open, resume or adjourn.
fn may_follow(before: Status, after: Status, now: Reading, orders: Orders?) -> Bool {
  match (before, after) {
    (:sitting, :ringing(bell)) => {
      bell.started == now.clock
        and orders is some(given)
        and bell.ends == now.clock + Duration.from_seconds(given.bell_seconds)
        and bell.steady_end(now.run) == now.steady + Duration.from_seconds(given.bell_seconds)
    }

    // Its real end never moves, and `ends` only does to follow the clock.
    (:ringing(was), :ringing(bell)) if bell != was => {
      bell.started == was.started
        and bell.steady_end(now.run) == was.steady_end(now.run)
        and bell.ends == was.end_by(now)
        and bell.ends != was.ends
    }
    (:ringing(bell), :sitting) => not bell.has_run_out(now)
    (:ringing(bell), :suspended) => bell.has_run_out(now)
    (_, :ringing(_)) | (_, :suspended) => after == before
    (_, :sitting) | (_, :adjourned) => true
  }
}
