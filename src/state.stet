// The stored data, and the rules that every change to it has to pass. Of this module's parts,
// chamber.stet and those in chamber/ make every edit.
part chamber, recording, rules
part chamber/figures, chamber/roll, chamber/roll_call, chamber/sitting, chamber/swipes, chamber/undo

import error
import server/saved_state { Tx }
import server/store
import ./access { Role }
import ./journal { Call, Direction, Entry, Event, Journal, Outcome, Person, Stamp, Swipe, Undo }
import ./orders { Basis, Orders, Revision, max_seats }
import ./roll { Member, MemberId, Roll }
import ./status { Bell, Status }
import ./stopwatch { Now, Reading }

// The keys of the only rows in `statuses` and `times`.
const status_key = 0
const time_key = 0

// `number` is that of its start's entry, or 0 if an earlier version saved it. Two may have one
// time.
pub data RollCall { started_at: Moment, number: Int = 0 }

// Where one member stands. `since` is none if they're out.
pub data Standing { since: Moment?, is_marked: Bool }

pub type State {
  pub readonly roll: Roll = store.Table(),  // by member id

  // When each member who is in the chamber came in, by member id. The count is this table's size,
  // so it can't hold anyone twice or be negative.
  pub readonly present: store.Table<Text, Moment> = store.Table(),

  pub readonly orders: Orders? = none,            // none until the clerk first enters them
  pub readonly revision: Revision = Revision {},  // of `orders`

  // The status is the one row of a table because that's how it's already saved. An early version
  // needed an index on the bell's end, and a plain field would now take a migration.
  pub readonly statuses: store.Table<Int, Status> = store.Table(),

  pub readonly journal: Journal = store.Table(),
  pub readonly last_entry_number: Int = 0,

  pub readonly roll_call: RollCall? = none,                   // none unless one is running
  pub readonly marks: store.Table<Text, ()> = store.Table(),  // the ids that it has marked present

  // For each member whose latest swipe can be undone, where they stood just before it.
  pub readonly undoable: store.Table<Text, Standing> = store.Table(),

  // The time of the latest change to the chamber, for the rules, which can't read the stopwatch.
  // It means nothing after a restart, and it's the one row of a table so that it can be `Unsaved`.
  times: store.Table<Int, Now, store.Unsaved> = store.Table(),
}

pub State is store.Tables

pub const database = saved_state.Database<State>.new()

pub State is saved_state.Stored {
  keeps_members = true

  // This only lists the rules, which rules.stet and recording.stet spell out. Keep it one list,
  // since only here is a `proved require` a claim about every route and the timer.
  fn rules(before: State, after: State, edit tx: Tx) {
    // A new table won't compile until it's listed here.
    State {
      roll,
      present: _,
      orders: _,
      revision: _,
      statuses: _,
      journal: _,
      last_entry_number: _,
      roll_call: _,
      marks: _,
      undoable: _,
      times,
    } = after

    // Each change to the chamber has an entry, so any other passes the rules at any time.
    now = times.get(time_key) else Now {}

    // The roll and the figures.
    tx.guard_rule(
      "the roll has at most 10,000 members",
      roll.size() <= max_seats,
      message: "The roll is full.",
    )

    only_members =
      tx.keeps_rule("only members on the roll are counted", counts_only_members(before, after))
    proved require only_members

    marks_fit = tx.keeps_rule(
      "only members are marked, and only in a roll call",
      marks_only_members(before, after),
    )
    proved require marks_fit

    revised = tx.keeps_rule(
      "each change of the figures is a new revision",
      revises_with_figures(before, after),
    )
    proved require revised

    // The bell.
    in_step = tx.keeps_rule(
      "in a sitting, the bell rings just while there's no quorum",
      stays_in_step(before, after),
    )
    proved require in_step

    timed = tx.keeps_rule(
      "a change to the chamber reads the time itself",
      reads_own_time(before, after, now, tx),
    )
    proved require timed

    in_order = tx.keeps_rule(
      "a bell runs its period, and only then suspends",
      runs_in_order(before, after, now.reading),
    )
    proved require in_order

    // The record.
    only_grows =
      tx.keeps_rule("nothing in the record is changed or removed", only_adds_entries(before, after))
    proved require only_grows

    counts_marked = tx.keeps_rule(
      "closing a roll call counts just those marked",
      closing_counts_marked(before, after),
    )
    proved require counts_marked

    rows_true =
      tx.keeps_rule("each new entry in the record is true", has_true_entries(before, after, now))
    proved require rows_true

    recorded = tx.keeps_rule(
      "each change to the chamber is in the record",
      is_recorded(before, after, now.at()),
    )
    proved require recorded

    suspends = tx.keeps_rule(
      "a bell that has run out suspends before all else",
      suspends_first(before, after, now.reading),
    )
    proved require suspends

    // Who may do what.
    permitted = tx.keeps_rule(
      "only a clerk changes the chamber, or a door the count",
      is_permitted(before, after, tx),
    )
    proved require permitted

    may_mark = tx.keeps_rule(
      "only a clerk or a member's own swipe changes a mark",
      may_change_marks(before, after, tx),
    )
    proved require may_mark

    // With `rows_true`, by which an undo uses its swipe up, none is undone twice, and no door's is.
    undoes_latest = tx.keeps_rule(
      "only a member's latest swipe can be undone, and only a clerk's",
      is_undoable_up_to_date(before, after, tx),
    )
    proved require undoes_latest

    deliberate = tx.keeps_rule(
      "a change that opens or resumes a sitting does nothing else",
      is_deliberate(before, after),
    )
    proved require deliberate
  }
}
