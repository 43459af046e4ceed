// The stored data, and the rules that every change to it has to pass. Only chamber.stet, which is
// a part of this module, can edit it.
part chamber

import error
import server/saved_state { Tx }
import server/store
import ./journal { Direction, Entry, Event, Journal, Outcome, Person, Stamp, Swipe }
import ./orders { Orders, max_seats }
import ./roll { Member, MemberId, Roll }
import ./status { Bell, Status }

// The status is the one row of a table, because `jobs.when_due` finds a deadline by its index.
const status_key = 0

pub data StatusIndexes { bell_ends: store.Due }

pub StatusIndexes is store.Indexes<Int, Status> {
  fn add_keys(edit self, _key: Int, status: Status) {
    if status is :ringing(bell) { @bell_ends.add(bell.ends) }
  }
}

pub type State {
  pub readonly roll: Roll = store.Table(),  // by member id

  // When each member who is in the chamber came in, by member id. The count is this table's size,
  // so it can't hold anyone twice or be negative.
  pub readonly present: store.Table<Text, Moment> = store.Table(),

  pub readonly orders: Orders? = none,  // none until the clerk first enters them
  pub readonly statuses: store.Table<Int, Status, store.InMemory, StatusIndexes> = store.Table(),
  pub readonly journal: Journal = store.Table(),
  pub readonly last_entry_number: Int = 0,
}

pub State is store.Tables

pub const database = saved_state.Database<State>.new()

pub State is saved_state.Stored {
  keeps_members = true

  fn rules(before: State, after: State, edit tx: Tx) {
    // A new table won't compile until it's listed here.
    State { roll, present, orders: _, statuses: _, journal, last_entry_number: _ } = after

    tx.guard_rule(
      "the roll has at most 10,000 members",
      roll.size() <= max_seats,
      message: "The roll is full.",
    )

    only_members = present.all_changes(
      before.present,
      (id, _, since) => since is none or roll.has(id),
    )
      and roll.all_changes(
        before.roll,
        (id, _, member) => member is not none or not present.has(id),
      )
    kept_only_members = tx.keeps_rule("only members on the roll are counted", only_members)
    proved require kept_only_members

    only_grows = journal.all_old_rows(before.journal, _ => false)
    kept_only_grows = tx.keeps_rule("nothing in the record is changed or removed", only_grows)
    proved require kept_only_grows
  }
}
