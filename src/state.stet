// The stored data, and the rules that every change to it has to pass.
import error
import server/saved_state { Tx }
import server/store
import ./orders { Orders, max_seats }
import ./roll { Member, MemberId, Roll }

pub type State {
  pub readonly roll: Roll = store.Table(),  // by member id
  pub readonly orders: Orders? = none,      // none until the clerk first enters them
}

pub State is store.Tables

pub const database = saved_state.Database<State>.new()

pub State is saved_state.Stored {
  keeps_members = true

  fn rules(_before: State, after: State, edit tx: Tx) {
    State { roll, orders: _ } = after  // A new table won't compile until it's listed here.
    tx.guard_rule(
      "the roll has at most 10,000 members",
      roll.size() <= max_seats,
      message: "The roll is full.",
    )
  }
}

// Adds a member to the roll, or changes their name or badge.
pub fn State.enroll(edit self, id: MemberId, take member: Member) {
  if @roll.has_conflict(id, member) {
    fail error.conflict("another member has that badge", code: "badge_taken")
  }

  @roll.put(id, member)
}

pub fn State.quorum(self) -> Int? { @orders?.quorum() }

pub fn State.set_orders(edit self, orders: Orders) { @orders = orders }
