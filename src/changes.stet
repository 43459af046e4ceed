// How a route changes the chamber: in one write, which is stamped with its time and its author.
import error
import server/http { Request, Response, SignedIn }
import server/marks
import ./access { Clerk }
import ./doors
import ./journal { Stamp }
import ./state { State, database }
import ./stopwatch { Timekeeper }

// It edits the State and returns the reply, or fails and so saves nothing.
pub type Change = pure fn(edit State, Stamp) -> Response fails error.Error allowing marks.InTx

pub inline fn by_clerk(clerk: Clerk, request: Request, change: Change) -> Response {
  watch = Timekeeper.stopwatch()
  database.write(request, clerk.caller, (state, tx) => {
    // `Clerk` has already tested the role, but `State.rules` needs it tested in the change.
    if not access.is_clerk(tx.role) { fail error.forbidden() }
    account = tx.members.get(tx.user_id) else panic("the store checks the caller of each change")
    change(edit state, Stamp { now: watch.read(tx.now), by: account.name })
  })
}

pub inline fn by_door(door: SignedIn<Text>, request: Request, change: Change) -> Response {
  watch = Timekeeper.stopwatch()
  database.write(request, door, (state, tx) => {
    name = doors.name_of_caller(tx) else panic("the store checks the key again at each change")
    change(edit state, Stamp { now: watch.read(tx.now), by: name })
  })
}
