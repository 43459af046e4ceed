// The clerk's routes for the quorum's figures and the roll.
import error
import json { Json }
import server/http { Request, Response }
import server/saved_state { Tx }
import server/verbs { Verbs }
import ./access { Clerk, Role }
import ./journal { Direction, Outcome, Stamp }
import ./orders { Basis, Orders }
import ./refusals { Refusals }
import ./roll { Badge, Member, MemberId, Name }
import ./state { database }
import ./stopwatch { Stopwatch, Timekeeper }

pub fn add_routes(edit router: http.Router<Text>) {
  router.read("GET /orders", get_orders)

  // allow(mass-assignment): the clerk sets every field of the orders.
  router.write("PUT /orders", put_orders)
  router.read("GET /members", list_members)
  router.write("PUT /members/:id", put_member)
  router.write("DELETE /members/:id", delete_member)
  router.write("POST /members/:id/swipes", swipe_by_hand)
  router.write("POST /members/:id/swipes/undo", undo_swipe)
}

// A route's `Clerk` has already tested the role, but `State.rules` needs it tested in the change.
pub fn check_clerk(tx: Tx) {
  if tx.role < Role.clerk.rank { fail error.forbidden() }
}

pub fn stamp(tx: Tx, watch: Stopwatch) -> Stamp {
  check_clerk(tx)
  account = tx.members.get(tx.user_id) else panic("the store checks the caller of each change")
  Stamp { now: watch.read(tx.now), by: account.name }
}

data OrdersReply is Json { orders: Orders, filled_seats: Int, quorum: Int }

fn describe(orders: Orders) -> OrdersReply {
  OrdersReply { orders, filled_seats: orders.filled_seats(), quorum: orders.quorum() }
}

fn get_orders(_: Clerk) -> OrdersReply { describe(error.found(database.state().orders)) }

data OrdersQuery { shown: Int?, page: Int? }
OrdersQuery is http.Query { null_is_none = false }

fn put_orders(clerk: Clerk, request: Request, query: OrdersQuery, orders: Orders) -> Response {
  watch = Timekeeper.stopwatch()
  database.write(request, clerk.caller, (state, tx) => {
    state.set_orders(stamp(tx, watch), orders, Basis { shown: query.shown, page: query.page })
    http.json_of(200, describe(orders))
  })
}

data MemberForm is Json { name: Name, badge: Badge }
data MemberReply is Json { id: Text, name: Text, badge: Text }
data RollReply is Json { members: List<MemberReply> }

fn list_members(_: Clerk, request: Request) -> RollReply {
  database.read(request, state => {
    members = state.roll.all().map(row => {
      MemberReply { id: row.key(), name: row.value().name, badge: row.value().badge }
    })

    RollReply { members }
  })
}

fn put_member(clerk: Clerk, request: Request, id: MemberId, form: MemberForm) -> Response {
  watch = Timekeeper.stopwatch()
  database.write(request, clerk.caller, (state, tx) => {
    state.enroll(stamp(tx, watch), id, Member { name: form.name, badge: form.badge })
    http.json_of(200, MemberReply { id, name: form.name, badge: form.badge })
  })
}

fn delete_member(clerk: Clerk, request: Request, id: MemberId) -> Response {
  watch = Timekeeper.stopwatch()
  response = database.write(request, clerk.caller, (state, tx) => {
    state.remove_member(stamp(tx, watch), id)
    http.empty(204)
  })

  // The turn is taken last, to cover a swipe that was refused while this was being saved.
  if not response.is_repeat { Refusals.account_for(id, Refusals.next_turn()) }
  response
}

data SwipeForm is Json { direction: Direction }
data SwipeReply is Json { outcome: Outcome }

// For a member who has no badge with them, or went through a door without swiping.
fn swipe_by_hand(clerk: Clerk, request: Request, id: MemberId, form: SwipeForm) -> Response {
  watch = Timekeeper.stopwatch()
  refusals.track_swipe(
    () => if database.state().roll.has(id) { some(id) } else { none },
    () => {
      database.write(request, clerk.caller, (state, tx) => {
        outcome = state.swipe(stamp(tx, watch), id, form.direction, is_by_hand: true)
        http.json_of(200, SwipeReply { outcome })
      })
    },
  )
}

fn undo_swipe(clerk: Clerk, request: Request, id: MemberId) -> Response {
  watch = Timekeeper.stopwatch()
  database.write(request, clerk.caller, (state, tx) => {
    state.undo_swipe(stamp(tx, watch), id)
    http.empty(204)
  })
}
