// The clerk's routes for the quorum's figures and the roll.
import error
import json { Json }
import server/http { Request, Response }
import server/verbs { Verbs }
import ./access { Clerk }
import ./changes
import ./orders { Basis, Orders }
import ./refusals
import ./roll { Badge, Member, MemberId, Name }
import ./state { database }

pub fn add_routes(edit router: http.Router<Text>) {
  router.read("GET /orders", get_orders)

  // allow(mass-assignment): the clerk sets every field of the orders.
  router.write("PUT /orders", put_orders)
  router.read("GET /members", list_members)
  router.write("PUT /members/:id", put_member)
  router.write("DELETE /members/:id", delete_member)
}

data OrdersReply is Json { orders: Orders, filled_seats: Int, quorum: Int }

fn describe(orders: Orders) -> OrdersReply {
  OrdersReply { orders, filled_seats: orders.filled_seats(), quorum: orders.quorum() }
}

fn get_orders(_: Clerk) -> OrdersReply { describe(error.found(database.state().orders)) }

data OrdersQuery { shown: Int?, page: Int? }
OrdersQuery is http.Query { null_is_none = false }

fn put_orders(clerk: Clerk, request: Request, query: OrdersQuery, orders: Orders) -> Response {
  changes.by_clerk(clerk, request, (state, stamp) => {
    state.set_orders(stamp, orders, Basis { shown: query.shown, page: query.page })
    http.json_of(200, describe(orders))
  })
}

data MemberForm is Json { name: Name, badge: Badge }
data MemberReply is Json { id: Text, name: Text, badge: Text }
data RollReply is Json { members: List<MemberReply> }

fn list_members(_: Clerk, request: Request) -> RollReply {
  database.read(request, state => {
    members = state.roll.all().map(row => {
      MemberReply { id: row.key(), name: row.value().name, badge: row.value().badge }
    })

    RollReply { members }
  })
}

fn put_member(clerk: Clerk, request: Request, id: MemberId, form: MemberForm) -> Response {
  changes.by_clerk(clerk, request, (state, stamp) => {
    state.enroll(stamp, id, Member { name: form.name, badge: form.badge })
    http.json_of(200, MemberReply { id, name: form.name, badge: form.badge })
  })
}

fn delete_member(clerk: Clerk, request: Request, id: MemberId) -> Response {
  refusals.track_removal(id, () => changes.by_clerk(clerk, request, (state, stamp) => {
    state.remove_member(stamp, id)
    http.empty(204)
  }))
}
