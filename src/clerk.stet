// The clerk's routes.
import error
import json { Json }
import server/http { Request, Response }
import server/verbs { Verbs }
import ./access { Clerk }
import ./orders { Orders }
import ./roll { Badge, Member, MemberId, Name }
import ./state { database }

pub fn add_routes(edit router: http.Router<Text>) {
  router.read("GET /orders", get_orders)

  // allow(mass-assignment): the clerk sets every field of the orders.
  router.write("PUT /orders", put_orders)
  router.write("PUT /members/:id", put_member)
}

data OrdersReply is Json { orders: Orders, filled_seats: Int, quorum: Int }

fn describe(orders: Orders) -> OrdersReply {
  OrdersReply { orders, filled_seats: orders.filled_seats(), quorum: orders.quorum() }
}

fn get_orders(_: Clerk) -> OrdersReply { describe(error.found(database.state().orders)) }

fn put_orders(clerk: Clerk, request: Request, orders: Orders) -> Response {
  database.write(request, clerk.caller, (state, _) => {
    state.set_orders(orders)
    http.json_of(200, describe(orders))
  })
}

data MemberForm is Json { name: Name, badge: Badge }
data MemberReply is Json { id: Text, name: Text, badge: Text }

fn put_member(clerk: Clerk, request: Request, id: MemberId, form: MemberForm) -> Response {
  database.write(request, clerk.caller, (state, _) => {
    state.enroll(id, Member { name: form.name, badge: form.badge })
    http.json_of(200, MemberReply { id, name: form.name, badge: form.badge })
  })
}
