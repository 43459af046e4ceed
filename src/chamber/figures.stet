// Entering the figures that the quorum is worked out from.
part of state

pub fn State.set_orders(edit self, stamp: Stamp, orders: Orders, basis: Basis = Basis {}) {
  claim succeeds == (old @revision).is_known_to(basis)
  claim @orders == if succeeds { some(orders) } else { old @orders }
  claim if @orders != old @orders { @revision == (old @revision).next(basis.page) }
  claim identical(@present, old @present)

  if not @revision.is_known_to(basis) {
    fail error.conflict(
      "someone else has changed the figures since the page showed them",
      code: "figures_changed",
    )
  }

  @suspend_if_due(stamp.now)
  if @orders != orders { @revision = @revision.next(basis.page) }
  @orders = orders
  @record(stamp, :orders_set(orders))
  @update_bell(stamp.now)
}
