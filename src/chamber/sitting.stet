// Opening, resuming and adjourning a sitting.
part of state

pub fn State.open(edit self, stamp: Stamp) {
  claim succeeds == (old @status() is :adjourned and (old self).is_quorate())
  claim if succeeds { @status() is :sitting }

  if @status() is not :adjourned {
    fail error.conflict("the last sitting hasn't been adjourned", code: "not_adjourned")
  }

  @begin_business(stamp, :opened)
}

pub fn State.resume(edit self, stamp: Stamp) {
  claim succeeds == ((old @status()).at(stamp.now) is :suspended and (old self).is_quorate())
  claim if succeeds { @status() is :sitting }

  @suspend_if_due(stamp.now)
  if @status() is not :suspended {
    fail error.conflict("no sitting is suspended", code: "not_suspended")
  }

  @begin_business(stamp, :resumed)
}

fn State.begin_business(edit self, stamp: Stamp, take event: Event) {
  if @orders is none {
    fail error.conflict("the seats haven't been entered", code: "no_orders")
  }

  if not @has_quorum() { fail error.conflict("there's no quorum", code: "no_quorum") }
  @set_status(stamp, :sitting, event)
}

// This also ends a bell or a suspension.
pub fn State.adjourn(edit self, stamp: Stamp) {
  claim succeeds == (old @status() is not :adjourned)
  claim @status() is :adjourned

  if @status() is :adjourned {
    fail error.conflict("there's no sitting", code: "no_sitting")
  }

  @suspend_if_due(stamp.now)
  @undoable.clear()
  @set_status(stamp, :adjourned, :adjourned)
}
