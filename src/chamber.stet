// All that can happen in the chamber. Each change adds to the journal.
part of state

pub fn State.count(self) -> Size { @present.size() }
pub fn State.quorum(self) -> Int? { @orders?.quorum() }

pub fn State.set_orders(edit self, stamp: Stamp, orders: Orders) {
  @orders = orders
  @record(stamp, :orders_set(orders))
}

// Adds a member to the roll, or changes their name or badge.
pub fn State.enroll(edit self, stamp: Stamp, id: MemberId, take member: Member) {
  if @roll.has_conflict(id, member) {
    fail error.conflict("another member has that badge", code: "badge_taken")
  }

  person = Person { id, name: member.name }
  event: Event = if @roll.has(id) { :member_edited(person) } else { :enrolled(person) }
  @roll.put(id, member)
  @record(stamp, event)
}

// Takes a member off the roll, and so out of the count.
pub fn State.remove_member(edit self, stamp: Stamp, id: Str) {
  person = @person(id)
  @roll.remove(id)
  @present.remove(id)
  @record(stamp, :member_removed(person))
}

pub fn State.swipe(edit self, stamp: Stamp, id: Str, direction: Direction) -> Outcome {
  person = @person(id)
  outcome = outcome_of(direction, @present.has(id))
  if outcome is :entered { @present.insert(id, stamp.at) }
  if outcome is :left { @present.remove(id) }
  @record(stamp, :swiped(Swipe { direction, outcome, member: person }))
  outcome
}

pub fn State.swipe_badge(edit self, stamp: Stamp, badge: Str, direction: Direction) -> Outcome {
  if @roll.find(it => it.badge, badge) is some((id, _)) { return @swipe(stamp, id, direction) }
  @record(stamp, :swiped(Swipe { direction, outcome: :unknown_badge, member: none, badge }))
  :unknown_badge
}

table outcome_of(direction: Direction, is_present: Bool) -> Outcome {
  :entry | false => :entered
  :entry | true  => :already_in
  :exit  | true  => :left
  :exit  | false => :unmatched_exit
}

// Fails with 404 if they aren't on the roll.
fn State.person(self, id: Str) -> Person { Person { id, name: error.found(@roll.get(id)).name } }

fn State.record(edit self, stamp: Stamp, take event: Event) {
  @last_entry_number += 1
  entry = Entry { event, by: stamp.by, count: @count(), quorum: @quorum() }
  @journal.insert((stamp.at, @last_entry_number), entry)
}
