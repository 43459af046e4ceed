// Keeping the roll.
part of state

// Adds a member to the roll, or changes their name or badge.
pub fn State.enroll(edit self, stamp: Stamp, id: MemberId, take member: Member) {
  // Only another member's badge is refused.
  claim succeeds or any other: Text { other != id and (old self).holds(other, old member.badge) }
  claim if succeeds { @roll.row(id) == old member }
  claim @roll.differs_only_at(old @roll, id) and identical(@present, old @present)
  claim identical(@marks, old @marks)

  if @roll.find(it => it.badge, member.badge) is some((holder, _)) and holder != id {
    fail error.conflict("another member has that badge", code: "badge_taken")
  }

  @suspend_if_due(stamp.now)
  person = Person { id, name: member.name }
  event: Event = if @roll.has(id) { :member_edited(person) } else { :enrolled(person) }
  @roll.put(id, member)
  @record(stamp, event)
}

// Takes a member off the roll, and so out of the count.
pub fn State.remove_member(edit self, stamp: Stamp, id: Str) {
  claim succeeds == old @roll.has(id)
  claim if succeeds {
    not @roll.has(id) and not @present.has(id) and not @marks.has(id)
  }

  claim @roll.differs_only_at(old @roll, id) and @present.differs_only_at(old @present, id)
  claim @marks.differs_only_at(old @marks, id)

  person = @person(id)
  @suspend_if_due(stamp.now)
  @roll.remove(id)
  @present.remove(id)
  @marks.remove(id)
  @undoable.remove(id)
  @record(stamp, :member_removed(person))
  @update_bell(stamp.now)
}

// Fails with 404 if they aren't on the roll.
fn State.person(self, id: Str) -> Person { Person { id, name: error.found(@roll.get(id)).name } }

// This reads the roll itself, and not its index of badges.
spec fn State.holds(self, id: Str, badge: Str) -> Bool {
  @roll.row(id) is some(member) and member.badge == badge
}
