// Taking a swipe, by a member's id or by a badge.
part of state

pub fn State.swipe(
  edit self,
  stamp: Stamp,
  id: Str,
  direction: Direction,
  is_by_hand: Bool = false,
) -> Outcome {
  // Any member's swipe is taken.
  claim succeeds == old @roll.has(id)
  claim if succeeds { @follows_swipe(old self, id, direction, result) }
  claim @present.differs_only_at(old @present, id)

  // In a roll call, it marks or unmarks them too, whatever its outcome.
  claim if succeeds and @roll_call is not none { @marks.has(id) == (direction is :entry) }
  claim @marks.differs_only_at(old @marks, id)

  // It can be undone just if it's made by hand and moves them, and no swipe before it can.
  claim if succeeds {
    has_moved = (direction is :entry) != old @present.has(id)
    @undoable.row(id) == if is_by_hand and has_moved { some((old self).standing(id)) } else { none }
  }

  claim @undoable.differs_only_at(old @undoable, id)

  // Even one that moves nobody is recorded, and it's flagged just if it's an exit without an entry.
  claim if succeeds {
    is_unmatched = direction is :exit and not old @present.has(id)
    is_entry_of_swipe(@entry_at((old self).next_key(stamp.now)), id, result, is_unmatched)
  }

  // A swipe that comes once the bell has ended is too late.
  claim if succeeds and old @status() is :ringing(bell) and bell.has_run_out(stamp.now.reading) {
    @status() is :suspended
  }

  person = @person(id)
  @suspend_if_due(stamp.now)
  outcome = outcome_of(direction, @present.has(id))
  if is_by_hand and outcome is :entered | :left {
    @undoable.put(id, Standing { since: @present.get(id), is_marked: @marks.has(id) })
  } else {
    @undoable.remove(id)
  }

  if outcome is :entered { @present.insert(id, stamp.now.at()) }
  if outcome is :left { @present.remove(id) }
  if @roll_call is not none { @set_mark(id, is_marked: direction is :entry) }
  @record(stamp, :swiped(Swipe { direction, outcome, member: person }))
  @update_bell(stamp.now)
  outcome
}

pub fn State.swipe_badge(edit self, stamp: Stamp, badge: Str, direction: Direction) -> Outcome {
  claim succeeds

  // A member's badge is that member's swipe, and can't be undone.
  claim every id: Text {
    if (old self).holds(id, badge) {
      is_unmatched = direction is :exit and not old @present.has(id)
      succeeds
        and @follows_swipe(old self, id, direction, result)
        and not @undoable.has(id)
        and is_entry_of_swipe(@entry_at((old self).next_key(stamp.now)), id, result, is_unmatched)
    }
  }

  // Any other badge moves nobody, and is flagged.
  claim if every id: Text { not (old self).holds(id, badge) } {
    succeeds
      and result is :unknown_badge
      and identical(@present, old @present)
      and identical(@undoable, old @undoable)
      and is_entry_of_swipe(@entry_at((old self).next_key(stamp.now)), none, result, true)
  }

  if @roll.find(it => it.badge, badge) is some((id, _)) { return @swipe(stamp, id, direction) }
  @suspend_if_due(stamp.now)
  @record(stamp, :swiped(Swipe { direction, outcome: :unknown_badge, member: none, badge }))
  :unknown_badge
}

spec fn State.standing(self, id: Str) -> Standing {
  Standing { since: @present.row(id), is_marked: @marks.has(id) }
}

// A swipe leaves its member in or out as they said, and moves nobody else. The count moves by one
// if they crossed the door, and otherwise not at all.
spec fn State.follows_swipe(
  self,
  before: State,
  id: Str,
  direction: Direction,
  outcome: Outcome,
) -> Bool {
  @present.has(id) == (direction is :entry)
    and @present.differs_only_at(before.present, id)
    and match (direction, before.present.has(id)) {
      (:entry, false) => outcome is :entered and @count() == before.count() + 1
      (:entry, true) => outcome is :already_in and @count() == before.count()
      (:exit, true) => outcome is :left and @count() == before.count() - 1
      (:exit, false) => outcome is :unmatched_exit and @count() == before.count()
    }
}

spec fn is_entry_of_swipe(
  row: Entry?,
  member_id: Str?,
  outcome: Outcome,
  is_flagged: Bool,
) -> Bool {
  row is some(entry)
    and entry.event is :swiped(swipe)
    and swipe.member?.id == member_id
    and swipe.outcome == outcome
    and entry.event.is_flagged() == is_flagged
}

table outcome_of(direction: Direction, is_present: Bool) -> Outcome {
  :entry | false => :entered
  :entry | true  => :already_in
  :exit  | true  => :left
  :exit  | false => :unmatched_exit
}
