// Undoing a swipe that was made by hand.
part of state

// Puts a member back where they stood before their latest swipe. The bell then goes by the count,
// as it always does, so this never brings an old bell back or ends a suspension.
pub fn State.undo_swipe(edit self, stamp: Stamp, id: Str) {
  claim succeeds == (old @roll.has(id) and old @undoable.has(id))
  claim if succeeds {
    old @undoable.row(id) is some(standing)
      and @present.row(id) == standing.since
      and (@roll_call is none or @marks.has(id) == standing.is_marked)
      and not @undoable.has(id)
  }

  // Nobody else is moved or marked, or loses their own undo.
  claim @present.differs_only_at(old @present, id) and @marks.differs_only_at(old @marks, id)
  claim @undoable.differs_only_at(old @undoable, id)
  claim if succeeds { @goes_by_count((old @status()).at(stamp.now)) }

  // It's recorded as an undo, and not as another swipe.
  claim if succeeds {
    @entry_at((old self).next_key(stamp.now)) is some(entry)
      and entry.event is :swipe_undone(undo)
      and undo.member.id == id
      and not entry.event.is_flagged()
  }

  person = @person(id)
  earlier =
    @undoable.get(id) else fail error.conflict("there's no swipe to undo", code: "nothing_to_undo")
  direction: Direction = if earlier.since is none { :entry } else { :exit }
  @suspend_if_due(stamp.now)
  @undoable.remove(id)
  if earlier.since is some(since) { @present.put(id, since) } else { @present.remove(id) }
  if @roll_call is not none { @set_mark(id, earlier.is_marked) }
  @record(stamp, :swipe_undone(Undo { member: person, direction }))
  @update_bell(stamp.now)
}
