// Starting a roll call, marking members, and closing or canceling it.
part of state

pub fn State.start_roll_call(edit self, stamp: Stamp) {
  claim succeeds == (old @roll_call is none)
  claim if succeeds {
    @roll_call?.started_at == stamp.now.at() and @marks.size() == 0
  }

  claim identical(@present, old @present)

  if @roll_call is not none {
    fail error.conflict("a roll call is already running", code: "roll_call_running")
  }

  @suspend_if_due(stamp.now)
  roll_call = RollCall { started_at: stamp.now.at(), number: @last_entry_number + 1 }
  @set_roll_call(stamp, roll_call, :roll_call_started)
}

// Fails with 409 if there's none.
pub fn State.running_roll_call(self) -> RollCall {
  @roll_call else fail error.conflict("no roll call is running", code: "no_roll_call")
}

// `shown` is the number of the roll call that the caller means, or none for whichever is running.
fn State.check_roll_call(self, shown: Int?) {
  running = @running_roll_call()
  if shown is some(number) and number != running.number {
    fail error.conflict(
      "another roll call has started since the page showed that one",
      code: "other_roll_call",
    )
  }
}

spec fn State.is_calling(self, shown: Int?) -> Bool {
  @roll_call is some(running) and (shown is none or shown == running.number)
}

pub fn State.mark(edit self, id: Str, is_marked: Bool) {
  claim succeeds == (old @roll_call is not none and old @roll.has(id))
  claim if succeeds { @marks.has(id) == is_marked }

  // It changes that one mark, and nothing else.
  claim @marks.differs_only_at(old @marks, id)
  claim identical(self, State { ..old self, marks: @marks })

  _ = @running_roll_call()
  if not @roll.has(id) { fail error.not_found() }
  @set_mark(id, is_marked)
}

fn State.set_mark(edit self, id: Str, is_marked: Bool) {
  if is_marked { @marks.put(id, ()) } else { @marks.remove(id) }
}

// Everyone is moved before anything is recorded or judged, so that all of it has the final count.
pub fn State.close_roll_call(edit self, stamp: Stamp, shown: Int? = none) {
  claim succeeds == (old self).is_calling(shown)
  claim @roll_call == if succeeds { none } else { old @roll_call }

  // Just the marked members are counted, and those who already were keep their time.
  claim if succeeds {
    every id: Text {
      if @roll.has(id) {
        @present.row(id)
          == if old @marks.has(id) { some(old @present.row(id) else stamp.now.at()) } else { none }
      }
    }
  }

  claim if succeeds { @goes_by_count((old @status()).at(stamp.now)) }

  @check_roll_call(shown)
  @suspend_if_due(stamp.now)
  ids = @roll.all().keys()
  calls = ids.map(id => @call_of(id))
  @count_marked(ids, stamp.now.at())
  @record_calls(stamp, calls)
  @set_roll_call(stamp, none, :roll_call_closed)
  @update_bell(stamp.now)
}

fn State.call_of(self, id: Str) -> Call {
  member = @roll.get(id) else panic("the roll has each id that's called")
  is_present = @marks.has(id)
  Call {
    member: Person { id, name: member.name },
    is_present,
    is_correction: is_present != @present.has(id),
  }
}

fn State.count_marked(edit self, ids: [Text], at: Moment) {
  claim identical(self, State { ..old self, present: @present })
    and @present.has_same_origin(old @present)
  claim every id: Text {
    @present.row(id)
      == if ids.has(id) { (old self).since_if_closed(id, at) } else { old @present.row(id) }
  }

  for done, id in ids {
    invariant identical(self, State { ..old self, present: @present })
      and @present.has_same_origin(old @present)
    invariant every other: Text {
      @present.row(other)
        == if ids[..done].has(other) {
          (old self).since_if_closed(other, at)
        } else {
          old @present.row(other)
        }
    }

    if not @marks.has(id) {
      @present.remove(id)
    } else if not @present.has(id) {
      @present.insert(id, at)
    }
  }
}

spec fn State.since_if_closed(self, id: Str, at: Moment) -> Moment? {
  if @marks.has(id) { some(@present.row(id) else at) } else { none }
}

fn State.record_calls(edit self, stamp: Stamp, calls: [Call]) {
  claim @has_recorded(old self, stamp, calls)

  for done, call in calls {
    invariant @has_recorded(old self, stamp, calls[..done])

    @record(stamp, :called(call))
  }
}

// Whether this is `before` with a new entry for each of the calls, in order, and nothing else.
spec fn State.has_recorded(self, before: State, stamp: Stamp, calls: [Call]) -> Bool {
  identical(self, State {
    ..before,
    journal: @journal,
    last_entry_number: @last_entry_number,
    times: @times,
  })
    and @last_entry_number == before.last_entry_number + calls.size
    and @journal.has_same_origin(before.journal)
    and every key: (Moment, Int) {
      i = key.1 - before.last_entry_number - 1
      if key.0 == stamp.now.at() and 0 <= i < calls.size {
        before.entry_at(key) is none
          and @entry_at(key) is some(entry)
          and entry.event == :called(calls[i])
          and entry.by == stamp.by
          and @has_figures_of(entry)
      } else {
        identical(@entry_at(key), before.entry_at(key))
      }
    }
}

pub fn State.cancel_roll_call(edit self, stamp: Stamp, shown: Int? = none) {
  claim succeeds == (old self).is_calling(shown)
  claim @roll_call == if succeeds { none } else { old @roll_call }
  claim identical(@present, old @present)

  @check_roll_call(shown)
  @suspend_if_due(stamp.now)
  @set_roll_call(stamp, none, :roll_call_cancelled)
}

fn State.set_roll_call(edit self, stamp: Stamp, roll_call: RollCall?, take event: Event) {
  @roll_call = roll_call
  @marks.clear()
  @undoable.clear()
  @record(stamp, event)
}
