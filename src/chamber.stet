// All that can happen in the chamber. Each change but a mark adds to the journal.
//
// A change begins with `suspend_if_due`, so that nothing which comes too late can save the sitting,
// however late the timer is. If it may move the count or the quorum, it ends with `update_bell`.
part of state

pub fn State.count(self) -> Size { @present.size() }
pub fn State.quorum(self) -> Int? { @orders?.quorum() }
pub fn State.has_quorum(self) -> Bool { @quorum() is some(quorum) and @count() >= quorum }

// As it was last saved. A bell may have run out since, which `Status.at` allows for.
pub fn State.status(self) -> Status { @statuses.get(status_key) else :adjourned }

// ## The figures and the roll

pub fn State.set_orders(edit self, stamp: Stamp, orders: Orders, basis: Basis = Basis {}) {
  claim succeeds == (old @revision).is_known_to(basis)
  claim @orders == if succeeds { some(orders) } else { old @orders }
  claim if @orders != old @orders { @revision == (old @revision).next(basis.page) }
  claim identical(@present, old @present)

  if not @revision.is_known_to(basis) {
    fail error.conflict(
      "someone else has changed the figures since the page showed them",
      code: "figures_changed",
    )
  }

  @suspend_if_due(stamp.now)
  if @orders != orders { @revision = @revision.next(basis.page) }
  @orders = orders
  @record(stamp, :orders_set(orders))
  @update_bell(stamp.now)
}

// Adds a member to the roll, or changes their name or badge.
pub fn State.enroll(edit self, stamp: Stamp, id: MemberId, take member: Member) {
  // Only another member's badge is refused.
  claim succeeds or any other: Text { other != id and (old self).holds(other, old member.badge) }
  claim if succeeds { @roll.row(id) == old member }
  claim @roll.differs_only_at(old @roll, id) and identical(@present, old @present)
  claim identical(@marks, old @marks)

  if @roll.find(it => it.badge, member.badge) is some((holder, _)) and holder != id {
    fail error.conflict("another member has that badge", code: "badge_taken")
  }

  @suspend_if_due(stamp.now)
  person = Person { id, name: member.name }
  event: Event = if @roll.has(id) { :member_edited(person) } else { :enrolled(person) }
  @roll.put(id, member)
  @record(stamp, event)
}

// Takes a member off the roll, and so out of the count.
pub fn State.remove_member(edit self, stamp: Stamp, id: Str) {
  claim succeeds == old @roll.has(id)
  claim if succeeds {
    not @roll.has(id) and not @present.has(id) and not @marks.has(id)
  }

  claim @roll.differs_only_at(old @roll, id) and @present.differs_only_at(old @present, id)
  claim @marks.differs_only_at(old @marks, id)

  person = @person(id)
  @suspend_if_due(stamp.now)
  @roll.remove(id)
  @present.remove(id)
  @marks.remove(id)
  @undoable.remove(id)
  @record(stamp, :member_removed(person))
  @update_bell(stamp.now)
}

// ## Swipes

pub fn State.swipe(
  edit self,
  stamp: Stamp,
  id: Str,
  direction: Direction,
  is_by_hand: Bool = false,
) -> Outcome {
  // Any member's swipe is taken.
  claim succeeds == old @roll.has(id)
  claim if succeeds { @follows_swipe(old self, id, direction, result) }
  claim @present.differs_only_at(old @present, id)

  // In a roll call, it marks or unmarks them too, whatever its outcome.
  claim if succeeds and @roll_call is not none { @marks.has(id) == (direction is :entry) }
  claim @marks.differs_only_at(old @marks, id)

  // It can be undone just if it's made by hand and moves them, and no swipe before it can.
  claim if succeeds {
    has_moved = (direction is :entry) != old @present.has(id)
    @undoable.row(id) == if is_by_hand and has_moved { some((old self).standing(id)) } else { none }
  }

  claim @undoable.differs_only_at(old @undoable, id)

  // Even one that moves nobody is recorded, and it's flagged just if it's an exit without an entry.
  claim if succeeds {
    is_unmatched = direction is :exit and not old @present.has(id)
    is_entry_of_swipe(@entry_at((old self).next_key(stamp.now)), id, result, is_unmatched)
  }

  // A swipe that comes once the bell has ended is too late.
  claim if succeeds and old @status() is :ringing(bell) and bell.has_run_out(stamp.now.reading) {
    @status() is :suspended
  }

  person = @person(id)
  @suspend_if_due(stamp.now)
  outcome = outcome_of(direction, @present.has(id))
  if is_by_hand and outcome is :entered | :left {
    @undoable.put(id, Standing { since: @present.get(id), is_marked: @marks.has(id) })
  } else {
    @undoable.remove(id)
  }

  if outcome is :entered { @present.insert(id, stamp.now.at()) }
  if outcome is :left { @present.remove(id) }
  if @roll_call is not none { @set_mark(id, is_marked: direction is :entry) }
  @record(stamp, :swiped(Swipe { direction, outcome, member: person }))
  @update_bell(stamp.now)
  outcome
}

pub fn State.swipe_badge(edit self, stamp: Stamp, badge: Str, direction: Direction) -> Outcome {
  claim succeeds

  // A member's badge is that member's swipe, and can't be undone.
  claim every id: Text {
    if (old self).holds(id, badge) {
      is_unmatched = direction is :exit and not old @present.has(id)
      succeeds
        and @follows_swipe(old self, id, direction, result)
        and not @undoable.has(id)
        and is_entry_of_swipe(@entry_at((old self).next_key(stamp.now)), id, result, is_unmatched)
    }
  }

  // Any other badge moves nobody, and is flagged.
  claim if every id: Text { not (old self).holds(id, badge) } {
    succeeds
      and result is :unknown_badge
      and identical(@present, old @present)
      and identical(@undoable, old @undoable)
      and is_entry_of_swipe(@entry_at((old self).next_key(stamp.now)), none, result, true)
  }

  if @roll.find(it => it.badge, badge) is some((id, _)) { return @swipe(stamp, id, direction) }
  @suspend_if_due(stamp.now)
  @record(stamp, :swiped(Swipe { direction, outcome: :unknown_badge, member: none, badge }))
  :unknown_badge
}

// Puts a member back where they stood before their latest swipe. The bell then goes by the count,
// as it always does, so this never brings an old bell back or ends a suspension.
pub fn State.undo_swipe(edit self, stamp: Stamp, id: Str) {
  claim succeeds == (old @roll.has(id) and old @undoable.has(id))
  claim if succeeds {
    old @undoable.row(id) is some(standing)
      and @present.row(id) == standing.since
      and (@roll_call is none or @marks.has(id) == standing.is_marked)
      and not @undoable.has(id)
  }

  // Nobody else is moved or marked, or loses their own undo.
  claim @present.differs_only_at(old @present, id) and @marks.differs_only_at(old @marks, id)
  claim @undoable.differs_only_at(old @undoable, id)
  claim if succeeds { @goes_by_count((old @status()).at(stamp.now)) }

  // It's recorded as an undo, and not as another swipe.
  claim if succeeds {
    @entry_at((old self).next_key(stamp.now)) is some(entry)
      and entry.event is :swipe_undone(undo)
      and undo.member.id == id
      and not entry.event.is_flagged()
  }

  person = @person(id)
  earlier =
    @undoable.get(id) else fail error.conflict("there's no swipe to undo", code: "nothing_to_undo")
  direction: Direction = if earlier.since is none { :entry } else { :exit }
  @suspend_if_due(stamp.now)
  @undoable.remove(id)
  if earlier.since is some(since) { @present.put(id, since) } else { @present.remove(id) }
  if @roll_call is not none { @set_mark(id, earlier.is_marked) }
  @record(stamp, :swipe_undone(Undo { member: person, direction }))
  @update_bell(stamp.now)
}

spec fn State.standing(self, id: Str) -> Standing {
  Standing { since: @present.row(id), is_marked: @marks.has(id) }
}

// This reads the roll itself, and not its index of badges.
spec fn State.holds(self, id: Str, badge: Str) -> Bool {
  @roll.row(id) is some(member) and member.badge == badge
}

// A swipe leaves its member in or out as they said, and moves nobody else. The count moves by one
// if they crossed the door, and otherwise not at all.
spec fn State.follows_swipe(
  self,
  before: State,
  id: Str,
  direction: Direction,
  outcome: Outcome,
) -> Bool {
  @present.has(id) == (direction is :entry)
    and @present.differs_only_at(before.present, id)
    and match (direction, before.present.has(id)) {
      (:entry, false) => outcome is :entered and @count() == before.count() + 1
      (:entry, true) => outcome is :already_in and @count() == before.count()
      (:exit, true) => outcome is :left and @count() == before.count() - 1
      (:exit, false) => outcome is :unmatched_exit and @count() == before.count()
    }
}

// The journal is on disk, and check refuses a claim that names it beside `has` on another table.
spec fn State.entry_at(self, key: (Moment, Int)) -> Entry? { @journal.row(key) }

// The key of the next entry, after any suspension that's due.
spec fn State.next_key(self, now: Now) -> (Moment, Int) {
  is_due = @status() is :ringing(bell) and bell.has_run_out(now.reading)
  (now.at(), @last_entry_number + if is_due { 2 } else { 1 })
}

spec fn is_entry_of_swipe(
  row: Entry?,
  member_id: Str?,
  outcome: Outcome,
  is_flagged: Bool,
) -> Bool {
  row is some(entry)
    and entry.event is :swiped(swipe)
    and swipe.member?.id == member_id
    and swipe.outcome == outcome
    and entry.event.is_flagged() == is_flagged
}

table outcome_of(direction: Direction, is_present: Bool) -> Outcome {
  :entry | false => :entered
  :entry | true  => :already_in
  :exit  | true  => :left
  :exit  | false => :unmatched_exit
}

// Fails with 404 if they aren't on the roll.
fn State.person(self, id: Str) -> Person { Person { id, name: error.found(@roll.get(id)).name } }

// ## The roll call

pub fn State.start_roll_call(edit self, stamp: Stamp) {
  claim succeeds == (old @roll_call is none)
  claim if succeeds {
    @roll_call?.started_at == stamp.now.at() and @marks.size() == 0
  }

  claim identical(@present, old @present)

  if @roll_call is not none {
    fail error.conflict("a roll call is already running", code: "roll_call_running")
  }

  @suspend_if_due(stamp.now)
  roll_call = RollCall { started_at: stamp.now.at(), number: @last_entry_number + 1 }
  @set_roll_call(stamp, roll_call, :roll_call_started)
}

// Fails with 409 if there's none.
pub fn State.running_roll_call(self) -> RollCall {
  @roll_call else fail error.conflict("no roll call is running", code: "no_roll_call")
}

// `shown` is the number of the roll call that the caller means, or none for whichever is running.
fn State.check_roll_call(self, shown: Int?) {
  running = @running_roll_call()
  if shown is some(number) and number != running.number {
    fail error.conflict(
      "another roll call has started since the page showed that one",
      code: "other_roll_call",
    )
  }
}

spec fn State.is_calling(self, shown: Int?) -> Bool {
  @roll_call is some(running) and (shown is none or shown == running.number)
}

pub fn State.mark(edit self, id: Str, is_marked: Bool) {
  claim succeeds == (old @roll_call is not none and old @roll.has(id))
  claim if succeeds { @marks.has(id) == is_marked }

  // It changes that one mark, and nothing else.
  claim @marks.differs_only_at(old @marks, id)
  claim identical(self, State { ..old self, marks: @marks })

  _ = @running_roll_call()
  if not @roll.has(id) { fail error.not_found() }
  @set_mark(id, is_marked)
}

fn State.set_mark(edit self, id: Str, is_marked: Bool) {
  if is_marked { @marks.put(id, ()) } else { @marks.remove(id) }
}

// Everyone is moved before anything is recorded or judged, so that all of it has the final count.
pub fn State.close_roll_call(edit self, stamp: Stamp, shown: Int? = none) {
  claim succeeds == (old self).is_calling(shown)
  claim @roll_call == if succeeds { none } else { old @roll_call }

  // Just the marked members are counted, and those who already were keep their time.
  claim if succeeds {
    every id: Text {
      if @roll.has(id) {
        @present.row(id)
          == if old @marks.has(id) { some(old @present.row(id) else stamp.now.at()) } else { none }
      }
    }
  }

  claim if succeeds { @goes_by_count((old @status()).at(stamp.now)) }

  @check_roll_call(shown)
  @suspend_if_due(stamp.now)
  ids = @roll.all().keys()
  calls = ids.map(id => @call_of(id))
  @count_marked(ids, stamp.now.at())
  @record_calls(stamp, calls)
  @set_roll_call(stamp, none, :roll_call_closed)
  @update_bell(stamp.now)
}

fn State.call_of(self, id: Str) -> Call {
  member = @roll.get(id) else panic("the roll has each id that's called")
  is_present = @marks.has(id)
  Call {
    member: Person { id, name: member.name },
    is_present,
    is_correction: is_present != @present.has(id),
  }
}

fn State.count_marked(edit self, ids: [Text], at: Moment) {
  claim identical(self, State { ..old self, present: @present })
    and @present.has_same_origin(old @present)
  claim every id: Text {
    @present.row(id)
      == if ids.has(id) { (old self).since_if_closed(id, at) } else { old @present.row(id) }
  }

  for done, id in ids {
    invariant identical(self, State { ..old self, present: @present })
      and @present.has_same_origin(old @present)
    invariant every other: Text {
      @present.row(other)
        == if ids[..done].has(other) {
          (old self).since_if_closed(other, at)
        } else {
          old @present.row(other)
        }
    }

    if not @marks.has(id) {
      @present.remove(id)
    } else if not @present.has(id) {
      @present.insert(id, at)
    }
  }
}

spec fn State.since_if_closed(self, id: Str, at: Moment) -> Moment? {
  if @marks.has(id) { some(@present.row(id) else at) } else { none }
}

fn State.record_calls(edit self, stamp: Stamp, calls: [Call]) {
  claim @has_recorded(old self, stamp, calls)

  for done, call in calls {
    invariant @has_recorded(old self, stamp, calls[..done])

    @record(stamp, :called(call))
  }
}

// Whether this is `before` with a new entry for each of the calls, in order, and nothing else.
spec fn State.has_recorded(self, before: State, stamp: Stamp, calls: [Call]) -> Bool {
  identical(self, State {
    ..before,
    journal: @journal,
    last_entry_number: @last_entry_number,
    times: @times,
  })
    and @last_entry_number == before.last_entry_number + calls.size
    and @journal.has_same_origin(before.journal)
    and every key: (Moment, Int) {
      i = key.1 - before.last_entry_number - 1
      if key.0 == stamp.now.at() and 0 <= i < calls.size {
        before.entry_at(key) is none
          and @entry_at(key) is some(entry)
          and entry.event == :called(calls[i])
          and entry.by == stamp.by
          and @has_figures_of(entry)
      } else {
        identical(@entry_at(key), before.entry_at(key))
      }
    }
}

pub fn State.cancel_roll_call(edit self, stamp: Stamp, shown: Int? = none) {
  claim succeeds == (old self).is_calling(shown)
  claim @roll_call == if succeeds { none } else { old @roll_call }
  claim identical(@present, old @present)

  @check_roll_call(shown)
  @suspend_if_due(stamp.now)
  @set_roll_call(stamp, none, :roll_call_cancelled)
}

fn State.set_roll_call(edit self, stamp: Stamp, roll_call: RollCall?, take event: Event) {
  @roll_call = roll_call
  @marks.clear()
  @undoable.clear()
  @record(stamp, event)
}

// ## The sitting and the bell

pub fn State.open(edit self, stamp: Stamp) {
  claim succeeds == (old @status() is :adjourned and (old self).is_quorate())
  claim if succeeds { @status() is :sitting }

  if @status() is not :adjourned {
    fail error.conflict("the last sitting hasn't been adjourned", code: "not_adjourned")
  }

  @begin_business(stamp, :opened)
}

pub fn State.resume(edit self, stamp: Stamp) {
  claim succeeds == ((old @status()).at(stamp.now) is :suspended and (old self).is_quorate())
  claim if succeeds { @status() is :sitting }

  @suspend_if_due(stamp.now)
  if @status() is not :suspended {
    fail error.conflict("no sitting is suspended", code: "not_suspended")
  }

  @begin_business(stamp, :resumed)
}

// For claims, so that they don't share a mistake with `has_quorum`.
pub spec fn State.is_quorate(self) -> Bool {
  @orders is some(orders) and @present.size() >= orders.quorum()
}

// A sitting goes by the final count alone. A bell that's still short is the same bell, and one that
// has run out isn't undone.
spec fn State.goes_by_count(self, was: Status) -> Bool {
  match was {
    :sitting => if @is_quorate() { @status() is :sitting } else { @status() is :ringing(_) }
    :ringing(bell) => @status() == if @is_quorate() { :sitting } else { :ringing(bell) }
    :suspended => @status() is :suspended
    :adjourned => @status() is :adjourned
  }
}

fn State.begin_business(edit self, stamp: Stamp, take event: Event) {
  if @orders is none {
    fail error.conflict("the seats haven't been entered", code: "no_orders")
  }

  if not @has_quorum() { fail error.conflict("there's no quorum", code: "no_quorum") }
  @set_status(stamp, :sitting, event)
}

// This also ends a bell or a suspension.
pub fn State.adjourn(edit self, stamp: Stamp) {
  claim succeeds == (old @status() is not :adjourned)
  claim @status() is :adjourned

  if @status() is :adjourned {
    fail error.conflict("there's no sitting", code: "no_sitting")
  }

  @suspend_if_due(stamp.now)
  @undoable.clear()
  @set_status(stamp, :adjourned, :adjourned)
}

// The suspension is recorded at the bell's end, even if it's only noticed later.
pub fn State.suspend_if_due(edit self, now: Now) {
  claim @status() == (old @status()).at(now)

  status = @status()
  if status is :ringing(bell) and status.at(now) is :suspended {
    @statuses.put(status_key, :suspended)
    @record_at(bell.end(now), Stamp { now }, :suspended)
  }
}

// The timer's change. It saves a bell's end by a clock that has been changed, since that's all that
// the next run of the service has to go by.
pub fn State.keep_time(edit self, now: Now) {
  @suspend_if_due(now)
  if @status() is :ringing(bell) and bell.end_by(now.reading) != bell.ends {
    adjusted = bell.adjusted(now.reading)
    @set_status(Stamp { now }, :ringing(adjusted), :clock_changed(adjusted))
  }
}

fn State.update_bell(edit self, now: Now) {
  match @status() {
    :sitting => if not @has_quorum() {
      orders = @orders else panic("a sitting can't open without orders")
      bell = Bell(now.reading, orders.bell_period())
      @set_status(Stamp { now }, :ringing(bell), :bell_started(bell))
    }
    :ringing(_) => if @has_quorum() { @set_status(Stamp { now }, :sitting, :quorum_restored) }
    :adjourned | :suspended => {}
  }
}

fn State.set_status(edit self, stamp: Stamp, status: Status, take event: Event) {
  @statuses.put(status_key, status)
  @record(stamp, event)
}

// ## The journal

fn State.record(edit self, stamp: Stamp, take event: Event) {
  @record_at(stamp.now.at(), stamp, event)
}

fn State.record_at(edit self, at: Moment, stamp: Stamp, take event: Event) {
  @times.put(time_key, stamp.now)
  @last_entry_number += 1
  entry = Entry { event, by: stamp.by, count: @count(), quorum: @quorum() }
  @journal.insert((at, @last_entry_number), entry)
}
