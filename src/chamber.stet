// What the changes in chamber/ share. Each of them but a mark adds to the journal.
//
// A change begins with `suspend_if_due`, so that nothing which comes too late can save the sitting,
// however late the timer is. If it may move the count or the quorum, it ends with `update_bell`.
part of state

pub fn State.count(self) -> Size { @present.size() }
pub fn State.quorum(self) -> Int? { @orders?.quorum() }
pub fn State.has_quorum(self) -> Bool { @quorum() is some(quorum) and @count() >= quorum }

// As it was last saved. A bell may have run out since, which `Status.at` allows for.
pub fn State.status(self) -> Status { @statuses.get(status_key) else :adjourned }

// For claims, so that they don't share a mistake with `has_quorum`.
pub spec fn State.is_quorate(self) -> Bool {
  @orders is some(orders) and @present.size() >= orders.quorum()
}

// ## The bell

// The suspension is recorded at the bell's end, even if it's only noticed later.
pub fn State.suspend_if_due(edit self, now: Now) {
  claim @status() == (old @status()).at(now)

  status = @status()
  if status is :ringing(bell) and status.at(now) is :suspended {
    @statuses.put(status_key, :suspended)
    @record_at(bell.end(now), Stamp { now }, :suspended)
  }
}

// The timer's change. It saves a bell's end by a clock that has been changed, since that's all that
// the next run of the service has to go by.
pub fn State.keep_time(edit self, now: Now) {
  @suspend_if_due(now)
  if @status() is :ringing(bell) and bell.end_by(now.reading) != bell.ends {
    adjusted = bell.adjusted(now.reading)
    @set_status(Stamp { now }, :ringing(adjusted), :clock_changed(adjusted))
  }
}

fn State.update_bell(edit self, now: Now) {
  match @status() {
    :sitting => if not @has_quorum() {
      orders = @orders else panic("a sitting can't open without orders")
      bell = Bell(now.reading, orders.bell_period())
      @set_status(Stamp { now }, :ringing(bell), :bell_started(bell))
    }
    :ringing(_) => if @has_quorum() { @set_status(Stamp { now }, :sitting, :quorum_restored) }
    :adjourned | :suspended => {}
  }
}

// A sitting goes by the final count alone. A bell that's still short is the same bell, and one that
// has run out isn't undone.
spec fn State.goes_by_count(self, was: Status) -> Bool {
  match was {
    :sitting => if @is_quorate() { @status() is :sitting } else { @status() is :ringing(_) }
    :ringing(bell) => @status() == if @is_quorate() { :sitting } else { :ringing(bell) }
    :suspended => @status() is :suspended
    :adjourned => @status() is :adjourned
  }
}

fn State.set_status(edit self, stamp: Stamp, status: Status, take event: Event) {
  @statuses.put(status_key, status)
  @record(stamp, event)
}

// ## The journal

fn State.record(edit self, stamp: Stamp, take event: Event) {
  @record_at(stamp.now.at(), stamp, event)
}

fn State.record_at(edit self, at: Moment, stamp: Stamp, take event: Event) {
  @times.put(time_key, stamp.now)
  @last_entry_number += 1
  entry = Entry { event, by: stamp.by, count: @count(), quorum: @quorum() }
  @journal.insert((at, @last_entry_number), entry)
}

// The journal is on disk, and check refuses a claim that names it beside `has` on another table.
spec fn State.entry_at(self, key: (Moment, Int)) -> Entry? { @journal.row(key) }

// The key of the next entry, after any suspension that's due.
spec fn State.next_key(self, now: Now) -> (Moment, Int) {
  is_due = @status() is :ringing(bell) and bell.has_run_out(now.reading)
  (now.at(), @last_entry_number + if is_due { 2 } else { 1 })
}
