// The record of all that has happened in the chamber.
import server/store
import ./orders { Orders }
import ./status { Bell }
import ./stopwatch { Now }

// A member as they were named at the time, since they may later be renamed or leave the roll.
pub data Person { id: Text, name: Text }

pub type Direction = entry | exit

// What a swipe came to.
pub type Outcome = entered | left | already_in | unmatched_exit | unknown_badge

// `member` is none if the badge is nobody's. Only then is the badge recorded, since whoever knows a
// member's could copy it.
pub data Swipe { direction: Direction, outcome: Outcome, member: Person?, badge: Text? = none }

// A swipe by hand that a clerk took back. `direction` is the swipe's.
pub data Undo { member: Person, direction: Direction }

// What closing a roll call found of one member. It's a correction if that moved them in or out.
pub data Call { member: Person, is_present: Bool, is_correction: Bool }

pub type Event =
  | swiped(Swipe)
  | enrolled(Person)
  | member_edited(Person)
  | member_removed(Person)
  | orders_set(Orders)
  | opened
  | bell_started(Bell)
  | quorum_restored
  | suspended
  | resumed
  | adjourned
  | clock_changed(Bell)  // during this bell, whose `ends` is by the new time
  | roll_call_started
  | roll_call_cancelled
  | called(Call)
  | roll_call_closed
  | swipe_undone(Undo)

pub fn Event.member(self) -> Person? {
  match self {
    :swiped(swipe) => swipe.member
    :enrolled(person) | :member_edited(person) | :member_removed(person) => person
    :called(call) => call.member
    :swipe_undone(undo) => undo.member
    else => none
  }
}

// Whether it's a swipe that someone should look into.
pub fn Event.is_flagged(self) -> Bool {
  self is :swiped(swipe) and swipe.outcome is :unmatched_exit | :unknown_badge
}

// When something is done, and by which account or door. `by` is none for what the service does by
// itself, such as starting the bell.
pub data Stamp { now: Now, by: Text? = none }

// `count` and `quorum` are as they were just after the event.
pub data Entry { event: Event, by: Text?, count: Size, quorum: Int? }

// A key is an entry's time and its number. Entries are numbered from 1, in the order that they
// happened. The journal only grows, so it's on disk.
pub type Journal = store.Table<(Moment, Int), Entry, store.OnDisk, EntryIndexes>

pub data EntryIndexes { flagged: store.Index<Moment> }

pub EntryIndexes is store.Indexes<(Moment, Int), Entry> {
  fn add_keys(edit self, key: (Moment, Int), entry: Entry) {
    if entry.event.is_flagged() { @flagged.add(key.0) }
  }
}
