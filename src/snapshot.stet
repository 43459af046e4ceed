// How the chamber stands at one moment.
import json { Json }
import unicode
import ./status { Status }
import ./state { State }
import ./stopwatch { Now }

pub data Attendee { id: Text, name: Text, since: Moment }
pub data Countdown { started: Moment, ends: Moment, remaining_ms: Int }
pub type Phase = adjourned | sitting | bell | suspended

pub data Snapshot {
  status: Phase,
  count: Int,
  quorum: Int?,
  has_quorum: Bool,
  bell: Countdown?,
  present: List<Attendee>,
  roll_call: Bool,
}

pub Snapshot is Json { writes_null = true }

pub fn of(state: State, now: Now) -> Snapshot {
  claim result.count == state.present.size() and result.present.size == result.count
  claim every attendee in result.present { state.present.has(attendee.id) }
  claim result.quorum == state.orders?.quorum() and result.has_quorum == state.is_quorate()
  claim result.roll_call == (state.roll_call is not none)

  // The status is the one that's saved, and so in the record, whatever the time is.
  claim match state.status() {
    :adjourned => result.status is :adjourned and result.bell is none
    :sitting => result.status is :sitting and result.bell is none
    :ringing(_) => result.status is :bell
    :suspended => result.status is :suspended and result.bell is none
  }

  // A bell is shown with the time that's really left.
  claim if state.status() is :ringing(bell) {
    left = bell.time_left(now.reading)
    result.bell?.remaining_ms == (if left > 0s { left.ms() } else { 0 })
      and result.bell?.ends == bell.end(now)
  }

  var present = state.present.all().map(row => {
    member = state.roll.get(row.key()) else panic("only members on the roll are counted")
    Attendee { id: row.key(), name: member.name, since: row.value() }
  })

  present.sort_by(attendee => unicode.name_key(attendee.name))

  // A bell that has run out isn't a suspension yet, since a swipe that came in time may still be on
  // its way to the disk.
  status = state.status()
  Snapshot {
    status: phase_of(status),
    count: state.count(),
    quorum: state.quorum(),
    has_quorum: state.has_quorum(),
    bell: countdown(status, now),
    present,
    roll_call: state.roll_call is not none,
  }
}

table phase_of(status: Status) -> Phase {
  :adjourned  => :adjourned
  :sitting    => :sitting
  :ringing(_) => :bell
  :suspended  => :suspended
}

fn countdown(status: Status, now: Now) -> Countdown? {
  :ringing(bell) = status else return none
  remaining_ms = max(bell.time_left(now.reading).ms(), 0)
  Countdown { started: bell.started, ends: bell.end(now), remaining_ms }
}
