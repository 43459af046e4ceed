// How the chamber stands at one moment.
import json { Json }
import unicode
import ./state { State }

pub data Attendee { id: Text, name: Text, since: Moment }
pub data Snapshot { count: Int, quorum: Int?, present: List<Attendee> }
pub Snapshot is Json { writes_null = true }

pub fn of(state: State) -> Snapshot {
  var present = state.present.all().map(row => {
    member = state.roll.get(row.key()) else panic("only members on the roll are counted")
    Attendee { id: row.key(), name: member.name, since: row.value() }
  })

  present.sort_by(attendee => unicode.name_key(attendee.name))
  Snapshot { count: state.count(), quorum: state.quorum(), present }
}
