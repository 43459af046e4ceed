// The day's record, for the journal clerk.
import csv
import error
import settings
import time
import zone { Zone }
import server/http { Request }
import server/sheets
import server/verbs { Verbs }
import ./access { Officer, Role }
import ./journal { Entry, Event }
import ./state { database }

const batch_size = 1_000

pub fn add_routes(edit router: http.Router<Text>) { router.stream("GET /record/:day", download) }

// It's sent in batches, since a faulty door could fill a day with more than fits in memory.
fn download(officer: Officer, edit out: http.Stream, request: Request, day: time.Date) {
  // A badge that was nobody's when it was swiped may be a member's by now, or later.
  shows_badges = officer.caller.role >= Role.clerk.rank
  local = settings.Given<Zone>.get()
  end = local.start_of_day(error.found(day.plus_days(1)))
  var last_sent = (local.start_of_day(day), 0)  // No entry has the number 0.
  var sheet = csv.Writer.for_people(',', formats)
  sheet.write_row(headings)

  head = http.bytes(200, sheets.content_type, []).as_attachment("record-{day}.csv")
  out.send_with(head, to => {
    to.add("\u{feff}{sheet.take_text()}")  // Excel needs this mark to read accents.
    loop {
      batch = database.read(request, state => {
        state.journal.all().after(last_sent).before(end).limit(batch_size).to_list()
      })

      last_sent = (batch.last() else break).0
      for ((at, number), entry) in batch {
        sheet.write_row(row(local, at, number, entry, shows_badges))
      }

      to.add(sheet.take_text())
    }
  })
}

table Column | format: csv.ColumnFormat {
  number     | :general
  time       | :general
  event      | :words
  flagged    | :words
  member_id  | :codes
  member     | :words
  by         | :words
  count      | :general
  quorum     | :general
  detail     | :words
}

const headings: List<Text> = Column.all.map(column => column.name)
const formats: List<csv.ColumnFormat> = Column.all.map(column => column.format)

fn row(local: Zone, at: Moment, number: Int, entry: Entry, shows_badges: Bool) -> List<Text> {
  claim result.size == headings.size
  claim result[Int(Column.flagged)] == if entry.event.is_flagged() { "yes" } else { "" }
  claim result[Int(Column.count)] == "{entry.count}"
  claim if entry.quorum is some(quorum) { result[Int(Column.quorum)] == "{quorum}" }

  member = entry.event.member()
  Column.all.map(column => match column {
    :number => "{number}"
    :time => timestamp(local, at)
    :event => name_of(entry.event)
    :flagged => if entry.event.is_flagged() { "yes" } else { "" }
    :member_id => member?.id else ""
    :member => member?.name else ""
    :by => entry.by else ""
    :count => "{entry.count}"
    :quorum => if entry.quorum is some(quorum) { "{quorum}" } else { "" }
    :detail => detail(local, entry.event, shows_badges)
  })
}

fn timestamp(local: Zone, at: Moment) -> Text { local.format("%Y-%m-%dT%H:%M:%S%:z", at) }

fn name_of(event: Event) -> Text {
  match event {
    :swiped(swipe) => swipe.outcome.name
    :enrolled(_) => "enrolled"
    :member_edited(_) => "member_edited"
    :member_removed(_) => "member_removed"
    :orders_set(_) => "orders_set"
    :opened => "opened"
    :bell_started(_) => "bell_started"
    :quorum_restored => "quorum_restored"
    :suspended => "suspended"
    :resumed => "resumed"
    :adjourned => "adjourned"
    :clock_changed(_) => "clock_changed"
    :roll_call_started => "roll_call_started"
    :roll_call_cancelled => "roll_call_cancelled"
    :called(call) => if call.is_present { "called_present" } else { "called_absent" }
    :roll_call_closed => "roll_call_closed"
    :swipe_undone(_) => "swipe_undone"
  }
}

fn detail(local: Zone, event: Event, shows_badges: Bool) -> Text {
  match event {
    :swiped(swipe) if swipe.badge is some(badge) => {
      if shows_badges { "{swipe.direction.name} with badge {badge}" } else { swipe.direction.name }
    }
    :bell_started(bell) | :clock_changed(bell) => "until {timestamp(local, bell.ends)}"
    :orders_set(orders) => orders.summary()
    :called(call) if call.is_correction => "corrected"
    :swipe_undone(undo) => undo.direction.name
    else => ""
  }
}
