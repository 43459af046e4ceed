// The day's record, for the journal clerk.
import csv
import error
import settings
import time
import zone { Zone }
import server/exports
import server/http { Request }
import server/sheets
import server/verbs { Verbs }
import ./access { Officer }
import ./journal { Entry, Event }
import ./state { database }

pub fn add_routes(edit router: http.Router<Text>) {
  router.with(exports.long, group => group.stream("GET /record/:day", download))
}

fn download(officer: Officer, edit out: http.Stream, day: time.Date) {
  local = settings.Given<Zone>.get()
  start = local.start_of_day(day)
  end = local.start_of_day(error.found(day.plus_days(1)))

  var sheet = csv.Writer.for_people(',', formats)
  sheet.write_row(headings)
  sheets.send(
    database.upload_folder().path,
    officer.caller.id,
    exports.File { name: "record-{day}.csv" },
    take sheet,
    database.state(),
    (state, rows) => {
      rows.of(state.journal.all().from(start).before(end), ((at, number), entry, cells) => {
        for cell in row(local, at, number, entry) { cells.write_cell(cell) }
      })
    },
    () => database.members().get(officer.caller.id) is not none,
    edit out,
  )
}

table Column | format: csv.ColumnFormat {
  number     | :general
  time       | :general
  event      | :words
  flagged    | :words
  member_id  | :codes
  member     | :words
  by         | :words
  count      | :general
  quorum     | :general
  detail     | :words
}

const headings: List<Text> = Column.all.map(column => column.name)
const formats: List<csv.ColumnFormat> = Column.all.map(column => column.format)

fn row(local: Zone, at: Moment, number: Int, entry: Entry) -> List<Text> {
  member = entry.event.member()
  Column.all.map(column => match column {
    :number => "{number}"
    :time => timestamp(local, at)
    :event => name_of(entry.event)
    :flagged => if entry.event.is_flagged() { "yes" } else { "" }
    :member_id => member?.id else ""
    :member => member?.name else ""
    :by => entry.by else ""
    :count => "{entry.count}"
    :quorum => if entry.quorum is some(quorum) { "{quorum}" } else { "" }
    :detail => detail(local, entry.event)
  })
}

fn timestamp(local: Zone, at: Moment) -> Text { local.format("%Y-%m-%dT%H:%M:%S%:z", at) }

fn name_of(event: Event) -> Text {
  match event {
    :swiped(swipe) => swipe.outcome.name
    :enrolled(_) => "enrolled"
    :member_edited(_) => "member_edited"
    :member_removed(_) => "member_removed"
    :orders_set(_) => "orders_set"
    :opened => "opened"
    :bell_started(_) => "bell_started"
    :quorum_restored => "quorum_restored"
    :suspended => "suspended"
    :resumed => "resumed"
    :adjourned => "adjourned"
  }
}

fn detail(local: Zone, event: Event) -> Text {
  match event {
    :swiped(swipe) if swipe.badge is some(badge) => "{swipe.direction.name} with badge {badge}"
    :bell_started(bell) => "until {timestamp(local, bell.ends)}"
    :orders_set(orders) => {
      fraction = "{orders.fraction.numerator}/{orders.fraction.denominator}"
      "{orders.seats} seats, {orders.vacancies} vacant, quorum {fraction}, bell {orders.bell_seconds} s"
    }
    else => ""
  }
}
