// The Speaker's page: the board, and what's needed to judge whether its count can be trusted.
import markup
import settings
import time
import unicode
import zone { Zone }
import server/http { Request, Response }
import server/verbs { Verbs }
import ./access { Officer }
import ./journal { Entry }
import ./pages { LivePage, item }
import ./snapshot
import ./state { State }
import ./stopwatch { Now }

const max_flags_shown = 20

pub fn add_routes(edit router: http.Router<Text>) { router.read("GET /speaker", show) }

fn show(officer: Officer, request: Request) -> Response {
  local = settings.Given<Zone>.get()
  pages.show_live(request, (state, now, _) => draw(state, local, now, officer.caller.role))
}

fn draw(state: State, local: Zone, now: Now, rank: Int) -> LivePage {
  chamber = snapshot.of(state, now)
  today = local.to_local(now.at()).date
  present = chamber.present.map(attendee => {
    item("{attendee.name}, since {short_time(local, today, attendee.since)}")
  })

  absent = absent_names(state).map(name => item(name))
  flags = latest_flags(state, local, today)
    .map(((at, entry)) => item("{short_time(local, today, at)} {describe_flag(entry)}"))

  day = "{today}"
  content: Html = """
    {pages.headline(chamber)}
    {roll_warning(state)}
    <h2>Present ({present.size})</h2><ul>{present}</ul>
    <h2>Absent ({absent.size})</h2><ul>{absent}</ul>
    <h2>Today's latest flagged swipes</h2><ul class="wide">{flags}</ul>
    <h2>Record</h2><p><a href="/record/{day}" id="download">Download today's record</a></p>
    """

  LivePage { title: "Speaker's page", links: pages.links_for(rank), content }
}

// An earlier day is spelled out, since that member probably left without swiping.
fn short_time(local: Zone, today: time.Date, at: Moment) -> Text {
  local.format(if local.to_local(at).date == today { "%H:%M" } else { "%-d %b %H:%M" }, at)
}

fn absent_names(state: State) -> List<Text> {
  var names = List<Text>()
  for row in state.roll.all() {
    if not state.present.has(row.key()) { names.push(row.value().name) }
  }

  names.sorted_by(name => unicode.name_key(name))
}

// The newest comes first.
fn latest_flags(state: State, local: Zone, day: time.Date) -> List<(Moment, Entry)> {
  next_day = day.plus_days(1) else panic("today isn't the calendar's last day")
  flagged = state.journal
    .all_by(it => it.flagged)
    .from(local.start_of_day(day))
    .before(local.start_of_day(next_day))
    .reversed()
    .limit(max_flags_shown)
  flagged.map(row => (row.key().0, row.value()))
}

fn describe_flag(entry: Entry) -> Text {
  by = entry.by else panic("a swipe comes from a door or a clerk")
  member = entry.event.member() else return "Unknown badge ({by})"
  "{member.name}: exit without an entry ({by})"
}

// If they differ, a former member may still be counted, or a new one can't be.
fn roll_warning(state: State) -> Html {
  filled = state.orders?.filled_seats() else return ""
  if state.roll.size() == filled { return "" }
  """
    <p class="warning">Members on the roll: {state.roll.size()}. Filled seats: {filled}.</p>
    """
}
