// The clerk's page. Whatever has to outlast a refresh has an id (web/live.js).
import markup
import unicode
import server/http { Request, Response }
import server/page
import server/verbs { Verbs }
import ./access { Clerk }
import ./pages
import ./refusals { Refusals }
import ./snapshot
import ./state { State, database }
import ./stopwatch { Now }

pub fn add_routes(edit router: http.Router<Text>) { router.read("GET /clerk", show) }

fn show(_: Clerk, request: Request) -> Response {
  (now, is_refused) = (stopwatch.now(), Refusals.is_swipe_refused())
  page.html(200, database.read(request, state => draw(state, now, is_refused)))
}

fn draw(state: State, now: Now, is_swipe_refused: Bool) -> Html {
  chamber = snapshot.of(state, now)
  links: Html = `<a href="/board">Board</a> <a href="/speaker">Speaker's page</a>`
  pages.live_document("Clerk's page", is_swipe_refused, links, """
    <div id="desk">
    <div id="controls">
    {pages.headline(chamber)}
    <section id="roll-call" tabindex="-1"><h2>Roll call</h2>{roll_call(state)}</section>
    </div>
    <ul id="members">{members(state)}</ul>
    </div>
    """)
}

fn roll_call(state: State) -> Html {
  if state.roll_call is none { return "" }
  against = if state.quorum() is some(quorum) {
    "against a quorum of {quorum}"
  } else {
    "with no quorum set"
  }

  """
    <span id="if-closed">Closing would give {state.marks.size()} {against}</span>
    """
}

fn members(state: State) -> List<Html> {
  var people = state.roll.all().map(row => (row.key(), row.value().name))
  people.sort_by(person => unicode.name_key(person.1))
  people.map(((id, name)) => member(state, id, name))
}

// The id tells apart two members who have the same name.
fn member(state: State, id: Str, name: Str) -> Html {
  """
    <li id="member-{id}" tabindex="-1"><span id="name-{id}">{name} <small>({id})</small></span> {presence(state, id)} {mark(state, id)}</li>
    """
}

fn presence(state: State, id: Str) -> Html {
  if state.present.has(id) { "<b>In</b>" } else { "<span>Out</span>" }
}

fn mark(state: State, id: Str) -> Html {
  if state.roll_call is none { return "" }
  if state.marks.has(id) { "<b>Marked</b>" } else { "<span>Not marked</span>" }
}
