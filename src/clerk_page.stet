// The clerk's page. Whatever has to outlast a refresh has an id (web/live.js), and each button
// names the request that web/clerk.js sends for it.
import markup
import unicode
import server/http { Anyone, Request, Response }
import server/verbs { Verbs }
import ./access { Clerk }
import ./orders { Orders }
import ./pages { LivePage }
import ./roll { Name }
import ./snapshot { Phase }
import ./state { State }
import ./stopwatch { Now }

const script: Literal = embed "web/clerk.js"

pub fn add_routes(edit router: http.Router<Text>) {
  router.read("GET /clerk", show)
  router.read("GET /clerk.js", (_: Anyone) => http.asset("text/javascript", script))
}

fn show(_: Clerk, request: Request) -> Response { pages.show_live(request, draw) }

fn draw(state: State, now: Now, unaccounted: [Text]) -> LivePage {
  (chamber, people) = (snapshot.of(state, now), people_by_name(state))
  rows = people.map(((id, name)) => member(state, id, name))
  content: Html = """
    <div id="desk">
    <div id="controls">
    {pages.headline(chamber)}
    <section id="sitting" tabindex="-1"><h2>Sitting</h2>{sitting(chamber.status)}</section>
    <section id="roll-call" tabindex="-1"><h2>Roll call</h2>{roll_call(state)}</section>
    {figures(state.orders, state.revision.number)}
    </div>
    <ul id="members">{rows}</ul>
    </div>
    """

  LivePage {
    title: "Clerk's page",
    links: `<a href="/board">Board</a> <a href="/speaker">Speaker's page</a>`,
    content,
    warning_details: " Not yet accounted for: {names_of(Set.of(unaccounted), people)}.",
    after: `<p id="failed-press" role="alert"></p><script src="/clerk.js"></script>`,
  }
}

// They're named in the order of `people`, since it's slow to sort a large roll twice.
fn names_of(ids: Set<Text>, people: [(Text, Name)]) -> Text {
  named = people.filter_map(((id, name)) => if ids.has(id) { some("{name} ({id})") } else { none })
  named.join(", ")
}

fn button(id: Str, path: Url, words: Str) -> Html {
  """
    <button id="{id}" data-method="POST" data-path="{path}">{words}</button>
    """
}

fn sitting(status: Phase) -> List<Html> {
  adjourn = button("adjourn", "/sitting/adjourn", "Adjourn")
  match status {
    :adjourned => [button("open", "/sitting/open", "Open the sitting")]
    :sitting | :bell => [adjourn]
    :suspended => [button("resume", "/sitting/resume", "Resume"), adjourn]
  }
}

fn roll_call(state: State) -> Html {
  running = state.roll_call else return button("start", "/roll-call", "Start a roll call")
  against = if state.quorum() is some(quorum) {
    "against a quorum of {quorum}"
  } else {
    "with no quorum set"
  }

  """
    {button("close", "/roll-call/close?shown={running.number}", "Close")}
    <span id="if-closed">Closing would give {state.marks.size()} {against}</span>
    {button("cancel", "/roll-call/cancel?shown={running.number}", "Cancel the roll call")}
    """
}

// What's saved is also given in words, since the boxes may hold something else.
fn figures(orders: Orders?, revision: Int) -> Html {
  saved = if orders is some(given) { "Saved: {given.summary()}" } else { "None are saved yet" }
  """
    <form id="figures" autocomplete="off" data-revision="{revision}">
    <h2>Figures</h2>
    {figure("seats", "Seats", orders?.seats)}
    {figure("vacancies", "Vacancies", orders?.vacancies)}
    {figure("numerator", "Fraction's numerator", orders?.fraction.numerator)}
    {figure("denominator", "Fraction's denominator", orders?.fraction.denominator)}
    {figure("bell-seconds", "Bell, in seconds", orders?.bell_seconds)}
    <button id="save">Save the figures</button>
    <p id="saved">{saved}</p>
    </form>
    """
}

fn figure(id: Str, label: Str, saved: Int?) -> Html {
  value = if saved is some(number) { "{number}" } else { "" }
  """
    <label for="{id}">{label}</label><input id="{id}" inputmode="numeric" value="{value}">
    """
}

// Each one's id and name.
fn people_by_name(state: State) -> List<(Text, Name)> {
  var people = state.roll.all().map(row => (row.key(), row.value().name))
  people.sort_by(person => unicode.name_key(person.1))
  people
}

// The id tells apart two members who have the same name.
fn member(state: State, id: Str, name: Str) -> Html {
  """
    <li id="member-{id}" tabindex="-1"><span id="name-{id}">{name} <small>({id})</small></span> {presence(state, id)} {mark(state, id)} {undo(state, id)}</li>
    """
}

fn presence(state: State, id: Str) -> Html {
  is_in = state.present.has(id)
  shown: Html = if is_in { "<b>In</b>" } else { "<span>Out</span>" }
  words = if is_in { "Swipe out" } else { "Swipe in" }
  direction: Literal = if is_in { "exit" } else { "entry" }
  path: Url = "/members/{id}/swipes"
  """
    {shown} <button id="swipe-{id}" aria-describedby="name-{id}" data-method="POST" data-path="{path}" data-direction="{direction}">{words}</button>
    """
}

fn mark(state: State, id: Str) -> Html {
  if state.roll_call is none { return "" }
  is_marked = state.marks.has(id)
  shown: Html = if is_marked { "<b>Marked</b>" } else { "<span>Not marked</span>" }
  words = if is_marked { "Unmark" } else { "Mark" }
  method: Literal = if is_marked { "DELETE" } else { "PUT" }
  path: Url = "/roll-call/marks/{id}"
  """
    {shown} <button id="mark-{id}" aria-describedby="name-{id}" data-method="{method}" data-path="{path}">{words}</button>
    """
}

// With nothing to undo, a gap of the button's size keeps the row's other buttons where they are.
fn undo(state: State, id: Str) -> Html {
  if not state.undoable.has(id) { return `<span class="gap"></span>` }
  path: Url = "/members/{id}/swipes/undo"
  """
    <button id="undo-{id}" aria-describedby="name-{id}" data-method="POST" data-path="{path}">Undo</button>
    """
}
