// What the three live pages share, and the form for logging in.
import markup
import server/http { Anyone, Request, Response }
import server/marks
import server/page
import server/verbs { Verbs }
import ./access
import ./refusals
import ./snapshot { Phase, Snapshot }
import ./state { State }
import ./stopwatch { Now }

const style: Literal = embed "web/style.css"
const script: Literal = embed "web/live.js"

pub fn add_routes(edit router: http.Router<Text>) {
  router.read("GET /style.css", (_: Anyone) => http.asset("text/css", style))
  router.read("GET /live.js", (_: Anyone) => http.asset("text/javascript", script))
}

fn document(title: Str, content: Html) -> Html {
  """
    <!doctype html>
    <html lang="en">
    <head>
    <meta charset="utf-8">
    <meta name="viewport" content="width=device-width, initial-scale=1">
    <title>{title}</title>
    <link rel="stylesheet" href="/style.css">
    </head>
    <body>{content}</body>
    </html>
    """
}

// A page whose content web/live.js keeps current. A link or a button in it needs an id, to keep the
// focus.
pub data LivePage {
  title: Text,
  links: Html,
  content: Html,
  warning_details: Text = "",  // It ends the warning of a refused swipe, if there is one.
  after: Html = "",            // It isn't refreshed.
}

// `draw` is given the ids of the members whose refused swipes aren't accounted for. If there are
// any, the page begins with a warning.
pub fn show_live(
  request: Request,
  draw: pure fn(State, Now, [Text]) -> LivePage allowing marks.Rows,
) -> Response {
  now = stopwatch.now()
  page.html(200, refusals.read_with_unaccounted(request, (state, unaccounted) => {
    live_document(draw(state, now, unaccounted), warns: not unaccounted.is_empty())
  }))
}

fn live_document(live: LivePage, warns: Bool) -> Html {
  warning: Html = if warns { refusal_warning(live.warning_details) } else { "" }
  document(live.title, """
    <p id="offline" role="alert" hidden>No connection. This page may be out of date.</p>
    <nav>{live.links}</nav>
    <form id="log-out" method="post" action="/logout"><button>Log out</button></form>
    <main>{warning}{live.content}</main>
    <script src="/live.js"></script>{live.after}
    """)
}

fn refusal_warning(details: Str) -> Html {
  """
    <p id="refused">A swipe could not be saved. The count may be wrong.{details}</p>
    """
}

// The links on the board and the Speaker's page, for an account of this rank.
pub fn links_for(rank: Int) -> Html {
  if access.is_clerk(rank) { `<a id="to-clerk" href="/clerk">Clerk's page</a>` } else { "" }
}

pub fn login(message: Str) -> Html {
  document(
    "Log in",
    """
      <form method="post" action="/login">
      <h1>Quorum Bell Board</h1>
      <p>{message}</p>
      <label>Name <input name="name" autocomplete="username" required></label>
      <label>Password <input name="password" type="password" autocomplete="current-password" required></label>
      <button>Log in</button>
      </form>
      """,
  )
}

pub fn item(text: Str) -> Html { "<li>{text}</li>" }

// The status, the time left on the bell, the count against the quorum, and any roll call.
pub fn headline(chamber: Snapshot) -> Html {
  countdown: Html = if chamber.bell is some(bell) {
    """
      <p id="countdown" role="timer" data-remaining-ms="{bell.remaining_ms}">{minutes_and_seconds(bell.remaining_ms)}</p>
      """
  } else {
    ""
  }

  calling: Html = if chamber.roll_call { `<p id="calling">Roll call in progress</p>` } else { "" }
  """
    <header class="{chamber.status.name}">
    <h1>{title_of(chamber.status)}</h1>
    {countdown}
    <p><strong>{chamber.count}</strong> present<br>{against_quorum(chamber.count, chamber.quorum)}</p>
    {calling}
    </header>
    """
}

table title_of(phase: Phase) -> Str {
  :adjourned => "Not sitting"
  :sitting   => "Sitting"
  :bell      => "Quorum bell"
  :suspended => "Sitting suspended"
}

fn against_quorum(count: Int, quorum: Int?) -> Text {
  needed = quorum else return "The quorum hasn't been set"
  if count >= needed {
    "Quorum of {needed} met"
  } else {
    "{needed - count} short of a quorum of {needed}"
  }
}

// Rounds up, so that a bell that's still ringing never shows 0:00.
fn minutes_and_seconds(ms: Int) -> Text {
  seconds = ms.ceil_div(1000)
  "{seconds / 60}:{(seconds % 60).zero_pad(2)}"
}

expect minutes_and_seconds(1) == "0:01"
expect minutes_and_seconds(59_001) == "1:00"
expect minutes_and_seconds(240_000) == "4:00"
