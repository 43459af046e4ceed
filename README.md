# Quorum Bell Board

An HTTP service that counts the members in a legislature's chamber from their door swipes. When a
sitting drops below quorum it starts a bell, and if the quorum isn't back before the bell ends, it
suspends the sitting. It serves a live board, a page for the Speaker, and each day's record as CSV.

## Running it

    stet build
    ADMIN_NAME=admin ADMIN_PASSWORD='a long password' TIME_ZONE=Europe/Oslo tmp/main

`ADMIN_NAME` and `ADMIN_PASSWORD` make the first account. `TIME_ZONE` (UTC) says when a day begins,
`DATA` (data) is the folder for its data, and it listens on `HOST` (127.0.0.1) and `PORT` (8080). To
reach it from other machines, put it behind HTTPS.

In another terminal, set up a chamber of two, and open a sitting:

    api() { curl -sS -b /tmp/quorum.jar -c /tmp/quorum.jar -X "$1" "localhost:8080$2" ${3:+--json "$3"}; echo; }
    api POST /login '{"name": "admin", "password": "a long password"}'
    api PUT /orders '{"seats": 3, "vacancies": 1, "fraction": {"numerator": 1, "denominator": 2}, "bell_seconds": 240}'
    api PUT /members/ann '{"name": "Ann Berg", "badge": "1001"}'
    api PUT /members/bo '{"name": "Bo Lind", "badge": "1002"}'
    KEY=$(api POST /doors '{"name": "North door"}' | sed 's/.*"key":"\([^"]*\)".*/\1/')
    swipe() { curl -sS localhost:8080/swipes -H "Authorization: Bearer $KEY" --json "$1"; echo; }
    swipe '{"badge": "1001", "direction": "entry"}'
    api POST /sitting/open

Open http://localhost:8080/board in a browser and log in. Then ring the bell, and read the record:

    swipe '{"badge": "1001", "direction": "exit"}'
    api GET /chamber
    api GET /record/$(TZ=Europe/Oslo date +%F)

## Routes

Each role may also use the routes of the roles above it in this table. A door's key only sends swipes.

| Who | Route | What it does |
|-|-|-|
| anyone | `POST /login` | Takes `name` and `password`, and sets a cookie |
| board | `GET /board`, `GET /chamber` | Who is present, the count against the quorum, and the bell, as a live page and as JSON |
| board | `GET /events` | Sends a server-sent event named `changed` at every change |
| board | `POST /logout`, `POST /password` | The second takes `password` and `new_password` |
| officer | `GET /speaker` | The Speaker's page, which adds absentees and flagged swipes |
| officer | `GET /record/2027-03-01` | That day's record, for the journal clerk |
| clerk | `GET`, `PUT /orders` | The seats, vacancies, fraction and length of the bell |
| clerk | `GET /members`, `PUT`, `DELETE /members/:id` | The roll. Put a member again to replace their badge |
| clerk | `POST /members/:id/swipes` | Takes `direction`, to swipe for a member by hand |
| clerk | `POST /sitting/open`, `/sitting/resume`, `/sitting/adjourn` | Runs the sitting |
| admin | `GET`, `POST /accounts`, `DELETE /accounts/:id` | A new account takes `name`, `password` and `role` |
| admin | `GET`, `POST /doors`, `DELETE /doors/:id` | A new door takes `name`, and your `password` if you logged in over ten minutes ago. Its key is shown once |
| a door | `POST /swipes` | Takes `badge`, and `direction`, which is `entry` or `exit` |

A swipe's `outcome` is `entered`, `left`, `already_in`, `unmatched_exit` or `unknown_badge`, and the
last two are flagged. A door that retries should send an `Idempotency-Key` header, and wait for one
swipe's reply before it sends the next.

## What's proved, and what's tested

**Proved,** taking the store's library on trust:
- A member's swipe leaves them in or out as it says, and moves nobody else. A repeated entry leaves
  the count alone, and so does an exit without an entry, whose outcome is `unmatched_exit`.
- A badge at a door is a swipe by the member who holds it. Any other badge moves nobody.
- The quorum is the fraction of the filled seats, rounded up. It's at least one, and no more than
  the filled seats.

These are proved for every route and the timer, and are also checked before each change is saved:
- Only members on the roll are counted.
- Business goes on only with a quorum, and the bell rings only without one. A bell starts only in a
  sitting that had a quorum until then, and its end is set one bell period later and never moved.
- A suspension only follows a bell that has reached its end, with no quorum in all that time. A
  quorum that comes at or after the end doesn't stop the bell.
- No entry in the record is changed or removed.

**Only tested:** that each event and flag reaches the record, that the
timer saves a suspension on time, who may use each route, the pages, the events and the CSV. The
tests compare the server with a plain model, race doors against each other, cut the power, and run a
chamber of 10,000 through the built program.

**Not tested:** src/web/live.js, which refreshes a page and counts the bell down, and the style
sheet. Neither has been run in a browser.
