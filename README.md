# Quorum Bell Board

An HTTP service that counts the members in a legislature's chamber from their door swipes. When a
sitting drops below quorum it starts a bell, and if the quorum isn't back before the bell ends, it
suspends the sitting. It serves a live board, pages for the Speaker and the clerk, and each day's
record as CSV.

## Running it

    stet build
    ADMIN_NAME=admin ADMIN_PASSWORD='a long password' TIME_ZONE=Europe/Oslo tmp/main

`ADMIN_NAME` and `ADMIN_PASSWORD` make the first account. `TIME_ZONE` (UTC) says when a day begins,
`DATA` (data) is the folder for its data, and it listens on `HOST` (127.0.0.1) and `PORT` (8080). To
reach it from other machines, put it behind a proxy for HTTPS, and set `STET_BEHIND_PROXY=https` and
`HOSTS` to its name, as in `HOSTS=board.example.org`.

In another terminal, set up a chamber of two, and open a sitting:

    api() { curl -sS -b /tmp/quorum.jar -c /tmp/quorum.jar -X "$1" "localhost:8080$2" ${3:+--json "$3"}; echo; }
    api POST /login '{"name": "admin", "password": "a long password"}'
    api PUT /orders '{"seats": 3, "vacancies": 1, "fraction": {"numerator": 1, "denominator": 2}, "bell_seconds": 240}'
    api PUT /members/ann '{"name": "Ann Berg", "badge": "1001"}'
    api PUT /members/bo '{"name": "Bo Lind", "badge": "1002"}'
    KEY=$(api POST /doors '{"name": "North door"}' | sed 's/.*"key":"\([^"]*\)".*/\1/')
    swipe() { curl -sS localhost:8080/swipes -H "Authorization: Bearer $KEY" --json "$1"; echo; }
    swipe '{"badge": "1001", "direction": "entry"}'
    api POST /sitting/open

Open http://localhost:8080/board in a browser and log in. Then ring the bell, and read the record:

    swipe '{"badge": "1001", "direction": "exit"}'
    api GET /chamber
    api GET /record/$(TZ=Europe/Oslo date +%F)

At http://localhost:8080/clerk, the clerk can enter the figures, run the sitting, swipe for a member,
undo that, and call the roll.

## Routes

Each role may also use the routes of the roles above it in this table. A door's key only sends swipes.

| Who | Route | What it does |
|-|-|-|
| anyone | `POST /login` | Takes `name` and `password`, and sets a cookie |
| board | `GET /board`, `GET /chamber` | Who is present, the count against the quorum, the bell, and whether a roll call is running, as a live page and as JSON |
| board | `GET /events` | Sends a server-sent event named `changed` at every change. Only clerks get one for a mark |
| board | `POST /logout`, `POST /password` | The first ends that login, as the pages' "Log out" button does. The second takes `password` and `new_password` |
| officer | `GET /speaker` | The Speaker's page, which adds absentees and flagged swipes |
| officer | `GET /record/2027-03-01` | That day's record, for the journal clerk. A clerk's copy also has the codes of unknown badges |
| clerk | `GET /clerk` | The clerk's page, for the sitting, the figures, swipes by hand, undoing them and the roll call |
| clerk | `GET`, `PUT /orders` | The seats, vacancies, fraction and length of the bell |
| clerk | `GET /members`, `PUT`, `DELETE /members/:id` | The roll. Put a member again to replace their badge |
| clerk | `POST /members/:id/swipes` | Takes `direction`, to swipe for a member by hand |
| clerk | `POST /members/:id/swipes/undo` | Undoes that member's latest swipe, if it was made by hand and moved them. Otherwise it gets 409 |
| clerk | `POST /sitting/open`, `/sitting/resume`, `/sitting/adjourn` | Runs the sitting |
| clerk | `GET`, `POST /roll-call` | The first gives a roll call's `started_at` and the ids that are `marked`. The second starts one |
| clerk | `PUT`, `DELETE /roll-call/marks/:id` | Marks a member present, or unmarks them. Any swipe does so too |
| clerk | `POST /roll-call/close`, `/roll-call/cancel` | Ends it. Closing counts the marked members and nobody else, and canceling moves nobody |
| admin | `GET`, `POST /accounts`, `DELETE /accounts/:id` | A new account takes `name`, `password` and `role` |
| admin | `GET`, `POST /doors`, `DELETE /doors/:id` | A new door takes `name`, and your `password` if you logged in over ten minutes ago. Its key is shown once. The list has each door's `made_at` and `made_by` |
| a door | `POST /swipes` | Takes `badge`, and `direction`, which is `entry` or `exit` |

A swipe's `outcome` is `entered`, `left`, `already_in`, `unmatched_exit` or `unknown_badge`, and the
last two are flagged. A door that retries should send an `Idempotency-Key` header, and wait for one
swipe's reply before it sends the next.

The clerk's page adds `?shown=` to a save of the figures and to the end of a roll call, to say which it
was showing. If that's out of date, the reply is 409, so that it can't overrule another clerk. A request
without it acts on whatever is there.

## When a swipe is refused

If a member's swipe can't be saved, as when the disk is full, all three pages warn that the count may
be wrong, and the clerk's page names the member. The warning stays until each such member is accounted
for. That's when a later swipe of theirs is saved, at a door or by hand, when they're removed, or when
a roll call that started after the refusal is closed. There are three limits:
- A badge that's nobody's, a bad key and a malformed swipe raise no warning.
- Nor does a swipe that never reaches the service, or that it's too overloaded to read.
- A restart clears the warning, so call the roll after one if it was showing.

## Undoing a swipe

After a swipe by hand that moves a member, their row on the clerk's page has "Undo". It puts them back
in or out, with the time and the mark that they had, and adds `swipe_undone` to the record. Any clerk
may press it, until that member swipes again or is removed, a roll call starts or ends, or the sitting
is adjourned.

The bell then goes by the count, as after any swipe. So an undo that brings the quorum back stops the
bell, but it doesn't end a suspension, which the clerk has to resume. Undoing the entry that stopped a
bell starts a whole new one, if the sitting is then short.

## Calling the roll

Someone who leaves without swiping is still counted. To put the count right, start a roll call on
the clerk's page, mark each member who is in the room, and close it. Until then, marks move nobody,
and swipes count as usual. An entry also marks its member, and an exit unmarks them. Closing counts
just the marked members, and then judges the quorum once. A bell doesn't wait for it.

A roll call that's left running doesn't expire. If one is forgotten overnight and closed the next day,
it counts the members who were marked and haven't swiped out since. So cancel it, and start another.

## Replacing a door's key

An admin who makes a door sees its key, and the key goes on working after their account is removed.
`GET /doors` then gives that door a `made_by` of null. To replace it without losing a swipe:

1. Make a new door with `POST /doors`. It may have the same name, and both keys now work. This needs
   one of the 100 places to be free.
2. Let the reader get a reply to any swipe that it's still sending, and then give it the new key. A
   retry with the new key would be taken as a second swipe.
3. Once a swipe with the new key has been taken, remove the old door with `DELETE /doors/:id`.

## The bell and the clock

While the service runs, a bell goes by a stopwatch, so changing the machine's clock doesn't make it
shorter or longer. The change is saved within five seconds, and a restart after that keeps the
bell's time too. There are three limits:
- A bell runs on while the service is down or can't save, as when the disk is full. Swipes aren't
  taken then, so a sitting can be suspended with members in the room.
- While the service is down, only the machine's clock can measure the bell. Changing the clock then
  makes the bell shorter or longer, and so does a change that couldn't be saved before it stopped.
- A bell pauses while the whole machine sleeps, and goes on with the time that it had left. So don't
  let the machine sleep during a sitting.

A day's rows are in order of time. If the clock was put back, their numbers give the true order.

## What's proved, and what's tested

The numbers in brackets are those of the rules in NOTES.md. All the proofs share these limits:
- They're about what's saved. A request can still be refused because it's malformed, the disk is full
  or the code panics. It then changes nothing, and a swipe that's refused isn't counted or recorded.
- They trust the store's library, including what it says of a caller's role or key.
- They trust the machine's clock and the stopwatch, as src/stopwatch.stet reads them. A stopwatch lasts
  for one run of the service, so it isn't proved that a bell lasts its whole period across a restart.
  See "The bell and the clock".

**Proved of the functions that the routes call** (src/chamber.stet, orders.stet, status.stet,
snapshot.stet and record.stet):
- A member's swipe leaves them in or out as it says, whatever the state of the sitting, and moves
  nobody else. A repeated entry leaves the count alone, and so does an exit without an entry (1, 2).
- A badge swipes for the member who holds it. Any other badge moves nobody.
- Every swipe gets a row in the record. Exits without an entry and unknown badges are flagged, and no
  other swipe is (2, 6).
- A swipe by hand that moves its member can be undone, once. No other swipe can be (11).
- An undo puts its member back in or out, with the `since` and any mark that they had just before the
  swipe. It moves and marks nobody else (10), and its row isn't flagged.
- The quorum is the fraction of the filled seats, rounded up. It's at least one, and no more than
  the filled seats (3).
- An adjourned sitting can be opened, and a suspended one resumed, if there's a quorum, and not
  otherwise. Any sitting can be adjourned, and any member removed. Enrolling is refused only for
  another member's badge, or a full roll.
- Any valid figures can be saved, unless the save says which it had shown, and they've changed since. A
  change then shuts out every other page that hadn't shown it, and never the page that made it (14).
- A roll call can be started whenever none is running. While one is, any member can be marked or
  unmarked. It can be closed or canceled, unless the request gives another roll call's number (14).
  Starting, marking and canceling move nobody (9).
- In a roll call, a swipe marks or unmarks its own member and nobody else. A member who is removed
  loses their mark, and enrolling or editing one changes no mark.
- Closing a roll call counts the marked members and nobody else. Those who stay keep their `since`, and
  those added get the time of closing (9).
- After an undo or a closing, the new count decides whether the bell rings. If it was ringing and the
  chamber is still short, it keeps its end. A suspension stays, and a bell that has already run out
  still leads to one.
- A bell runs out within a second of its end by the stopwatch, whatever the clock shows, and its time
  left is right to within a second (5). If the clock is left alone, the bell runs out exactly at the
  end that the record gives, and the suspension has that time.
- The board is given the saved count, quorum and status, and the bell's time left. So it's never given
  a suspension that isn't in the record.
- A row of the CSV has the flag, count and quorum that were saved for it.

These proofs stop at the function. It's only tested that a route passes on what its request said, and
that the answer reaches the JSON, the page or the file unharmed. The names and times shown there are
only tested too.

**Proved for every route and the timer,** including any that's added later, and also checked before
each change is saved (`State.rules` in src/state.stet):
- Only members on the roll are counted or marked, and a roll call begins and ends with nobody marked.
- Only a swipe, an undo, a removal or the closing of a roll call moves anyone in or out.
- No two roll calls share a number, and the figures get a new revision just when they change (14).
- A closing counts the marked members and nobody else (9). It writes a row for every member, in order
  of id, that says whether they're present and whether it moved them. `roll_call_closed` comes next.
- Only a member's latest swipe can be undone, only once, and only if a clerk or an admin made it and
  it moved them (11). An undo moves and marks nobody else (10).
- The chance to undo lasts until it's used, the member swipes again or is removed, a roll call starts
  or ends, or the sitting is adjourned.
- Business goes on only with a quorum, and the bell rings only without one. A bell starts only in a
  sitting that had a quorum until then (4).
- A bell is set to end one bell period after it starts. By the stopwatch, that end never moves. The
  time shown for it moves only if the clock is changed.
- A sitting is suspended only when a bell has run out, with no quorum in all that time. From then on,
  nothing else is recorded, not even an adjournment, until the suspension is, with the time of the
  bell's end (5).
- Each change to who is present, the roll, the figures or the sitting gets a row in the record, as does
  a roll call's start or end. No row is ever changed or removed (6).
- Each new row is of something that happened, and has the count and quorum just after it, and the time
  that its change read from the clock (15). So a member's badge is never recorded as unknown (6).
- Only a clerk or an admin changes the roll or the figures, undoes a swipe, runs a roll call, or opens,
  resumes or adjourns a sitting. Only they and the doors swipe, and a door changes a mark only by that
  member's swipe (7).
- Opening or resuming a sitting is never a side effect of anything else that's recorded (7).
- The row for a member's swipe doesn't hold their badge (8).

These proofs say nothing of rows that an earlier version wrote. Three things about new rows are only
tested: that an event is written just once, that the bell's row comes after the rows of what caused it,
and whom a row names in `by`.

**Only checked as it runs:** that the roll has at most 10,000 members, that no two share a badge,
and the limits on what a request may hold.

**Checked by the compiler:** that the saved types still fit those of earlier versions, which saved/
records (12). Starting on an earlier version's real data has only been tried by hand.

**Only tested:**
- That the timer saves a suspension on time when nothing else happens. The pages wait for that.
- That the clock and the stopwatch are read rightly (15), that a change of the clock is saved for a
  restart, and that a suspension is dated as the clock read at the bell's end when it was also changed
  afterward. The tests change a simulated clock, and compare each bell with the time that really
  passed, and each saved time with the clock.
- That a closing is saved all at once or not at all (9). It's one change to the store, and the tests
  cut a simulated disk's power during one, with five members and with 10,000.
- That closing a roll call of 10,000 takes under two seconds. It has taken about 0.15.
- That a swipe can still be undone after a restart, and that an undo is saved whole or not at all.
- Who may use each route, and who is said to have made each door.
- That no reply tells an officer or the board a member's badge or mark, or tells a stranger about
  the chamber (8). Two runs that differ only in the secret are compared byte for byte.
- That the pages warn of a refused swipe just until its member is accounted for (13).
- That the clerk's page sends what it was showing at the press (14), keeps what's typed, and takes a
  double click as one press.
- The pages, the events, and which rows a day's CSV has.

The tests compare the server's replies, its board, its warning and every cell of its record with a plain
model, with times to the minute. They also race doors against each other, cut the power, and run a chamber
of 10,000 and a door's 100,000 swipes through the built program.

test/live_page.py runs src/web/live.js on the built server's pages and events, and checks the count,
the countdown, the keyboard's focus and the warning of a lost connection. test/clerk_page.py presses
the clerk's buttons and types figures, also on two pages at once with late and lost replies. Both use
the Duktape engine, with a small stand-in for a browser in test/browser, and are skipped on a machine
without libduktape.

**Not tested:** the pages in a real browser, and so the style sheet, and a change of a real
machine's clock. The stand-in has no layout, so for the clerk's place in the list, the tests only
show that a row stays in the document and that no script scrolls. For the buttons that mustn't shift,
they only show that "Undo" takes the place of a gap at the end of its row.
