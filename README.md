# Quorum Bell Board

A legislature's clerks have to know at every moment whether enough members are in the chamber to carry
on business. This HTTP service counts the members from their door swipes. When a sitting drops below
quorum it starts a bell, and if the quorum isn't back before the bell ends, it suspends the sitting.
It serves a live board, pages for the Speaker and the clerk, and each day's record as CSV.

## Running it

Build the service, and start it:

    stet build
    ADMIN_NAME=admin ADMIN_PASSWORD='a long password' TIME_ZONE=Europe/Oslo tmp/main

`ADMIN_NAME` and `ADMIN_PASSWORD` make the first account. `TIME_ZONE` (UTC) says when a day begins,
`DATA` (data) is the folder for its data, and it listens on `HOST` (127.0.0.1) and `PORT` (8080). To
reach it from other machines, put it behind a proxy for HTTPS, and set `STET_BEHIND_PROXY=https` and
`HOSTS` to its name, as in `HOSTS=board.example.org`. The time zone's rules are built in, so a change
to them needs a new build.

In another terminal, set up a chamber of two, and open a sitting:

    api() { curl -sS -b /tmp/quorum.jar -c /tmp/quorum.jar -X "$1" "localhost:8080$2" ${3:+--json "$3"}; echo; }
    api POST /login '{"name": "admin", "password": "a long password"}'
    api PUT /orders '{"seats": 3, "vacancies": 1, "fraction": {"numerator": 1, "denominator": 2}, "bell_seconds": 240}'
    api PUT /members/ann '{"name": "Ann Berg", "badge": "1001"}'
    api PUT /members/bo '{"name": "Bo Lind", "badge": "1002"}'
    KEY=$(api POST /doors '{"name": "North door"}' | sed 's/.*"key":"\([^"]*\)".*/\1/')
    swipe() { curl -sS localhost:8080/swipes -H "Authorization: Bearer $KEY" --json "$1"; echo; }
    swipe '{"badge": "1001", "direction": "entry"}'
    api POST /sitting/open

Open http://localhost:8080/board in a browser and log in. Then ring the bell, and read the record:

    swipe '{"badge": "1001", "direction": "exit"}'
    api GET /chamber
    api GET /record/$(TZ=Europe/Oslo date +%F)

At http://localhost:8080/clerk, the clerk can enter the figures, run the sitting, swipe for a member,
undo that, and call the roll. The quorum is the fraction of the filled seats, rounded up. For a
majority, enter 500001/1000000, since 1/2 of 168 gives 84.

Back up the data before an upgrade, since an older build may not open it. Afterward, reload any open
clerk's page.

## Routes

Each role may also use the routes of the roles above it in this table. A door's key only sends swipes.

| Who | Route | What it does |
|-|-|-|
| anyone | `POST /login` | Takes `name` and `password`, and sets a cookie |
| board | `GET /board`, `GET /chamber` | Who is present, the count against the quorum, the bell, and whether a roll call is running, as a live page and as JSON |
| board | `GET /events` | Sends a server-sent event named `changed` at every change. Only clerks get one for a mark |
| board | `POST /logout`, `POST /password` | The first ends that login, as the pages' "Log out" button does. The second takes `password` and `new_password` |
| officer | `GET /speaker` | The Speaker's page, which adds absentees and flagged swipes |
| officer | `GET /record/2027-03-01` | That day's record, for the journal clerk. A clerk's copy also has the codes of unknown badges |
| clerk | `GET /clerk` | The clerk's page, for the sitting, the figures, swipes by hand, undoing them and the roll call |
| clerk | `GET`, `PUT /orders` | The seats, vacancies, fraction and length of the bell |
| clerk | `GET /members`, `PUT`, `DELETE /members/:id` | The roll. Put a member again to replace their badge |
| clerk | `POST /members/:id/swipes` | Takes `direction`, to swipe for a member by hand |
| clerk | `POST /members/:id/swipes/undo` | Undoes that member's latest swipe, if it was made by hand and moved them. Otherwise it gets 409 |
| clerk | `POST /sitting/open`, `/sitting/resume`, `/sitting/adjourn` | Runs the sitting |
| clerk | `GET`, `POST /roll-call` | The first gives a roll call's `started_at` and the ids that are `marked`. The second starts one |
| clerk | `PUT`, `DELETE /roll-call/marks/:id` | Marks a member present, or unmarks them. Any swipe does so too |
| clerk | `POST /roll-call/close`, `/roll-call/cancel` | Ends it. Closing counts the marked members and nobody else, and canceling moves nobody |
| admin | `GET`, `POST /accounts`, `DELETE /accounts/:id` | A new account takes `name`, `password` and `role` |
| admin | `GET`, `POST /doors`, `DELETE /doors/:id` | A new door takes `name`, and your `password` if you logged in over ten minutes ago. Its key is shown once. The list has each door's `made_at` and `made_by` |
| a door | `POST /swipes` | Takes `badge`, and `direction`, which is `entry` or `exit` |

A swipe's `outcome` is `entered`, `left`, `already_in`, `unmatched_exit` or `unknown_badge`, and the
last two are flagged. Swipes count in the order that they arrive, even from two doors, so a door should
wait for one swipe's reply before it sends the next. A door that retries should send an
`Idempotency-Key` header. Its retry is then recognized for a day, and after that it's a new swipe.

## Presses on the clerk's page

The clerk's page adds `?shown=` to a save of the figures and to the end of a roll call, to say which it
was showing. If that's out of date, the reply is 409, so that it can't overrule another clerk. A request
without it acts on whatever is there.

A double click is one press, but a second press of a swipe button by keyboard is a second swipe. If a
press fails, the page says why, and the next press wipes that notice.

## When a swipe is refused

If a member's swipe can't be saved, as when the disk is full, it isn't counted or recorded. Whether it
was made at a door or by hand, all three pages then warn that the count may be wrong, and the clerk's
page names the member. The warning stays until each such member is accounted for. That's when a later
swipe of theirs is saved, when they're removed, or when a roll call that started after the refusal is
closed. There are four limits:
- A badge that's nobody's, a bad key and a malformed swipe raise no warning.
- Nor does a swipe that never reaches the service, or that it's too overloaded to read.
- While the disk is stalled, the pages give no warning, and a bell can start unseen.
- A restart clears the warning, so call the roll after one if it was showing.

## Undoing a swipe

After a swipe by hand that moves a member, their row on the clerk's page has "Undo". It puts them back
in or out, with the time and the mark that they had, and adds `swipe_undone` to the record. Any clerk
may press it, until that member swipes again or is removed, a roll call starts or ends, or the sitting
is adjourned. "Undo" takes back the latest swipe, even from a page that's behind, and drops a mark
made since.

The bell then goes by the count, as after any swipe. So an undo that brings the quorum back stops the
bell, but it doesn't end a suspension, which the clerk has to resume. Undoing the entry that stopped a
bell starts a whole new one, if the sitting is then short.

## Calling the roll

Someone who leaves without swiping is still counted. To put the count right, start a roll call on
the clerk's page, mark each member who is in the room, and close it. Until then, marks move nobody,
and swipes count as usual. An entry also marks its member, and an exit unmarks them. Closing counts
just the marked members, and then judges the quorum once. A bell doesn't wait for it.

A roll call that's left running doesn't expire. If one is forgotten overnight and closed the next day,
it counts the members who were marked and haven't swiped out since. So cancel it, and start another.

## Replacing a door's key

An admin who makes a door sees its key, and the key goes on working after their account is removed.
`GET /doors` then gives that door a `made_by` of null. To replace it without losing a swipe:

1. Make a new door with `POST /doors`. It may have the same name, and both keys now work. This needs
   one of the 100 places to be free.
2. Let the reader get a reply to any swipe that it's still sending, and then give it the new key. A
   retry with the new key would be taken as a second swipe.
3. Once a swipe with the new key has been taken, remove the old door with `DELETE /doors/:id`.

## The bell and the clock

While the service runs, a bell goes by a stopwatch, so changing the machine's clock doesn't make it
shorter or longer. The change is saved within five seconds, and a restart after that keeps the
bell's time too. There are three limits:
- A bell runs on while the service is down or can't save, as when the disk is full. Swipes aren't
  taken then, so a sitting can be suspended with members in the room.
- While the service is down, only the machine's clock can measure the bell. Changing the clock then
  makes the bell shorter or longer, and so does a change that couldn't be saved before it stopped.
- A bell pauses while the whole machine sleeps, and goes on with the time that it had left. So don't
  let the machine sleep during a sitting.

A day's rows are in order of time. If the clock was put back, their numbers give the true order.

## What's proved, and what's tested

The numbers in brackets are those of the rules in NOTES.md. `stet prove --thorough` checks the proofs,
and `stet test --thorough --scripts` runs the tests.

**These are proved for every route and the timer,** and checked again before each change is saved:
- Only members on the roll are counted or marked. Only a swipe, an undo, a removal or the closing of a
  roll call moves anyone, and a closing counts just the marked members (9).
- Business goes on only with a quorum, and a bell starts only when a sitting loses it (4).
- A sitting is suspended only after a whole bell with no quorum. Once a bell has run out, nothing else
  is recorded until the suspension is (5).
- Each change to the count, the roll, the figures or the sitting gets a row in the record, as does a
  roll call's start or end. A new row has a true event, count and quorum, and the time that its change
  read, or for a suspension the bell's end. No row is changed or removed (6).
- Only clerks and admins change the chamber, except that doors swipe and the bell runs itself. Opening
  or resuming a sitting is never a side effect (7). A member's swipe is recorded without their badge (8).
- Only a member's latest swipe can be undone, only once, and never a door's. An undo moves and marks
  nobody else (10).

**These are proved of the functions that the routes call.** It's only tested that a route passes on its
request, and that the answer reaches the JSON, the page or the file unharmed.
- A swipe leaves its member in or out as it says, counts them at most once and moves nobody else (1).
  Each gets a row, and just unknown badges and exits without an entry are flagged (2).
- The quorum is the fraction of the filled seats, rounded up (3).
- An adjourned sitting can be opened, and a suspended one resumed, just if there's a quorum.
- A request that says what its page showed can't end another roll call, or replace figures that someone
  else has changed since (13).
- A bell runs out within a second of its end by the stopwatch, whatever the clock shows (5).
- The board is given the saved count, quorum and status, and the bell's time left.

The proofs are about what's saved, so a request can still be refused because it's malformed, the disk
is full or the code panics. They trust the store's library, including what it says of a caller's role
or key, and they trust the clock and the stopwatch. They don't show that a bell lasts its whole period
across a restart, and they say nothing of rows that an earlier version wrote.

**These are only checked.** As it runs, the service checks the roll's size, that no two members share
a badge, and the limits on a request. The compiler checks that the saved types still fit those of
earlier versions (11), but their real data has only been opened by hand.

**Everything else is only tested,** with a plain model, races, power cuts, a simulated clock and a
chamber of 10,000. In particular, only the tests show that:
- the timer saves a suspension on time, and the clock is read rightly and followed when it's changed;
- an event is written just once, before any row for the bell that it causes, with the right name in `by`;
- a closing or an undo is saved whole or not at all (9), and what's saved outlasts a restart;
- each route admits just its roles, and no reply shows badges, marks or the chamber to the wrong caller (8);
- the pages warn of a refused swipe just until its member is accounted for (12);
- the pages, the events and a day's CSV are right, and the clerk's page sends what it was showing (13).

**Nothing tests** the pages in a real browser, and so their layout and scrolling, or a change of a real
machine's clock. The pages' scripts are tested in a stand-in for a browser, in test/browser, and those
tests are skipped on a machine without libduktape.
