# Reviews

## 2027-01-07, at 333117d

One small bug was found. Apart from the limits listed for the owner, I saw no wrong count, wrong
suspension or lost data.

### What I tried
- The routes as a stranger, a door and each role, another site's request, a removed admin and a removed
  door, repeats with an `Idempotency-Key`, and odd names, ids, badges and dates.
- Twelve callers at once for a minute, with ten kills. The 95,408 rows of the record replayed to the
  same counts and bells, and had no fewer swipes and undos than were confirmed.
- A disk that refuses writes, a frozen process and a restart, each during a bell. A data file cut
  short, a second server on the same folder, and a zone 14 hours ahead.
- Data saved during a bell by the builds of 79af960 and 317c2cd. Both opened with the same record.
- 10,000 members with names of 200 mixed characters. No reply took over 0.6 s.
- On a simulated clock: a change while the service is down, 11 years forward and back, and a night.
- The clerk's page, in the stand-in of test/browser. There was no real browser, so nobody has yet seen
  its layout. A machine that sleeps wasn't tried.

### Bugs
**1. A double click on "Save the figures" is two presses (minor).**
- Input: on /clerk, type 1 in Vacancies, and double-click "Save the figures". With test/browser, that's
  `tab.type("vacancies", "1"); tab.click("save", 1); tab.click("save", 2); tab.answer_all()`.
- Right answer: one `orders_set` row, since NOTES.md says of this page that "A double click is one
  press". Double clicks on "Swipe out" and "Undo" each gave one row.
- What it did: it saved twice. The day's record has two `orders_set` rows that differ only in their
  number, and rows can't be removed. The quorum is right.

### For the owner to decide
README.md or NOTES.md gives most of these as deliberate. I saw each one, and each could hurt a user.
The quorum is three of five, unless another is given.

1. **An undo doesn't take back what the swipe did to the bell or the sitting,** though its ticket says
   that it does. This is the open question in NOTES.md.
   - With 1 s left of a 6 s bell, the clerk swipes Ed in by mistake and undoes it at once. A whole new
     bell starts. So a wrong press, or a deliberate one, puts off a suspension, and can be repeated.
   - With three in, the clerk swipes Cy out by mistake, which starts a 6 s bell. Bo leaves 5 s later,
     and the clerk undoes Cy's swipe. The sitting is suspended 1 s after that, though without the
     mistake the room would have been short for only that second.
   - If the mistaken swipe's bell has already run out, the undo brings the count back to three, but the
     sitting stays suspended until the clerk resumes it.
2. **An undo drops a mark that was made after the swipe.** In a roll call with Bo and Cy marked, the
   clerk swipes Ann out by mistake, marks her, and undoes the swipe. She's in, but unmarked. Closing
   counted her absent, and rang the bell.
3. **A sitting can be suspended while its members' swipes are being refused.** With the disk refusing
   writes, Cy's entry in time got 507. Once there was room, the sitting was suspended as of the bell's
   end. A bell also ran out while the service was down.
4. **The warning of a refused swipe can be missing while the count is wrong.** After that 507, another
   member's swipe cleared it, though Cy still wasn't counted. It never appeared for a reader that sent
   a member's badge with a removed key (401), or with `"direction": "out"` (400). NOTES.md says that
   the pages warn "if a door's swipe is refused", and doesn't except these two.
5. **Changing the clock while the service is down changes the bell.** Ten minutes forward suspended a
   sitting 12 s into a 4 minute bell, and the record shows the full 4 minutes. An hour back left 63:48
   on the board. The quorum here was two.
6. **Yesterday's members, marks and undos all count today.** With the sitting left open overnight, a
   day-old swipe was undone, a day-old roll call was closed, and four members were `called_present`,
   all on the strength of the day before.
7. **"Undo" takes back the member's latest swipe, and not the one that the page showed.** Ed was swiped
   in by hand, and then out by hand before the page had refreshed. Pressing "Undo" there undid the
   exit, and so put Ed in. A page is usually behind for only a moment. Neither file mentions this.

## 2027-01-07, second review, at 979f496

Two small bugs were found. The code hasn't changed since the review above, so what that found still
stands, and I didn't try it again.

### What I tried
- A real disk made slow (3 s a save), stalled (43 s), and failing to sync. An entry that came in time
  but waited behind other saves still stopped the bell, and a retry after the failure counted once.
- The README's settings for a proxy, 500 wrong keys from a good door's address, a door that hangs up
  without waiting for its reply, two doors with the same `Idempotency-Key`, and a new admin password.
- Logging in as a browser's form does, with odd names and a stale cookie, and two admins who remove
  each other at once, 15 times. One was always left.
- 105 screens on one account, while ten doors let in 650 members. The first 100 all ended on 650, and
  the other five were refused the stream of events (429).
- 10,000 members with Vietnamese, Greek, Korean and Tamil names. No page took over 0.4 s. A day of
  760,000 rows downloaded in 3 s, and a download that a kill or a stop cut short ended in an error.
- On a simulated clock: small steps back, days of 25 hours in Oslo, Havana and Santiago, and a board
  left on for 40 days with restarts. It stayed logged in, unless the service was killed straight after
  its latest request every day for 30 days.
- Two clerks on the page at once, the keyboard, bad figures, and ids such as `__proto__` and `undo`, in
  the stand-in of test/browser. There's still no real browser here, so the layout is still unseen.

### Bugs
**1. After the clock is put back by under a minute, rows get the wrong time, and the record can show a
suspension after less than a whole bell (minor).**
- Input: on the simulated clock, with a quorum of two and a bell of 240 s, Bo swipes at 09:10:00. The
  clock is put back 50 s, and a second later Ann leaves. With src/scenes.tests, that's `open_sitting()`,
  `wait(10m)`, an entry for `BO`, `move_clock(-50s)`, `wait(1s)`, an exit for `ANN`, and `wait(241s)`.
- Right answer: `left` and `bell_started` at 09:09:11, and `suspended` at 09:13:11. README.md lists as
  proved that each new row has "its time by the machine's clock". The same steps without Bo's swipe
  give just those times.
- What it did: `left` and `bell_started` are dated 09:10:00, while `GET /chamber` says that the bell
  `started` at 09:09:11. `suspended` is at 09:13:11, and there's no `clock_changed` row, since the
  change came before the bell. So the record shows a suspension after 3:11 of a 4:00 bell, with nothing
  to explain it. The bell really rang for its whole period. In another run, an entry made when the clock
  showed 09:03:15 was dated 09:03:50.

**2. A refresh overwrites a figure that the clerk has just typed back to its old value (minor).**
- Input: on /clerk, with 0 vacancies saved, type 2, press "Save the figures", and correct it to 0
  before the page has refreshed. That takes a slow connection or disk. With test/browser, it's
  `tab.type("vacancies", "2"); tab.click("save"); tab.type("vacancies", "0"); tab.answer_all()`.
- Right answer: the box still has 0, since NOTES.md says that "Neither a press nor a refresh loses …
  figures being typed".
- What it did: the box changed back to 2, with no message. Pressing "Save the figures" to make the
  correction saved 2 again, which left the quorum at two, and not three.

### For the owner to decide
I saw each one, and none is in the list above. The quorum is three of five.

1. **While the disk is stalled, the pages look current and give no warning.** Two members left during a
   stall of 43 s. The board went on showing a sitting with three present, and then a bell with 3:17 left
   of its 4:00. With a 6 s bell and a 10 s stall, the status went from sitting to a bell at 0:00 and then
   to suspended, so nobody was given any time. The record shows an ordinary bell. NOTES.md says that a
   bell runs on while the service can't save, but not that one can start unseen.
2. **Swipes count in the order that they arrive, which may not be the order that they were made.** Ed
   leaves by the North door, whose swipe is held up, and comes back by the South. The record has
   `already_in` and then `left`, neither is flagged, and he isn't counted. README.md's advice to wait for
   each reply doesn't help between two doors, and a swipe can't carry its own time (400).
3. **A page that's a moment behind can overrule another clerk, with no message.**
   - One clerk saved 2 vacancies, and another then saved a longer bell from a page that hadn't refreshed.
     The vacancies went back to 0, and the quorum from two to three.
   - One clerk canceled a roll call and started another. A second pressed "Close" beside "Closing would
     give 4". That closed the new one, emptied the chamber and rang the bell, and can't be undone.
4. **Pressing a swipe button twice by keyboard takes away its "Undo".** The second press of "Swipe out",
   before the page had refreshed, was a flagged `unmatched_exit` against Di, and her row then had no
   "Undo". Two clerks who both press it get the same. Only a double click counts as one press.
5. **The next press wipes the notice of a failed one.** A clerk marked Ann, Bo and Cy in quick
   succession. Ann's mark was lost, so Bo's wasn't sent, and the press for Cy cleared the notice of both.
   Only Cy was marked, and just the rows and the count beside "Close" showed it.
6. **A door's retry is only recognized for a day.** Cy came in and left. The entry was sent again with the
   same `Idempotency-Key`. After 23 hours that changed nothing, but after 25 it counted Cy as present.
   Neither README.md nor NOTES.md gives this limit.
7. **The time zone's rules are built into the program, and can differ from the machine's.** With
   `TIME_ZONE=America/Havana`, today's rows are at -04:00 (tz data 2026f), where this machine's older data
   says -05:00. I can't tell which is right, and six other zones agreed. If a country changes its
   clocks, the record needs a new build, which README.md doesn't say.
