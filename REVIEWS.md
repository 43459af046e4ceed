# Reviews

## 2027-01-07, at 333117d

One small bug was found. Apart from the limits listed for the owner, I saw no wrong count, wrong
suspension or lost data.

### What I tried
- The routes as a stranger, a door and each role, another site's request, a removed admin and a removed
  door, repeats with an `Idempotency-Key`, and odd names, ids, badges and dates.
- Twelve callers at once for a minute, with ten kills. The 95,408 rows of the record replayed to the
  same counts and bells, and had no fewer swipes and undos than were confirmed.
- A disk that refuses writes, a frozen process and a restart, each during a bell. A data file cut
  short, a second server on the same folder, and a zone 14 hours ahead.
- Data saved during a bell by the builds of 79af960 and 317c2cd. Both opened with the same record.
- 10,000 members with names of 200 mixed characters. No reply took over 0.6 s.
- On a simulated clock: a change while the service is down, 11 years forward and back, and a night.
- The clerk's page, in the stand-in of test/browser. There was no real browser, so nobody has yet seen
  its layout. A machine that sleeps wasn't tried.

### Bugs
**1. A double click on "Save the figures" is two presses (minor).**
- Input: on /clerk, type 1 in Vacancies, and double-click "Save the figures". With test/browser, that's
  `tab.type("vacancies", "1"); tab.click("save", 1); tab.click("save", 2); tab.answer_all()`.
- Right answer: one `orders_set` row, since NOTES.md says of this page that "A double click is one
  press". Double clicks on "Swipe out" and "Undo" each gave one row.
- What it did: it saved twice. The day's record has two `orders_set` rows that differ only in their
  number, and rows can't be removed. The quorum is right.

### For the owner to decide
README.md or NOTES.md gives most of these as deliberate. I saw each one, and each could hurt a user.
The quorum is three of five, unless another is given.

1. **An undo doesn't take back what the swipe did to the bell or the sitting,** though its ticket says
   that it does. This is the open question in NOTES.md.
   - With 1 s left of a 6 s bell, the clerk swipes Ed in by mistake and undoes it at once. A whole new
     bell starts. So a wrong press, or a deliberate one, puts off a suspension, and can be repeated.
   - With three in, the clerk swipes Cy out by mistake, which starts a 6 s bell. Bo leaves 5 s later,
     and the clerk undoes Cy's swipe. The sitting is suspended 1 s after that, though without the
     mistake the room would have been short for only that second.
   - If the mistaken swipe's bell has already run out, the undo brings the count back to three, but the
     sitting stays suspended until the clerk resumes it.
2. **An undo drops a mark that was made after the swipe.** In a roll call with Bo and Cy marked, the
   clerk swipes Ann out by mistake, marks her, and undoes the swipe. She's in, but unmarked. Closing
   counted her absent, and rang the bell.
3. **A sitting can be suspended while its members' swipes are being refused.** With the disk refusing
   writes, Cy's entry in time got 507. Once there was room, the sitting was suspended as of the bell's
   end. A bell also ran out while the service was down.
4. **The warning of a refused swipe can be missing while the count is wrong.** After that 507, another
   member's swipe cleared it, though Cy still wasn't counted. It never appeared for a reader that sent
   a member's badge with a removed key (401), or with `"direction": "out"` (400). NOTES.md says that
   the pages warn "if a door's swipe is refused", and doesn't except these two.
5. **Changing the clock while the service is down changes the bell.** Ten minutes forward suspended a
   sitting 12 s into a 4 minute bell, and the record shows the full 4 minutes. An hour back left 63:48
   on the board. The quorum here was two.
6. **Yesterday's members, marks and undos all count today.** With the sitting left open overnight, a
   day-old swipe was undone, a day-old roll call was closed, and four members were `called_present`,
   all on the strength of the day before.
7. **"Undo" takes back the member's latest swipe, and not the one that the page showed.** Ed was swiped
   in by hand, and then out by hand before the page had refreshed. Pressing "Undo" there undid the
   exit, and so put Ed in. A page is usually behind for only a moment. Neither file mentions this.
