# Notes

## Rules that must always hold
1. A member is counted at most once, however many times they swipe in.
2. An exit without a matching entry is flagged, and never lowers the count or makes it negative.
3. The quorum is the stated fraction of the filled seats, rounded up.
4. A bell starts only when the count drops below quorum during a sitting, and business never goes on
   below quorum without one.
5. A sitting is suspended only after a whole bell period has really passed below quorum, and then it
   always is, whatever is done to the clock while the service runs.
6. Each swipe or undo, each start and end of a roll call, and each change to the count, the roll, the
   figures or the sitting, is in the record with the true count and quorum, and the time that the clock
   showed when it happened. Nothing in the record is ever changed or removed.
7. Only the doors and the clerks can change the count or the marks, and only the clerks the roll, the
   quorum, the sitting or a roll call. Opening or resuming a sitting is never a side effect of
   something else.
8. Only the clerks are shown a roll call's marks or a badge's code, even an unknown one's, and nobody
   sees the chamber without logging in.
9. Closing a roll call leaves counted exactly the members then marked, all at once or not at all,
   even through a power cut. Until then, marks move nobody.
10. A swipe is undone at most once, and a door's never is. An undo moves that one member, and nobody else.
11. Data that an earlier version saved still opens.
12. While the service runs, no page drops the warning of a refused swipe until every member whose swipe
    was refused, at a door or by hand, is accounted for.
13. A press never ends a roll call that its page hadn't shown, or replaces someone else's figures that it
    hadn't shown.

## Other rules

### The sitting and the bell
- No sitting opens or resumes without a quorum. Swipes count outside a sitting too.
- New figures can start or stop the bell, as a swipe can. A member who is taken off the roll leaves
  the count at once, which can start it too.
- A bell keeps the length and the end that it started with, for as long as the chamber is short. Each
  new bell gets a whole period.
- A swipe counts from when the service takes it, and one at the very moment that the bell ends is too
  late.
- The clerk may adjourn during a bell, which ends it without a suspension. Only the clerk ends a
  suspension, by resuming the sitting or adjourning it.
- Adjourning doesn't empty the chamber, so someone may be counted on a later day whose record has no
  row for them.
- The pages and `remaining_ms` give the time that's really left, and `ends` is what the clock will
  then show. They show the bell at 0:00 until its suspension is saved. That's dated as the clock read
  at the bell's real end, however late it's saved.
- A change of the clock during a bell adds a `clock_changed` row with the bell's new end, about a
  second later, if the bell is still ringing and it can be saved. Changes are ignored until they add
  up to a quarter of a second. The bell's `started` stays as it is.

### The roll and swipes
- Only badges on the roll count, and they're compared exactly. A code that's outside the limits below
  gets 400, and isn't recorded.
- The roll needn't match the filled seats. The Speaker's page warns when it doesn't.
- For the warning of a refused swipe, one request is later than another if it came in later. A repeat
  with an `Idempotency-Key` that was already saved accounts for nobody. Undoing the swipe that accounted
  for a member doesn't bring the warning back. `GET /chamber` has no such warning.
- An undo gets 404 for an id that isn't on the roll. Undoing a swipe doesn't make the one before it the
  latest, and swipes saved before there was an undo can't be undone.

### The roll call
- One may start in any status, with nobody marked, and only one runs at a time. It goes on through a
  restart and any change of status. All three pages say "Roll call in progress" meanwhile.
- While none is running, every route of a roll call but the one that starts it gets 409, even for an
  id that isn't on the roll. An id that no member could have always gets 404.
- The latest swipe, undo or mark decides a member's mark, whatever the swipe's outcome. A member who is
  removed loses theirs, a new one starts unmarked, and a new name or badge leaves it alone.
- At a closing, members who stay counted keep their `since`, and those added get the time of closing.
  It takes under two seconds, even if it moves all of 10,000 members.

### The record
- A day's record is a calendar day, so a sitting that passes midnight is in two. A row has the count
  and quorum just after its event, and names as they were then. A row for the bell has nobody in `by`.
- A roll call writes `roll_call_started` and `roll_call_cancelled`, and nothing for a mark. Closing
  writes `called_present` or `called_absent` for every member in ASCII order of id, and then
  `roll_call_closed`. These have the final count, and name the clerk who closed it. A member whom it
  moved has the detail `corrected`. None is flagged.
- `swipe_undone` names the member and the clerk who undid it, has the swipe's direction as its detail,
  and isn't flagged.
- The record puts a ' before a cell that a spreadsheet might run or convert. A member id with a
  digit gets one, as `m1` and `007` do, unless it's a plain number of up to 11 digits, like `1001`.

### Accounts and limits
- A login lasts a year, or 30 days unused. An account has at most 20, so a 21st logs out the one that
  was used least recently.
- On logging out, a caller whose `Accept` header prefers HTML is led to the form for logging in, and
  any other gets 204.
- An admin may remove any account but their own. Its doors' `made_by` stays null, even if a new account
  gets the same name.
- The limits are 10,000 seats and members, 100 doors, a bell of a second to a day, a fraction whose
  terms are up to a million, names of 200 characters, badges of 128 ASCII characters with no spaces,
  and member ids of 64 letters, digits, hyphens and underscores.

### The pages
- An open page reloads its figures every five seconds as well as at each change, and warns that it
  may be out of date if that fails or takes five seconds. A slow connection makes its countdown run
  early, and never late.
- Neither a press nor a refresh loses the keyboard's focus, or the clerk's place in the list. If the
  control that had the focus is gone, it passes to that row or section, or to the row beside a member
  who was removed, and never to another button.
- The Speaker's page lists the day's latest 20 flagged swipes. It and the board link to the clerk's
  page, for clerks and admins.

### The clerk's page
- It offers to open, resume or adjourn by the status alone, so opening is offered without a quorum,
  and then refused.
- A row's other buttons don't shift when its "Undo" comes or goes.
- Beside "Close" is the count that closing would give, against the quorum.
- Presses are sent one at a time, in order. If one fails, those waiting behind it aren't sent, and the
  page names them. If the service doesn't confirm one within ten seconds, the page says that it may not
  have been done.
- "Save the figures" is refused for someone else's change, even if they've changed the figures back.
  Saving the same figures again isn't a change. Another page counts as someone else, even on the same
  account, but this page's own saves never do.
- A box for a figure follows what's saved, unless something else has been typed in it. The old figure
  counts as something else if it's typed back while a save may be on its way. Once what was typed is
  saved, the box follows again. Saving sends all five.
