# Notes

## Rules that must always hold
1. A member is counted at most once, however many times they swipe in.
2. An exit without a matching entry is flagged, and never lowers the count or makes it negative.
3. The quorum is the stated fraction of the filled seats, rounded up.
4. A bell starts only when the count drops below quorum during a sitting, and business never goes on
   below quorum without one.
5. A sitting is suspended only after a whole bell period has really passed below quorum, and then it
   always is, whatever is done to the clock while the service runs.
6. Each swipe or undo, each start and end of a roll call, and each change to the count, the roll, the
   figures or the sitting, is in the record with the true count and quorum. Nothing in the record is
   ever changed or removed.
7. Only the doors and the clerks can change the count or the marks, and only the clerks the roll, the
   quorum, the sitting or a roll call. Opening or resuming a sitting is never a side effect of
   something else.
8. Only the clerks are shown a roll call's marks or a badge's code, even an unknown one's, and nobody
   sees the chamber without logging in.
9. Closing a roll call leaves counted exactly the members then marked, all at once or not at all,
   even through a power cut. Until then, marks move nobody.
10. An undo moves that one member, and nobody else.
11. A swipe is undone at most once, and a door's swipe never is.
12. Data that an earlier version saved still opens.
13. While the service runs, no page drops the warning of a refused swipe until every member whose swipe
    was refused is accounted for.
14. A press never ends a roll call that its page hadn't shown, or replaces someone else's figures that it
    hadn't shown.
15. Each new row has the time that the clock showed when its event happened.

## Other rules
- A rise in the quorum rings the bell, as when a vacancy is filled and leaves a sitting short.
  Figures that bring the quorum down to the count stop it.
- No sitting opens or resumes without a quorum, so a bell always follows a drop.
- Only the clerk ends a suspension, by resuming the sitting or adjourning it. Members who come back
  don't.
- A bell runs on while the service is down or can't save. A swipe counts from when the service takes
  it, so if the bell has run out by then, the sitting is suspended as of the bell's end, even if
  members walked in meanwhile.
- Adjourning doesn't empty the chamber. Someone who leaves without swiping is counted until they
  swipe out, the clerk does it for them or a roll call finds them absent, even on a later day whose
  record has no row for them.
- The pages and `remaining_ms` give the time that's really left, and `ends` is what the clock will
  then show. A suspension is dated as the clock read at the bell's real end.
- A change of the clock during a bell adds a `clock_changed` row with the bell's new end, about a
  second later, if the bell is still ringing and it can be saved. Changes are ignored until they add
  up to a quarter of a second. The bell's `started` and the rows already written stay as they are.
- A swipe at the very moment that the bell ends is too late.
- The pages show a suspension once it's saved. Until then, which is usually a few milliseconds, they
  show the bell at 0:00.
- A bell keeps the length that it started with. A further drop doesn't restart it, and each new bell
  gets a whole period.
- The clerk may adjourn during a bell, which ends it without a suspension.
- Swipes count outside a sitting too, but no bell rings then.
- Only badges on the roll count, and a badge belongs to one member. Badges are compared exactly.
  A code that's outside the limits below gets 400, and isn't recorded.
- A member who is taken off the roll leaves the count at once, which can start the bell.
- The roll needn't match the filled seats. The Speaker's page warns when it doesn't.
- A refused swipe only counts if it's sent again. One by hand raises the warning as a door's does.
  `GET /chamber` has no warning of either.
- For that warning, a swipe or a roll call is later than a refused swipe if its request came in later.
  A repeat with an `Idempotency-Key` that was already saved accounts for nobody, and nor does a mark, an
  undo or a new badge. Undoing the swipe that accounted for a member doesn't bring the warning back.
- The Speaker's page lists the day's latest 20 flagged swipes. The record has them all.
- A day's record is a calendar day, so a sitting that passes midnight is in two. It has a row for
  each event, in order of time, with the count and quorum just after it, and names as they were
  then. The rows stay in order of time even if the clock was put back.
- The record puts a ' before a cell that a spreadsheet might run or convert. A member id with a
  digit gets one, as `m1` and `007` do, unless it's a plain number of up to 11 digits, like `1001`.
- The board needs a login, since it says where members are. A login lasts a year, or 30 days unused.
  An account has at most 20, so a 21st logs out the one that was used least recently.
- Logging out ends that login alone. A caller whose `Accept` header prefers HTML is led to the form
  for logging in, and any other gets 204.
- An admin may remove any account but their own. The doors that it made go on working, and their
  `made_by` is null from then on, even if a new account gets the same name.
- The limits are 10,000 seats and members, 100 doors, a bell of a second to a day, a fraction whose
  terms are up to a million, names of 200 characters, badges of 128 ASCII characters with no spaces,
  and member ids of 64 letters, digits, hyphens and underscores.
- An open page reloads its figures every five seconds as well as at each change, and warns that it
  may be out of date if that fails or takes five seconds. A slow connection makes its countdown run
  early, and never late. The keyboard's focus stays on the link or button that had it.

### The roll call
- One may start in any status, with nobody marked, and only one runs at a time. It goes on through a
  restart and any change of status.
- While none is running, every route of a roll call but the one that starts it gets 409, even for an
  id that isn't on the roll. An id that no member could have always gets 404.
- Swipes still count at once. Any entry also marks its member and any exit unmarks them, whatever its
  outcome, and the latest swipe, undo or mark wins.
- A member who is removed loses their mark, and a new one starts unmarked. A new name or badge leaves
  the mark alone.
- Closing judges the quorum once, on the final count, which may start a bell or stop one. A bell
  that's still short keeps its end. A bell doesn't wait for a roll call, and closing never ends a
  suspension.
- Members who stay counted keep their `since`, and those added get the time of closing.
- Closing takes under two seconds, even if it moves all of 10,000 members.
- The record has `roll_call_started` and `roll_call_cancelled`, and nothing for a mark. Closing writes
  `called_present` or `called_absent` for every member in ASCII order of id, then `roll_call_closed`,
  then any row for the bell. These have the final count, and all but the bell's name the clerk who
  closed it. A member whom it moved has the detail `corrected`. None is flagged.
- All three pages say "Roll call in progress" while one is. A mark sends an event to the clerks alone.

### Undoing a swipe
- Any clerk may undo a member's latest swipe, if it was made by hand and moved them in or out. That
  lasts through a restart, until the member swipes again, whatever the outcome, or is removed, a roll
  call starts or ends, or the sitting is adjourned. A mark, a new name or badge, new figures, a
  suspension, and opening or resuming a sitting don't end it.
- With nothing to undo, the reply is 409, or 404 for an id that isn't on the roll. Undoing a swipe
  doesn't make the one before it the latest. Swipes saved before there was an undo can't be undone.
- The member gets back the `since` and the mark that they had just before the swipe, even if a clerk
  has marked or unmarked them since.
- The record keeps the swipe's row, and gains `swipe_undone`, and then any row for the bell. It names
  the member and the clerk who undid it, has the swipe's direction as its detail, and isn't flagged.
- An undo isn't let off any rule, so the quorum is judged as after any other swipe. A suspension stays,
  a bell that's still short keeps its end, and a bell that the swipe stopped doesn't come back.

### The clerk's page
- The other two pages link to it, for clerks and admins.
- It offers to open, resume or adjourn by the status alone, so opening is offered without a quorum,
  and then refused.
- A member's row has "Undo" just while there's something to undo, and its other buttons don't shift
  when that comes or goes.
- Beside "Close" is the count that closing would give, against the quorum.
- A refusal is explained in words, which stay until the next press. If the service doesn't confirm a
  press within ten seconds, the page says that it may not have been done.
- "Close" and "Cancel the roll call" are refused if the running roll call isn't the one that the page
  showed at the press.
- "Save the figures" is refused if someone else has changed them since the page showed them, even if
  they've changed them back. Saving the same figures again isn't a change. Another page counts as someone
  else, even on the same account, but this page's own saves never do.
- Presses are sent one at a time, in order. If one fails, those waiting behind it aren't sent, and the
  page names them. A double click is one press.
- Neither a press nor a refresh loses the clerk's place in the list, the focus, or figures being typed.
  If the control that had the focus is gone, it passes to that row or section, or to the row beside a
  member who was removed, and never to another button.
- A box for a figure follows what's saved, unless something else has been typed in it. The old figure
  counts as something else if it's typed back while a save may be on its way. Once what was typed is
  saved, the box follows again. Saving sends all five.
