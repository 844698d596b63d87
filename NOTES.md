# Notes

## Open questions
None.

## Rules that always hold
1. No section is booked twice at once. A joined room is free only when every section in it is free.
2. A loud booking and a quiet one never overlap across a folding wall.
3. The first booking saved stands. Only its leader can change it. A keeper can cancel it, and its leader is then told why, even through a crash.
4. A booked room is one section, or several that folding walls join into one piece, and it holds the whole group.
5. Only a keeper changes the floor plan or the hall's settings, and never so that a booking which hasn't ended would break rule 2 or 4, or fall outside the opening hours.
6. Nobody books a time that has passed, and a booking that has ended never changes, nor does its note. A change of time zone neither ends a booking nor brings one back.
7. Only its leader and the keepers can read a booking's note.
8. A cancellation that finishes removes all the bookings that were asked for, and no others.
9. The times that a form shows are the times that are searched for.
10. What's saved is exactly the dates and rooms that the leader confirmed, all of them or none, even through a race or a crash.
11. A room is never shown as free on a date when a booking that stays rules it out.
12. Changing later weeks touches no earlier week and no other series.
13. A room that's free only if some week is given another room isn't offered.
14. One press of "Stay 15 minutes longer" adds exactly one quarter hour or nothing, even if its reply is lost and it's sent again.
15. Staying longer changes that booking's end, and nothing else.
16. Scrolling never changes a section.
17. One confirmation moves a week at most once, and only to the date that it first showed.
18. A search for a row's date, as the list shows it, finds that row.

## Who may do what
- A **visitor** sees only the sign-in screen. Anyone who confirms their email address can join as a leader, with no approval and no quota. Setting `anyone_may_join` to false in share/joining.stet makes it by invitation only.
- A **leader** sees the whole calendar, with each booking's title, leader, head count and noise level. They book rooms, and change or cancel their own bookings.
- A **keeper** also draws the floor plan, sets the hall's name, hours and time zone, cancels anyone's booking, invites or disables leaders, and clears the bookings of anyone who is disabled, whatever their role.
- An **admin** is a keeper who also gives out roles.

## Other rules that a user would notice
- Times are on the hall's clock, wherever the reader is. A new hall is open from 08:00 to 22:00 in UTC, and every day has the same hours.
- A weekly booking keeps its hours when the clocks change. When they go back, the hall's clock waits at the last quarter hour that it showed until they've caught up, so the repeated hour can't be booked a second time. An hour that they skip can be booked, and passes at once.
- The machine's clock is trusted. If it's set back, the hall's clock follows it.
- Bookings keep their hours through a change of time zone, which is refused while it would end a booking or bring an ended one back. One that's allowed may make a booking count as begun, or make a begun one movable.
- Noise crosses one folding wall only. A loud group and a quiet one may meet at once if a solid wall or a whole section lies between them.
- Folding a wall takes no time, so one booking may begin at the minute that another ends.
- A booking begins and ends on a quarter hour, within one day, and up to 366 days ahead. The quarter hour that's under way can still be booked.
- "Book a room" begins at the slider's quarter hour if that can still be booked, and runs for an hour or until closing. Otherwise the form begins when the hall is open, and no sooner than the next full hour.
- If the hours change under a form, From and Until go on showing what the leader chose, beside the hall's hours, until the leader changes them.
- A joined room holds as many people as its sections do together, and may turn a corner.
- A weekly search lists up to 26 dates, all ticked. Those that are unticked play no part, and at least one has to stay. A ticked one that has passed or is too far ahead refuses the search, which names it.
- A room is offered if it has no section to spare and is free on a ticked date. Those free on the most dates come first, then those with the fewest sections, then the snuggest, up to 16 in all. An offer says how many dates it has, and which it misses.
- If no room is free on every ticked date, the nearest earlier and later times at which one is are suggested.
- The little plans hatch each section that's ruled out on any ticked date, by a booking other than the weeks being moved.
- The confirmation shows every date with its room, or as left out. A date that the chosen room misses shows the booking in the way, and is left out unless it's given a room that a search for that day alone would offer. What's booked is one series.
- Only the leader changes the rooms in a confirmation. A date that's taken meanwhile is marked, and nothing is saved until it's left out or given another room. One that comes free stays left out, and one press gives the chosen room to all of those. Going back and choosing the same room keeps the other rooms that were picked.
- A booking is edited, moved or canceled alone, unless its later weeks are asked for. Those are all the bookings of its series that are now on a later day, however they've been changed.
- Later weeks that move shift by the same number of days as the booking, take its new hours, head count, noise level and room, and keep their titles, notes and series. They're searched for and confirmed as a weekly booking is, but one that's unticked or left out stays exactly as it is.
- A move is judged by the calendar that it would leave. So an offer counts the weeks that it misses as staying, and also misses any date on which one of those is in the way. Of two weeks that would land on one date, it has at most one.
- In a move's list of dates, a week shows its old date only if that differs, or if another week lands on the same date. It then shows its old start too, and its room if they began together.
- Editing a title or a note with the later weeks copies only a field that was changed, even if it's a note that was emptied, and the form says so by the tick. With the tick and nothing changed, it stays open, and says to edit the next week instead.
- If a booking or one of its later weeks has changed or gone since it was shown, even just its note, moving or editing them together has to be confirmed again.
- A term's confirmation closes once the page sees that one of its weeks has changed date, even to before the first, or that an earlier week has become a later one. A message gives the dates as they now are, until a room is chosen again. A move whose reply arrives says only that it was made.
- Once its first quarter hour is over, a booking can be renamed, canceled or made longer, but not moved. A canceled one leaves the calendar.
- From the minute that a booking begins until it ends, its leader alone can stay 15 minutes longer, with one press and as often as they like. Its other weeks keep their hours.
- Staying is refused, with the reason, if the hall would be closed or the extra quarter hour would break rule 1 or 2. So is a press on a screen that doesn't yet show the booking's latest hours, room, head count or noise level. The button stays on the screen even when a press would be refused.
- A keeper has to give a reason to cancel someone else's booking. For each cancellation its leader gets one email, and one notice with its dates and the reason, which is on every screen until they dismiss it. A notice for several weeks gives the reason before the dates.
- The list of bookings stops with the day on which it reaches 3,000, and links to the later ones. Its search and sorting cover only the part that's shown.
- A search of that list for just a date in its form, such as "Tue 2 Mar" or "2 mar", lists just the rows whose date reads so. One for just a weekday, such as "Tue", finds every row that shows it, in its date or elsewhere. Any other search, such as "Yoga Tue", ignores the date's weekday.
- Disabling someone cancels nothing. People shows how many bookings each disabled person has that haven't ended, and a keeper can clear them all with one confirmation, which shows that number and needs a reason. If the number has changed meanwhile, they have to confirm again.
- A clearing takes a booking that's under way too, and each booking's note. The person gets one email and one notice for all of it, which say who canceled and why.
- A long clearing goes in parts, earliest first, for as long as the keeper has the app open. If it's cut short, or the person is enabled meanwhile, what's left stands, and they're still told. Clearing the rest takes a new confirmation, and tells them again.
- A hall has up to 16 sections, each a rectangle with its own name. Only sections that touch can have a folding wall, so make that wall solid before moving them apart. A wall can't be made to fold between a loud booking and a quiet one that overlap until both have ended.
- A finger or a pen marks out a section by tapping two opposite corners, and only scrolls when it moves. A mouse can also drag. Scrolling, even by the wheel, changes neither what's marked nor which corner comes next. A tap or a move of the mouse outside the grid forgets a first corner.
- The list of walls to move takes every wall to be closed at the start and end of the day, and moves one only when a booking needs it. The diagram draws a wall open only while it has to be.
- That list follows the bookings as they now are, and nothing records which walls were really moved. So today's also says where each wall should be by now, unless it's time to move it.
- Past days are drawn on today's floor plan.
- The server starts on bookings that break a rule, which only a faulty release could have saved. It shows them, and refuses any change to the hall until they're canceled or over.
