# Notes

## Open questions
None.

## Rules that always hold
1. No section is booked twice at once, so a joined room is free only when every section in it is free.
2. A loud booking and a quiet one never overlap across a folding wall. They may if a solid wall or a whole section lies between them.
3. A booked room is one section, or several that folding walls join into one piece, even round a corner. Its sections together hold the whole group.
4. The first booking saved stands, and only its leader can change it. A keeper can cancel it by giving a reason, and its leader is then told why, even through a crash.
5. Only a keeper changes the floor plan or the hall's settings, and never so that a booking which hasn't ended would break rule 2 or 3, or fall outside the opening hours.
6. Nobody books a time that has passed, and a booking that has ended never changes, nor does its note. A change of time zone is refused while it would end a booking or bring one back.
7. Only its leader and the keepers can read a booking's note.
8. A cancellation that finishes removes all the bookings that were asked for, and no others.
9. The times that a form shows are the times that are searched for. If the hall's hours change under it, it goes on showing what the leader chose, beside the new hours.
10. What's saved is exactly the dates and rooms that the leader confirmed, all of them or none, even through a race or a crash.
11. A room is never shown as free on a date when a booking that stays rules it out. In a move, the weeks that an offer misses count as staying, so a room that's free only if some week is given another room isn't offered.
12. Changing later weeks touches no earlier week and no other series.
13. One press of "Stay 15 minutes longer" adds exactly one quarter hour to that booking's end, or nothing, and changes nothing else, even if its reply is lost and it's sent again.
14. One confirmation moves a week at most once, and only to the date that it first showed. So it closes once the page sees that one of its weeks has changed date, or that an earlier week has become a later one. Unless its own move's reply has come, a message then gives the dates as they now are, until a room is chosen again.
15. A section is marked out by tapping or clicking two opposite corners, or by dragging a mouse. A finger or a pen that moves only scrolls, and scrolling never changes what's marked, or which corner comes next. A tap or a move of the mouse outside the grid forgets a first corner.
16. A search of the list of bookings for a date as it's shown, such as "Tue 2 Mar" or "2 mar", finds just that date's rows. One for a weekday, such as "Tue", finds every row that shows it anywhere, and only those two kinds look at a date's weekday.

## Other rules that a user would notice

### People
- A **visitor** sees only the sign-in screen. Anyone who confirms their email address can join as a leader, with no approval and no quota.
- A **leader** sees the whole calendar, with each booking's title, leader, head count and noise level.
- A **keeper** also invites or disables leaders, and clears the bookings of anyone who is disabled, whatever their role.

### Time
- Times are on the hall's clock, wherever the reader is, and every day has the same hours.
- A booking begins and ends on a quarter hour, within one day, and up to 366 days ahead. The present quarter hour can still be booked. Folding a wall takes no time, so one booking may begin at the minute that another ends.
- Bookings keep their hours when the clocks or the time zone change. A new zone may make a booking count as begun, or make a begun one movable.
- When the clocks go back, the hall's clock waits at the last quarter hour that it showed until they've caught up, so the repeated hour can't be booked a second time. An hour that they skip can be booked, and passes at once.

### Finding and booking a room
- "Book a room" begins at the slider's quarter hour if that can still be booked, and runs for an hour or until closing. Otherwise the form begins when the hall is open, and no sooner than the next full hour.
- A weekly search lists up to 26 dates, all ticked. Those that are unticked play no part, and at least one has to stay. A ticked one that has passed or is too far ahead refuses the search, which names it.
- A room is offered if it has no section to spare and is free on a ticked date. Those free on the most dates come first, then those with the fewest sections, then the snuggest, up to 16 in all. An offer says how many dates it has, and which it misses.
- If no room is free on every ticked date, the nearest earlier and later times at which one is are suggested.
- The little plans hatch each section that's ruled out on any ticked date, by a booking other than the weeks being moved.
- The confirmation shows every date with its room, or as left out. A date that the chosen room misses shows the booking in the way, and is left out unless it's given a room that a search for that day alone would offer.
- Only the leader changes the rooms in a confirmation. A date that's taken meanwhile is marked, and nothing is saved until it's left out or given another room. One that comes free stays left out, and one press gives the chosen room to all of those. Going back and choosing the same room keeps the other rooms that were picked.

### Changing a booking
- A booking is edited, moved or canceled alone, unless its later weeks are asked for. Those are all the bookings of its series that are now on a later day, however they've been changed. If any of them has changed or gone since it was shown, even just its note, moving or editing them together has to be confirmed again.
- Later weeks that move shift by the same number of days as the booking, take its new hours, head count, noise level and room, and keep their titles, notes and series. They're searched for and confirmed as a weekly booking is, but one that's unticked or left out stays exactly as it is. Of two that would land on one date, an offer has at most one.
- In a move's list of dates, a week shows its old date only if that differs, or if another week lands on the same date. It then shows its old start too, and its room if they began together.
- An edit of later weeks copies only a field that was changed, even if it's a note that was emptied, and the form says so by the tick. With the tick and nothing changed, it stays open, and says to edit the next week instead.
- Once its first quarter hour is over, a booking can be renamed, canceled or made longer, but not moved.
- "Stay 15 minutes longer" is on its leader's screen from the minute that a booking begins until it ends, and can be pressed any number of times. A press is refused, with the reason, if the hall would be closed, if it would break rule 1 or 2, or if the screen doesn't yet show the booking's latest hours, room, head count or noise level.

### Canceling
- For each cancellation by a keeper, the leader gets one email, with a line for each week. They also get one notice, which is on every screen until they dismiss it. A notice for several weeks gives the reason before the dates, and only the first week's room and hours.
- Disabling someone cancels nothing. People shows how many bookings each disabled person has that haven't ended, and a keeper can clear them all with one confirmation, which shows that number and needs a reason. If the number has changed meanwhile, they have to confirm again.
- A clearing takes a booking that's under way too, and each booking's note. The person gets one email and one notice for all of it, which say who canceled and why.
- A long clearing goes in parts, earliest first, for as long as the keeper has the app open. If it's cut short, or the person is enabled meanwhile, what's left stands, and they're still told. Clearing the rest takes a new confirmation, and tells them again.

### The floor and the lists
- A hall has up to 16 sections, each a rectangle with its own name. Only sections that touch can have a folding wall, so that wall has to be made solid before they're moved apart.
- Past days are drawn on today's floor plan.
- The list of walls to move takes every wall to be closed at the start and end of the day, and moves one only when a booking needs it. The diagram draws a wall open only while it has to be.
- That list follows the bookings as they now are, and nothing records which walls were really moved. So today's also says where each wall should be by now, unless it's time to move it.
- The list of bookings stops with the day on which it reaches 3,000, and links to the later ones. Its search and sorting cover only the part that's shown.
- The server starts on bookings that break a rule, which only a faulty release could have saved. It shows them, and refuses any change to the hall until they're canceled or over.
