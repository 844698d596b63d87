# Notes

## Open questions
- **May anyone become a group leader?** The spec doesn't say. For now anyone who confirms their email address can join and book, with no approval and no quota, and a keeper can disable them. So one stranger can take the whole hall for a year, with 14 requests or with over 12,000 weekly bookings, which a keeper would have to cancel one by one. The alternatives are a quota, or canceling all of a leader's bookings at once. Setting `anyone_may_join` to false in share/joining.stet makes it by invitation only.
- **Does noise carry through an empty section?** We take "across a folding wall" to mean one wall. A loud group and a quiet one may meet at once if a solid wall or a whole section lies between them.
- **Does folding a wall take time?** We allow none, so one booking may begin at the minute that another ends.
- **What should a change of time zone do to bookings?** They keep their hours. So that rule 6 holds, we refuse the change while it would end a booking or bring an ended one back. A busy hall whose zone is many hours out may have to wait for the night or an empty day, or get there by way of a zone in between. A change that's allowed can still make a booking count as begun, or let one that had begun be moved.
- **What if the server's own clock is set back?** The hall's clock follows it, so a booking that had ended can then be changed or canceled, against rule 6. The alternative is to save the latest time reached, but then a clock that once ran a year fast would close the hall for a year.
- **Should the server refuse to start on bookings that break a rule?** Only a faulty release could have saved them. For now it starts and shows them, and refuses any change to the hall until they're canceled or over. Refusing to start would get them noticed, but would close the calendar meanwhile.

## Rules that always hold
1. No section is booked twice at once. A joined room is free only when every section in it is free.
2. A loud booking and a quiet one never overlap across a folding wall.
3. The first booking saved stands. Only its leader can change it. A keeper can cancel it, and its leader is then told why.
4. A booked room is one section, or several that folding walls join into one piece, and it holds the whole group.
5. Only a keeper changes the floor plan or the hall's settings, and never so that a booking which hasn't ended would break rule 2 or 4, or fall outside the opening hours.
6. Nobody books a time that has passed, and a booking that has ended never changes, nor does its note. A change of time zone neither ends a booking nor brings one back.
7. Only its leader and the keepers can read a booking's note.

## Who may do what
- A **visitor** sees only the sign-in screen.
- A **leader** sees the whole calendar, with each booking's title, leader, head count and noise level. They book rooms, and change or cancel their own bookings.
- A **keeper** also draws the floor plan, sets the hall's name, hours and time zone, cancels anyone's booking, and invites or disables leaders.
- An **admin** is a keeper who also gives out roles.

## Other rules that a user would notice
- Times are on the hall's clock, wherever the reader is. A new hall is open from 08:00 to 22:00 in UTC, and every day has the same hours.
- A weekly booking keeps its hours when the clocks change. When they go back, the hall's clock waits at the last quarter hour that it showed until they've caught up, so the repeated hour can't be booked a second time. An hour that they skip can be booked, and passes at once.
- A booking begins and ends on a quarter hour, within one day, and up to 366 days ahead. The quarter hour that's under way can still be booked.
- A joined room holds as many people as its sections do together, and may turn a corner.
- A room is offered only if it has no section to spare. Those with the fewest sections come first, and then the snuggest, up to 16 in all. If none is free, the nearest earlier and later times that day are suggested.
- A weekly booking takes the same room for up to 26 weeks, and is made for all of them or none. Each week is then edited or moved by itself, and can be canceled alone or with those after it.
- Once its first quarter hour is over, a booking can be renamed or canceled, but not moved. A canceled one leaves the calendar.
- A keeper has to give a reason to cancel someone else's booking. Its leader gets an email, and sees the reason on every screen until they dismiss it.
- The list of bookings stops with the day on which it reaches 3,000, and links to the later ones. Its search and sorting cover only the part that's shown.
- A disabled leader's bookings stand until a keeper cancels them.
- A hall has up to 16 sections, each a rectangle with its own name. Only sections that touch can have a folding wall, so make that wall solid before moving them apart. A wall can't be made to fold between a loud booking and a quiet one that overlap until both have ended.
- The list of walls to move takes every wall to be closed at the start and end of the day, and moves one only when a booking needs it. The diagram draws a wall open only while it has to be.
- That list follows the bookings as they now are, and nothing records which walls were really moved. So today's also says where each wall should be by now, unless it's time to move it.
- Past days are drawn on today's floor plan.
