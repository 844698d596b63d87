# Notes

## Open questions
None.

## Rules that always hold
1. No section is booked twice at once. A joined room is free only when every section in it is free.
2. A loud booking and a quiet one never overlap across a folding wall.
3. The first booking saved stands. Only its leader can change it. A keeper can cancel it, and its leader is then told why, even through a crash.
4. A booked room is one section, or several that folding walls join into one piece, and it holds the whole group.
5. Only a keeper changes the floor plan or the hall's settings, and never so that a booking which hasn't ended would break rule 2 or 4, or fall outside the opening hours.
6. Nobody books a time that has passed, and a booking that has ended never changes, nor does its note. A change of time zone neither ends a booking nor brings one back.
7. Only its leader and the keepers can read a booking's note.
8. A cancellation that finishes removes all the bookings that were asked for, and no others.
9. The times that a form shows are the times that are searched for.

## Who may do what
- A **visitor** sees only the sign-in screen. Anyone who confirms their email address can join as a leader, with no approval and no quota. Setting `anyone_may_join` to false in share/joining.stet makes it by invitation only.
- A **leader** sees the whole calendar, with each booking's title, leader, head count and noise level. They book rooms, and change or cancel their own bookings.
- A **keeper** also draws the floor plan, sets the hall's name, hours and time zone, cancels anyone's booking, invites or disables leaders, and clears the bookings of anyone who is disabled, whatever their role.
- An **admin** is a keeper who also gives out roles.

## Other rules that a user would notice
- Times are on the hall's clock, wherever the reader is. A new hall is open from 08:00 to 22:00 in UTC, and every day has the same hours.
- A weekly booking keeps its hours when the clocks change. When they go back, the hall's clock waits at the last quarter hour that it showed until they've caught up, so the repeated hour can't be booked a second time. An hour that they skip can be booked, and passes at once.
- The machine's clock is trusted. If it's set back, the hall's clock follows it.
- Bookings keep their hours through a change of time zone, which is refused while it would end a booking or bring an ended one back. One that's allowed may make a booking count as begun, or make a begun one movable.
- Noise crosses one folding wall only. A loud group and a quiet one may meet at once if a solid wall or a whole section lies between them.
- Folding a wall takes no time, so one booking may begin at the minute that another ends.
- A booking begins and ends on a quarter hour, within one day, and up to 366 days ahead. The quarter hour that's under way can still be booked.
- "Book a room" begins at the slider's quarter hour if that can still be booked, and runs for an hour or until closing. Otherwise the form begins when the hall is open, and no sooner than the next full hour.
- If the hours change under a form, From and Until go on showing what the leader chose, beside the hall's hours, until the leader changes them.
- A joined room holds as many people as its sections do together, and may turn a corner.
- A room is offered only if it has no section to spare. Those with the fewest sections come first, and then the snuggest, up to 16 in all. If none is free, the nearest earlier and later times that day are suggested.
- A weekly booking takes the same room for up to 26 weeks, and is made for all of them or none. Each week is then edited or moved by itself, and can be canceled alone or with its later weeks. Those are all the bookings of its series that are now on a later day, however they've been changed.
- Once its first quarter hour is over, a booking can be renamed or canceled, but not moved. A canceled one leaves the calendar.
- A keeper has to give a reason to cancel someone else's booking. Its leader gets an email, and sees the reason on every screen until they dismiss it.
- The list of bookings stops with the day on which it reaches 3,000, and links to the later ones. Its search and sorting cover only the part that's shown.
- Disabling someone cancels nothing. People shows how many bookings each disabled person has that haven't ended, and a keeper can clear them all with one confirmation, which shows that number and needs a reason. If the number has changed meanwhile, they have to confirm again.
- A clearing takes a booking that's under way too, and each booking's note. The person gets one email and one notice for all of it, which say who canceled and why.
- A long clearing goes in parts, earliest first, for as long as the keeper has the app open. If it's cut short, or the person is enabled meanwhile, what's left stands, and they're still told. Clearing the rest takes a new confirmation, and tells them again.
- A hall has up to 16 sections, each a rectangle with its own name. Only sections that touch can have a folding wall, so make that wall solid before moving them apart. A wall can't be made to fold between a loud booking and a quiet one that overlap until both have ended.
- The list of walls to move takes every wall to be closed at the start and end of the day, and moves one only when a booking needs it. The diagram draws a wall open only while it has to be.
- That list follows the bookings as they now are, and nothing records which walls were really moved. So today's also says where each wall should be by now, unless it's time to move it.
- Past days are drawn on today's floor plan.
- The server starts on bookings that break a rule, which only a faulty release could have saved. It shows them, and refuses any change to the hall until they're canceled or over.
