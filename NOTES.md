# Notes

## Open questions
- **May anyone become a group leader?** The spec doesn't say. For now anyone who confirms their email address can join and book, with no approval and no quota, and a keeper can disable them. Setting `anyone_may_join` to false in share/joining.stet makes it by invitation only.
- **Does noise carry through an empty section?** We take "across a folding wall" to mean one wall. A loud group and a quiet one may meet at once if a solid wall or a whole section lies between them.
- **Does folding a wall take time?** We allow none, so one booking may begin at the minute that another ends.

## Rules that always hold
1. No section is booked twice at once. A joined room is free only when every section in it is free.
2. A loud booking and a quiet one never overlap across a folding wall.
3. The first booking saved stands. Only its leader can change it. A keeper can cancel it, and its leader is then told why.
4. A booked room is one section, or several that folding walls join into one piece, and it holds the whole group.
5. Only a keeper changes the floor plan or the hall's settings, and never so that a booking which hasn't ended would break rule 2 or 4, or fall outside the opening hours.
6. Nobody books a time that has passed, and a booking that has ended never changes.
7. Only its leader and the keepers can read a booking's note.

## Who may do what
- A **visitor** sees only the sign-in screen.
- A **leader** sees the whole calendar, with each booking's title, leader, head count and noise level. They book rooms, and change or cancel their own bookings.
- A **keeper** also draws the floor plan, sets the hall's name, hours and time zone, cancels anyone's booking, and invites or disables leaders.
- An **admin** is a keeper who also gives out roles.
