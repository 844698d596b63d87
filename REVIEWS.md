# Reviews

## 8 January 2027, of commit 42f7a61
I found one small bug, and none that double-books a room, puts loud beside quiet, loses a booking or shows a private note.

### Bug: the list's search doesn't find a date as the list shows it
- **Input.** In the sample hall, book "Yoga" in Studio at 10:00–11:00 for 12 Tuesdays from 12 January 2027. Open **Bookings**, where one row's date reads "Tue 19 Jan", and type `Tue 19 Jan` in the search box.
- **Right answer.** That row, since the search is for the very words in it. A keeper who looks up a day's bookings and their notes would take an empty list to mean that there are none.
- **What it did.** It said "No results", as it did for `Tue`. `19 Jan` finds the row, but `2 Mar` lists all five Tuesdays of March. I saw this in Chromium on the built server, and `Tue` finds nothing in a scene too.

### For the owner to decide
I saw each of these. None breaks a rule in NOTES.md.
1. **Should ticking "Make the same change" copy a change that was already saved?** Ann renames one week from Yoga to Pilates, and sees that she forgot the tick. She opens the form again, ticks "Make the same change to its 2 later weeks" and saves. The form closes with no message, and the later weeks are still Yoga. NOTES.md says that only a changed field is copied, but the page doesn't, so she may think that it's done.
2. **Should a term's notice give each week's own room and hours?** Ann has Studio at 10:00–11:00 on 2 and 16 March, and has moved the week between to West on 10 March at 18:00. The keeper cancels all three. Her notice says "It was booked in Studio on Tue 2 Mar, 10:00–11:00, and again on Wed 10 Mar and Tue 16 Mar", which reads as if all were in Studio at 10:00.
3. **Should a leader be able to take back a press of "Stay 15 minutes longer"?** After the first quarter hour, a stray press can be undone only by canceling the whole booking. Until then the room and its neighbors are held for nobody.
4. **Should "Find a room" keep its search?** After Back or a reload, the date, times, head count, noise level and weeks start over. So a leader who looks at the Week screen halfway through has to enter them all again.
5. **Should an ended booking stay on its day when its section is removed?** Once Studio is removed, yesterday's Yoga is on neither the floor nor the timeline, and its own screen says "A removed section" and "10, with room for 0".
6. **Should a refused time zone say what else to try?** You've settled that it's refused. But in a hall left in UTC, with bookings that end at 10:00, 15:00 and 21:00 every day, Pacific/Auckland was refused at all 96 quarter hours of a day, so the advice to try again later doesn't help.

Setting the machine's clock back does let a leader change or cancel a booking that had ended. You've settled that already.

### What I tried
- **Staying longer:** on the real clock at phone size, where the button came on the minute and a third press was refused for a loud neighbor. In scenes, a double click, a hidden tab, and a minute of lost replies and then another press.
- **Callers at once:** 2,000 random bookings, term moves, stays and cancellations, eight at a time on the built server, with the week checked for clashes after each. Then a kill and a restart, after which the list was the same.
- **Strangers:** a visitor and another leader asking for a booking, its note, its cancellation and the keepers' calls, and an invited person who joins by the form.
- **Mail:** a relay that's down, a kill with three letters waiting, and 26 weeks with the longest title and reason, line breaks, lone dots and control characters. Each cancellation gave one email and one notice.
- **Changes under an open form:** an edit and a term's move, while another tab changes the same booking. Nothing wrong was saved, though the edit took three presses of Save.
- **Odd input:** dates typed key by key, the years 2 and 9999, and titles in Arabic, with markup or of one long word, on a desktop and a phone.
- **The largest week:** with 10,752 bookings, Chromium opened the Day screen in 2 seconds and the Week screen in 8.

I didn't try clearing a person's bookings, the days on which the clocks change, a release or a backup.

### What's called proved
In a scratch copy, `stet prove` still passed with all of these slips at once. README.md now says that those parts are only tested.
- All of a leader's bookings are put in one series, so canceling later weeks would take their other groups too. src/canceling.tests catches that.
- An edit of later weeks ignores what was typed, and empties the notes.
- A new booking is saved under the wrong title.

README.md called the rule on setting someone else's name both proved and not proved. It's proved, and a slip that I planted in joining was caught.
