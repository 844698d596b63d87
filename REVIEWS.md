# Reviews

Nothing below is still open. Both bugs are fixed, and so are the first review's question 1 and the second's 2 and 4. The owner has settled that the other things stay as they are.

## 8 January 2027, a second review, of commit 4f5979c
I found one bug, in drawing the floor plan by touch. I found none that double-books a room, puts loud beside quiet or loses a booking. The code hasn't changed since the review below, so its bug and its questions are still open.

### Bug: on a phone, scrolling over the grid moves a section and shrinks it to one square
- **Input.** In the sample hall, on a touch screen of 390 by 800, a keeper opens **Floor plan** and taps Library. Save is out of sight, so they swipe up to scroll, with the finger starting on the empty square at column 9, row 10. They change "People it holds" to 14, and tap Save.
- **Right answer.** Library holds 14, and is still 3 by 3 squares at column 5, row 6. They only scrolled, and marked nothing out.
- **What it did.** The page scrolled, and the form's four numbers changed too. Library was saved as one square at column 9, row 10, outside the building, with no warning. Its old place isn't kept anywhere.
- **Adding a section goes wrong too.** Tap column 2, row 9 and then column 5, row 10, which marks out 4 by 2. A swipe from column 13, row 10 replaces that with one square. Tapping the same two corners again then gives 12 by 2 after the first tap, and one square after the second.
- **So does a drag.** The form says "Drag across the grid", but a finger that's dragged from column 2 to column 9 of row 1 marks just the first square. A mouse marks all eight.

I saw these in Chromium with emulated touch, on the built server, and not on a real phone.

### For the owner to decide
I saw each of these.
1. **Should a keeper be able to tell which account made a booking?** Anyone can take any name, even "Admin", and a booking shows only the name. With two leaders called "Smith, Ann", the list's Leader filter counted them as one. A keeper who means to disable and clear one of them has to guess which it is under People.
2. **Should a cancellation's email be tried for longer, or the keeper be told that it failed?** With the relay down for 48 hours, a clearing's email still came. After 82 hours it never did, though NOTES.md says that the person gets one. Someone who is disabled can't sign in to read the notice, so they aren't told at all.
3. **Should a clearing's email say that some bookings may stand?** A leader was enabled when 1,000 of their 2,500 had been cleared. The notice added "except any that are still on the calendar", but the email said only "kim canceled your bookings: Closed". They may stay away from the 1,500 that are still held for them.
4. **Should a term's move close its confirmation once it's known to be saved?** Ann moves three Tuesdays to Wednesday with the first unticked, and the replies are lost for 40 minutes. The move is saved, but the confirmation stays open, now with Thursdays in it. Her next press says "Your earlier try was saved", and the one after that moves the two weeks again, to Thursday.
5. **Should the Move screen say that a move is waiting to be sent?** With no connection, Ann presses "Move it" and then "Leave it as it is". The screen still says "It keeps East", with no warning, and the booking moves when the connection comes back.
6. **Should a printed week leave out the reader's notices?** One that hasn't been dismissed is printed above the program, with the keeper's reason, such as "You haven't paid your fees". That page may go on the notice board.
7. **Should the timeline on a phone follow the slider?** On a day with one booking, at 19:00, the floor opens at 19:00 but the timeline shows the empty morning until it's scrolled sideways.

### What I tried
- **Clearing:** 1, 999, 1,000, 2,000 and 2,001 bookings in Chromium, and a disabled admin's by a keeper. With 2,500 on a slow connection, I tried Back, Escape, a kill between parts and enabling the person meanwhile. Each clearing gave one email.
- **The clocks changing:** both of Santiago's changes in 2027, which are at midnight, with a booking that stays until 24:00 and three screens left open. Also a browser in another zone than the hall's, and unknown zone names.
- **A release:** it built, and opened data that was saved before clearings were added, with its bookings, notes and notice whole. It refused to start on a log that was cut short or had a bit flipped, on a folder in use, and on a missing one with DATA_THERE set. The older build refused the newer data.
- **A save that's waiting:** typing, changing a date's room, Back and "Keep it", while offline or on a slow connection.
- **Accounts:** being disabled with a screen open and someone else signing in there, Back after signing out, inviting an address twice, and double clicks under People.
- **The rest of the page:** odd head counts and addresses, section names that look alike, a booking's screen as a keeper cancels it, printing, and a dark phone.

I couldn't try a backup, `stet deploy docker` or a release's `--verify`, since this copy of the toolchain lacks their tools. The issue left out the check of what README.md calls proved.

## 8 January 2027, of commit 42f7a61
I found one small bug, and none that double-books a room, puts loud beside quiet, loses a booking or shows a private note.

### Bug: the list's search doesn't find a date as the list shows it
- **Input.** In the sample hall, book "Yoga" in Studio at 10:00–11:00 for 12 Tuesdays from 12 January 2027. Open **Bookings**, where one row's date reads "Tue 19 Jan", and type `Tue 19 Jan` in the search box.
- **Right answer.** That row, since the search is for the very words in it. A keeper who looks up a day's bookings and their notes would take an empty list to mean that there are none.
- **What it did.** It said "No results", as it did for `Tue`. `19 Jan` finds the row, but `2 Mar` lists all five Tuesdays of March. I saw this in Chromium on the built server, and `Tue` finds nothing in a scene too.

### For the owner to decide
I saw each of these. None breaks a rule in NOTES.md.
1. **Should ticking "Make the same change" copy a change that was already saved?** Ann renames one week from Yoga to Pilates, and sees that she forgot the tick. She opens the form again, ticks "Make the same change to its 2 later weeks" and saves. The form closes with no message, and the later weeks are still Yoga. NOTES.md says that only a changed field is copied, but the page doesn't, so she may think that it's done.
2. **Should a term's notice give each week's own room and hours?** Ann has Studio at 10:00–11:00 on 2 and 16 March, and has moved the week between to West on 10 March at 18:00. The keeper cancels all three. Her notice says "It was booked in Studio on Tue 2 Mar, 10:00–11:00, and again on Wed 10 Mar and Tue 16 Mar", which reads as if all were in Studio at 10:00.
3. **Should a leader be able to take back a press of "Stay 15 minutes longer"?** After the first quarter hour, a stray press can be undone only by canceling the whole booking. Until then the room and its neighbors are held for nobody.
4. **Should "Find a room" keep its search?** After Back or a reload, the date, times, head count, noise level and weeks start over. So a leader who looks at the Week screen halfway through has to enter them all again.
5. **Should an ended booking stay on its day when its section is removed?** Once Studio is removed, yesterday's Yoga is on neither the floor nor the timeline, and its own screen says "A removed section" and "10, with room for 0".
6. **Should a refused time zone say what else to try?** You've settled that it's refused. But in a hall left in UTC, with bookings that end at 10:00, 15:00 and 21:00 every day, Pacific/Auckland was refused at all 96 quarter hours of a day, so the advice to try again later doesn't help.

Setting the machine's clock back does let a leader change or cancel a booking that had ended. You've settled that already.

### What I tried
- **Staying longer:** on the real clock at phone size, where the button came on the minute and a third press was refused for a loud neighbor. In scenes, a double click, a hidden tab, and a minute of lost replies and then another press.
- **Callers at once:** 2,000 random bookings, term moves, stays and cancellations, eight at a time on the built server, with the week checked for clashes after each. Then a kill and a restart, after which the list was the same.
- **Strangers:** a visitor and another leader asking for a booking, its note, its cancellation and the keepers' calls, and an invited person who joins by the form.
- **Mail:** a relay that's down, a kill with three letters waiting, and 26 weeks with the longest title and reason, line breaks, lone dots and control characters. Each cancellation gave one email and one notice.
- **Changes under an open form:** an edit and a term's move, while another tab changes the same booking. Nothing wrong was saved, though the edit took three presses of Save.
- **Odd input:** dates typed key by key, the years 2 and 9999, and titles in Arabic, with markup or of one long word, on a desktop and a phone.
- **The largest week:** with 10,752 bookings, Chromium opened the Day screen in 2 seconds and the Week screen in 8.

I didn't try clearing a person's bookings, the days on which the clocks change, a release or a backup.

### What's called proved
In a scratch copy, `stet prove` still passed with all of these slips at once. README.md now says that those parts are only tested.
- All of a leader's bookings are put in one series, so canceling later weeks would take their other groups too. src/canceling.tests catches that.
- An edit of later weeks ignores what was typed, and empties the notes.
- A new booking is saved under the wrong title.

README.md called the rule on setting someone else's name both proved and not proved. It's proved, and a slip that I planted in joining was caught.
