# Reviews

## 2027-01-08, second review, of 9f167b9 (weighing, the calendar, people and storage)
Three bugs. The first can make an object ready too soon, but needs a slow connection. I found nothing that loses a record or lets a stranger in. The program wasn't changed, so the three bugs in the review below are still there.

### What I tried
I looked where the review below didn't, with scenes, and the built server with Chromium.
- The weighing sheet: typing ahead on a slow network, and a weight left unsent while the day ended, the tab slept, the network or the server was down, or the object was moved, lifted out or weighed by someone else.
- Correcting weighings, odd days and tolerances, forms left open while a tank's strengths came or went, and Back and reload with a form or a dialog open.
- People: disabled inviters and invitees, odd addresses, double clicks, 40 races of two admins to demote each other, and restarts with another ADMIN_EMAIL.
- The calendar, odd addresses of screens, browsers in three other languages and time zones, the spreadsheet's file name, and four loads of the sample at once.
- The saved data cut short, damaged, emptied, removed, linked, and opened by a second server. With a link it worked, when cut short it warned and kept the rest, and otherwise it refused to start.
- Long records: one object with ten years of daily weighings, and 500 with two years of weekly ones, lifted out and put back 100 times. The four screens that I timed each opened in under 1 s, and a restart took 6 s.

### Bugs, worst first
1. **A weight that was typed yesterday can be logged as today's, and make an object ready.**
   - Input: W-1 needs 1 day, and weighed 1000 g on March 1 at 23:00. On March 2 at 08:00, type 1002 on the sheet, don't log it, and leave the tab hidden. On March 3 at 09:00, show the tab and press Log before the sheet has refreshed. In a scene, that's `tab.hide()`, the wait, `tab.set_network(:late_reply(5s), only: "overview/tanks")`, `tab.show()` and the click, with no wait before it.
   - Right answer: it isn't logged. NOTES.md says that if the day ends while a weight is typed, the sheet empties its field and quotes it. These weights were 9 hours apart, and when Log is pressed on March 2 the object "needs another weighing".
   - What it did: it saved 1002 g on March 3 at 09:00, with no warning, and W-1 was "Steady" and ready. Once the sheet has refreshed, it does as NOTES.md says. In Chromium, with 3 s of delay on the network, a sheet that was shown again took 4.6 s to refresh, and sent a weight meanwhile.
2. **A weighing that's logged again at its own time can be filed at the old strength.**
   - Input: advance Tank A to 40% at 10:00:05, and log W-1 as 1400 g on the sheet at 10:00:45. Its screen shows "10:00 AM, 40%". Strike that out as a typo, and use "Log an earlier weighing" for 1040 g at 10:00 that day.
   - Right answer: it's filed at 40%, or the page asks which is meant. NOTES.md has a weighing "filed at the strength that the object was in when it was taken", and 10:00 is the only time that the screen gives or the form takes for it.
   - What it did: it filed it at 20%, with no warning. The table then has 10:00 AM at both strengths, and W-1 is "Not weighed yet" at 40%. Likewise, after Put back at 10:00:05, a weighing at 10:00 is refused with "W-1 wasn't in a bath then."
3. **A number with a circled digit is refused as another object's.**
   - Input: register W-11, and then `W-1①`, as the first fragment of find 1 might be numbered. Or paste a list of `R-1①`, `R-1②`, `R-11` and `R-12`.
   - Right answer: all are accepted. NOTES.md has a number taken only "ignoring case, full-width letters and the kind of dash", and these are plainly different.
   - What it did: it said "That's already the number of “Bowl”", and for the list, "Line 3: R-11 is the same number as on line 1." and the same of R-12. `Q-1²` is also taken for Q-12.

### For the owner to decide
I saw each of these. No rule forbids them, and NOTES.md names some, but they could hurt.
1. **Lifting out the slowest object makes its tank "Ready to advance", with no word about it.** S-1 has 30 of its 60 days, and is lifted out to be photographed. The card says "Every object has its days and a steady weight", and the question doesn't mention S-1. After the advance, which can't be undone, Put back is refused. S-1 can't become ready while it's out, so it needs another tank at 20%. Should the question name what's out of that tank?
2. **An admin's invitations still work after they're disabled.** Ben invited a second address of his own as an admin, under another name, and was then disabled. He used the link afterwards, and was an admin again. People lists the invitation, but not who sent it.
3. **A finished object's weighing can be struck out, but not replaced.** A technician struck out their 9000 g, and 900 g was then refused, even from an admin, since the object "has finished its treatment". The only way round is to put it in a tank again, which adds a stay that never happened. Its treatment report is just when such a slip would be noticed.
4. **Deleting an object that's out of the bath leaves no trace on any screen.** S-1 had 30 days and no weighing. After it was deleted, its tank's journal still ended its story with "Lifted S-1 out of its bath", and nothing showed who had deleted it.
5. **An earlier weighing has fewer safeguards than the sheet.** It took 20,010 g after 2,001 g without asking. And two that a technician typed together made an object ready at once, with no mark or journal line to say that they were logged later.
6. **Two people can have one name, and a member's name can't be corrected.** Each ADMIN_EMAIL adds another "Admin", and a second "aiko" can be invited. The journal, the weighings and the spreadsheet show only the name, so they don't say which of them it was.
7. **A short bar on the calendar cuts its strength to one digit.** Beside a tank with 600 days to go, one with 10 days at each strength has bars that read "4" and "6", for 40% and 60%.

## 2027-01-08, of bd64d1a (Put back)
Three small bugs, all with unusual text. I found nothing that loses a record, sends an object to the wrong tank, or lets the wrong person in. The program wasn't changed.

### What I tried
I read the server and the lab's screens, and ran scenes, and the built server with Chromium.
- Put back after a refill, a rename, a struck-out weight, a replan and a reopened treatment, and with the clock set back.
- Questions that someone else overtook, replies lost for five minutes, a call repeated after a crash, and 50 races of eight callers to put one object back.
- A stranger's calls, inviting a member again, and an edit that met Set days.
- Odd tank names in the search and the filter, 120 choices in the filter, odd pasted lines, weights with commas and wide digits, the years 0 and 9999, and the spreadsheet's quoting.
- 3,000 objects, with 500 put back at a phone's width. The slowest screen was the weighing sheet for all tanks, which took 8 s to open with 2,500 soaking. For one tank of 500 it took under 1 s.

### Bugs, worst first
1. **An invisible character lets one number be registered twice.**
   - Input: register W-1. In "Register a list", paste `W-1`, a zero-width space (U+200B), a tab and `Bowl`. Text that's copied from a web page can have one.
   - Right answer: it's refused as taken. NOTES.md has a list report a taken number "however it's spelled", and nobody can tell these two apart, so one piece's weights could be split between them.
   - What it did: it saved both. The same happens within one list, and when registering one object. The weighing sheet then shows two rows that look the same.
2. **A search for what's out of one tank can list what's out of another.**
   - Input: add the tanks "Room 1 Bay 2 Tank 1" and "Room 1 Bay 2 Tank 2", and lift an object out of each. Search the Objects screen for `Out of Room 1 Bay 2 Tank 1`.
   - Right answer: just the first object. NOTES.md says that such a search "gives only those objects", if the tank is in the Tank column.
   - What it did: it listed both. So did "Bay 1" with "Bay 1 1", and "Öl" with "Ol".
3. **A cell that looks empty is reported as too long.**
   - Input: in "Register a list", paste `W-2`, a tab and U+200B.
   - Right answer: "it has no name", since NOTES.md has each faulty line reported with its reasons.
   - What it did: it said "Line 1: its name is over 80 characters."

### For the owner to decide
I saw each of these. No rule forbids them, and README.md or NOTES.md names most, but they could hurt.
1. **A clock that ran ahead leaves days that weren't soaked.** W-1 needs 10 days. With the server's clock 10 days ahead, it's lifted out and put back, and then the clock is corrected. Two days later it has 10.0 days. The sheet refuses its weight, but "Log an earlier weighing" took two, and its tank then advanced on 2 days' soaking. Should an advance wait until the clock has caught up with each object's last move?
2. **A wrong year can't be corrected once the object has been weighed.** In a tank that was also dated 2017, "Soaking since" 2017-02-27 gave 3,654.7 days. After one weighing, even a struck-out one, the object can't be deleted, and nothing can change the date. Should a conservator be able to, with a line in the journal?
3. **A spreadsheet cell with a line break becomes a second object.** Spreadsheets copy such a cell in quotes. `Q-1⇥"two↵lines"⇥Oak⇥Kawabe` is read, with no fault, as Q-1 called `"two`, and an object numbered `lines"` called Oak. Only the preview shows it, which is easy to miss among 500.
4. **Refill offers a tank's weakest strength, and not the one that it had.** Lift a ready object out of a tank at 40%, clean the tank, and press Refill and "Refill it". The tank is now at 20%. Put back then takes the object there, and its weights at 40% stop counting. Its question says "Weaker", but in a batch only in the small print of each row.
5. **"Out of Tank A" finds Tank B's objects when Tank A has none.** With that search open, move the last object that's out of Tank A into Tank B. The table then lists what's out of Tank B. `Out of Tank A Bowl` lists both tanks' bowls at any time.
6. **The search tells dashes apart, though numbers don't.** `Kー8`, as a Japanese keyboard types it, doesn't find K-8, and `K-7` doesn't find Kー7.
7. **Two tanks can look as if they have one name.** "Tank A" is accepted again with two spaces in it, and both read "Out of Tank A". A tank that's called "Out of A" also shares its choice in the filter with what's out of a tank called "A".
8. **The Status filter's "Out of the bath" leaves out a lifted-out object that's ready to finish.** So someone who uses it to find all that's out of the tanks would miss that one.
