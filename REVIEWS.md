# Reviews

## 2027-01-08, of bd64d1a (Put back)
Three small bugs, all with unusual text. I found nothing that loses a record, sends an object to the wrong tank, or lets the wrong person in. The program wasn't changed.

### What I tried
I read the server and the lab's screens, and ran scenes, and the built server with Chromium.
- Put back after a refill, a rename, a struck-out weight, a replan and a reopened treatment, and with the clock set back.
- Questions that someone else overtook, replies lost for five minutes, a call repeated after a crash, and 50 races of eight callers to put one object back.
- A stranger's calls, inviting a member again, and an edit that met Set days.
- Odd tank names in the search and the filter, 120 choices in the filter, odd pasted lines, weights with commas and wide digits, the years 0 and 9999, and the spreadsheet's quoting.
- 3,000 objects, with 500 put back at a phone's width. The slowest screen was the weighing sheet for all tanks, which took 8 s to open with 2,500 soaking. For one tank of 500 it took under 1 s.

### Bugs, worst first
1. **An invisible character lets one number be registered twice.**
   - Input: register W-1. In "Register a list", paste `W-1`, a zero-width space (U+200B), a tab and `Bowl`. Text that's copied from a web page can have one.
   - Right answer: it's refused as taken. NOTES.md has a list report a taken number "however it's spelled", and nobody can tell these two apart, so one piece's weights could be split between them.
   - What it did: it saved both. The same happens within one list, and when registering one object. The weighing sheet then shows two rows that look the same.
2. **A search for what's out of one tank can list what's out of another.**
   - Input: add the tanks "Room 1 Bay 2 Tank 1" and "Room 1 Bay 2 Tank 2", and lift an object out of each. Search the Objects screen for `Out of Room 1 Bay 2 Tank 1`.
   - Right answer: just the first object. NOTES.md says that such a search "gives only those objects", if the tank is in the Tank column.
   - What it did: it listed both. So did "Bay 1" with "Bay 1 1", and "Öl" with "Ol".
3. **A cell that looks empty is reported as too long.**
   - Input: in "Register a list", paste `W-2`, a tab and U+200B.
   - Right answer: "it has no name", since NOTES.md has each faulty line reported with its reasons.
   - What it did: it said "Line 1: its name is over 80 characters."

### For the owner to decide
I saw each of these. No rule forbids them, and README.md or NOTES.md names most, but they could hurt.
1. **A clock that ran ahead leaves days that weren't soaked.** W-1 needs 10 days. With the server's clock 10 days ahead, it's lifted out and put back, and then the clock is corrected. Two days later it has 10.0 days. The sheet refuses its weight, but "Log an earlier weighing" took two, and its tank then advanced on 2 days' soaking. Should an advance wait until the clock has caught up with each object's last move?
2. **A wrong year can't be corrected once the object has been weighed.** In a tank that was also dated 2017, "Soaking since" 2017-02-27 gave 3,654.7 days. After one weighing, even a struck-out one, the object can't be deleted, and nothing can change the date. Should a conservator be able to, with a line in the journal?
3. **A spreadsheet cell with a line break becomes a second object.** Spreadsheets copy such a cell in quotes. `Q-1⇥"two↵lines"⇥Oak⇥Kawabe` is read, with no fault, as Q-1 called `"two`, and an object numbered `lines"` called Oak. Only the preview shows it, which is easy to miss among 500.
4. **Refill offers a tank's weakest strength, and not the one that it had.** Lift a ready object out of a tank at 40%, clean the tank, and press Refill and "Refill it". The tank is now at 20%. Put back then takes the object there, and its weights at 40% stop counting. Its question says "Weaker", but in a batch only in the small print of each row.
5. **"Out of Tank A" finds Tank B's objects when Tank A has none.** With that search open, move the last object that's out of Tank A into Tank B. The table then lists what's out of Tank B. `Out of Tank A Bowl` lists both tanks' bowls at any time.
6. **The search tells dashes apart, though numbers don't.** `Kー8`, as a Japanese keyboard types it, doesn't find K-8, and `K-7` doesn't find Kー7.
7. **Two tanks can look as if they have one name.** "Tank A" is accepted again with two spaces in it, and both read "Out of Tank A". A tank that's called "Out of A" also shares its choice in the filter with what's out of a tank called "A".
8. **The Status filter's "Out of the bath" leaves out a lifted-out object that's ready to finish.** So someone who uses it to find all that's out of the tanks would miss that one.
