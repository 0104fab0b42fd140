# Notes

## Open questions
- Should Refill also name the objects that couldn't be put back? An empty tank that's refilled at another strength can shut them out, as an advance does. For now only an advance asks, since a refill can be undone while the tank is empty.

## Rules that must always hold

### Who may do what
- Only people who have been invited can sign in, and nobody else sees anything. Everyone in the lab sees every tank and object.
- A **technician** logs weighings, and can strike out their own. They can change nothing else.
- A **conservator** can also set up tanks, register objects, set their days, move them, put them back, work on batches, advance tanks and strike out anyone's weighing. They can invite, disable and enable technicians, and see people's email addresses.
- An **admin** is a conservator who can also give out roles.
- Nobody gets in by an invitation whose known sender has since been disabled or demoted. Its sender is whoever sent it last.

### Tanks
- A tank advances only when every object in it has enough days and a steady weight.
- If two conservators advance a tank at once, it moves up only one strength.
- A tank that has objects in it changes strength only by advancing one step.
- An object in a tank is always counted at that tank's strength.

### Objects
- An object keeps its exact credited days when it changes tanks. Nothing else adds to them or takes from them either: only time in a bath does, once it has been registered.
- A new object that's put in a tank starts at the first strength in its plan, with no days from before the tank came to that strength. Only the sample's objects come with a past.
- A new tank or object isn't dated before 2000-01-01. An earlier date that's already saved stays, with the days that it gave.
- An object's record of where it has soaked is never rewritten. A move ends one stay and begins the next at the same moment.
- No object goes into a stronger bath than it has been in until it's ready, or skips a strength that's in its plan to get there.
- No tank advances, and no object moves up or is finished, on two weights with under 12 hours' soaking between them, or after more than 14 days' soaking unweighed. Exactly 12 hours and exactly 14 days are allowed. Only weighings that count are looked at, by when they were taken. Time in any tank counts, and time lifted out doesn't.
- An object's treatment is finished only when it's ready at the last strength in its plan. A finished object is never in a bath.
- Put back sends an object to the tank that it was last lifted out of, and never to another.

### Batches
- A batch has 1 to 500 objects. It's all or nothing, even in a race or a crash. It happens at one moment, and changes no object that wasn't chosen.
- A batch leaves each object just as the same action on it alone would, so it gets round no rule and changes no credited days.
- An object stops a batch if the same action on it alone would be refused when the batch is confirmed, or if it's finished.
- A batch is refused if, since its question was shown, a chosen object has been deleted or has changed tank or strength, or the destination has changed strength. For Put back, that's each object's own tank. Set days is refused if a chosen plan has changed too.

### Records
- A weighing is never erased or rewritten. A wrong one is struck out, with a reason, and then no longer counts.
- A weighing is in the name of whoever logged it, and is never dated in the future.
- A weighing is filed at the strength that the object was in when it was taken. Only one a day counts at each strength.
- A weight is filed only on the day and at the strength that it was typed for. On the weighing sheet, those are the ones that the sheet had when it was typed.
- Every lab that an earlier release saved still opens, with all its records. Its twins can still be worked on, and its lifted-out objects know where they came from.
- The journal of who did what is never changed. Each line has the name of whoever made the change, and its time.

## Other things that a user would notice
- A day is 24 hours in a bath. Days are shown rounded down to a tenth, and a change in weight is rounded up, so nothing looks ready before it is.
- Two weights are close enough if the later is within 0.5% of the earlier, up or down, unless a conservator sets another tolerance for the object.
- Dates and times are Japan's, wherever the reader is. The screens are in English.
- Each tank has its own list of strengths. An object whose plan doesn't have the tank's next strength next holds the tank up, until it's finished, moved or replanned.
- An object can only be at a strength that's in its plan. It can go back to any such strength up to the strongest that it has known, ready or not.
- An object that comes back to a strength keeps its days there, but has to be weighed afresh. If it was weighed there earlier that day, that begins the next day.
- An advance can't be undone. An empty tank can be refilled at any of its strengths.
- An object that's lifted out earns no days, and can't be weighed until it goes back. It doesn't hold up its tank. If the tank advances without it, it can't go back in until it's ready.
- A tank's card and screen say how many objects are out of it, if any. Those are the ones that Put back would send there. An empty tank offers an advance only while some are out of it.
- The question before an advance counts those that couldn't be put back at the new strength, and names the first ten by number, with their reasons. The advance is still allowed. If another has come to be shut out since the question was shown, it's refused, and can be asked for again.
- A finished object shows no weight status, on any screen. Its weighings are still shown.
- A correction doesn't reopen a finished treatment. It stays finished if a weighing is struck out or its plan is lengthened, until a conservator puts it back in a tank.
- A tank or an object that was in use before the app can be given the day that it began. An object's days then count from the start of that day, or from when its tank came to that strength if that's later. So "Soaking since" can give up to a day more than the object has had.
- A second weighing on one day at one strength is refused until the first is struck out. One on the next day is accepted however soon it comes, and is one of the last two.
- A weight is compared with the one before, however old that is.
- An object that isn't steady is given the first reason that applies: it has fewer than two weighings, its weight is still changing, its last weighing is too old, or its last two are too close together. The last two reasons ask for another weighing.
- The 12 hours and the 14 days apply to every saved weighing, but an advance or a finish that was made without them stands.
- A weighing can be logged later, with its date and time. It counts at the strength that the object was in then, and isn't marked as logged later.
- That time stands for its whole minute. If the object soaked at just one strength during it, the weighing is filed there, dated at its first moment in the bath in that minute. If it soaked at more, it's refused, with the strengths named, and the minute before or after is asked for. If it was in no bath, it's refused.
- If the server's clock is set back to before an object's last move, the weighing sheet refuses its weight until the clock has caught up.
- If the clock is behind an object's last weighing, the object can't be moved, lifted out or finished, and its tank can't advance, until the clock has caught up or that weighing is struck out.
- If an object changes strength or the day ends while a weight is typed but not logged, the sheet empties its field and quotes the weight in a notice. If Log is pressed before the sheet has refreshed, or the day ends while the weight is on its way, it's refused and quoted too. It can then be logged as an earlier weighing.
- If the tank that's chosen on the weighing sheet is empty or gone, the sheet says so, and offers each tank that has something to weigh.
- The weighing sheet asks before it logs a weight that's more than a tenth away from the last.
- A tank's name or an object's number is taken if another has it, ignoring case, full-width letters and the kind of dash. U+2010 to U+2015, U+2212, U+30FC (ー) and their wide and narrow forms all count as "-". It's shown as it was typed.
- Characters that don't show are ignored too, such as zero-width spaces and joiners, soft hyphens, direction marks and control characters. A run of spaces counts as one. A tab or a line break shows as a space, and so counts as one.
- A circled, raised or lowered digit differs from a plain one, and from the other two kinds, so R-1①, R-1², R-1₂ and R-12 are four numbers. A circled number such as ⑫ isn't ①②. Any other special form counts as its ordinary one, so ⑴ is (1), Ⅳ is IV and ㎡ is m2.
- Saved twins, such as W-1 and Wー1, or two that differ by a character that doesn't show, can each keep their number or name and be worked on as usual. A new one has to be free, so a twin can't be changed to another spelling of the same.
- An object can be deleted only if it has never been weighed, and a tank only if no object's record has it.
- The calendar goes by days alone. It assumes that each tank advances as soon as it can, and that an object leaves for good once it has its days, if its plan doesn't have the tank's next strength next.
- The sample can be loaded only into an empty lab, and its records can't be erased afterwards.

### Registering a list
- A pasted line has a number, a name, and optionally a wood and a site, separated by tabs. There's no heading row, and quotes are ordinary characters. Spaces around cells, empty cells at a line's end and blank lines are ignored. A cell in which nothing shows is empty, and a line of such cells is blank.
- One plan, tolerance, tank and "Soaking since" are given for the whole list. Afterwards each object's plan is its own.
- The objects are shown as they were read, with their count, before they're saved.
- Every faulty line is reported at once, with all its reasons: a missing or overlong cell, too many cells, or a number that's taken or is on an earlier line, however it's spelled. Lines are numbered as pasted, blank ones included. A list of over 500 is only told the limit.

### Choosing objects and acting on them
- On the Objects screen and a tank's, a conservator ticks objects, or adds all that match the search and filters, on every page. Ticks last through paging, sorting and searching, but not after leaving the screen. A conservator can search a tank's objects too.
- An object that arrives later isn't chosen. One that's deleted, or leaves the tank whose screen it was ticked on, loses its tick.
- Move, Lift out, Put back, Finish and Set days each ask first, listing the objects and what will happen, with any that would stop the batch at the top. A refusal names every object that stops the batch, with its reason, and offers to untick those. The rest then need confirming again.
- An object that was moved and moved back since the question counts as having changed tank, and a destination that was refilled counts as having changed strength. A plan that was changed and changed back counts as unchanged.
- Set days gives days at any strengths that a tank or a chosen plan has, takes strengths out, or sets the tolerance. A strength that a plan lacks is added, and whatever is left blank stays as each object has it. A strength can't be both given days and taken out.
- Each object's journal says what a batch did to it, as if it had been alone. Each tank involved gets one line, with how many of its objects. An object that Set days leaves as it was gets no line, and isn't counted in its tank's.

### Putting objects back
- On the Objects screen, a lifted-out object's tank reads "Out of Tank A", with that tank's present name. That's a choice of its own in the Tank filter.
- A search for just "Out of Tank A" gives only those objects, if Tank A is anywhere in the Tank column. Any other search matches each word by itself, so "Tank A" finds them too.
- That search ignores accents and a word that's repeated, so it can't tell "Öl" from "Ol", or "Room 1 Bay 2 Tank 1" from "Room 1 Bay 2 Tank 2", and gives what's out of both. The Tank filter tells those apart.
- A conservator puts an object back from its own screen, or the ticked ones from the Objects screen, each in its own tank. Both ask first. Its days go on from where they stopped, from the moment that it's confirmed.
- An object that's in a tank, has never been in one, or is finished has nowhere to go back to. It has no "Out of" and no button, and it stops a batch with that reason.
- Put back is a move, at the strength that the tank has now. So it's refused if the plan lacks that strength, or the tank has advanced and the object isn't ready. The question says so, and says if the bath is stronger or weaker than the one that it left.
- Put back is refused if, since the question was shown, the object has been in any tank, or its tank has changed strength. In a batch, any refill of that tank since then counts, and stops just the objects that came out of it.
- The object's journal and its tank's say "Put W-1 back in Tank A at 20%". For a batch, each tank gets one line, such as "Put 2 objects back in Tank A at 20%".
