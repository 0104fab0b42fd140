# Notes

## Rules that must always hold

### Who may do what
- Only people who have been invited can sign in, and nobody else sees anything. Everyone in the lab sees every tank and object.
- A **technician** logs weighings, and can strike out their own. They can change nothing else.
- A **conservator** can also set up and advance tanks, register objects, set their days, move them, put them back, work on batches and strike out anyone's weighing. They can invite, disable and enable technicians, and see people's email addresses.
- An **admin** is a conservator who can also give out roles.
- Nobody gets in by an invitation whose known sender has since been disabled or demoted. Its sender is whoever sent it last.

### Tanks and objects
- A tank that has objects in it changes strength only by advancing one step, when every one of them is ready. If two conservators advance it at once, it moves up only one strength.
- An object in a tank is always counted at that tank's strength, and a finished one is never in a bath.
- No object goes into a stronger bath than it has been in until it's ready, or skips a strength that's in its plan to get there. It's finished only when it's ready at the last strength in its plan.
- No object is ready on two weights with under 12 hours' soaking between them, or after more than 14 days' soaking unweighed. Exactly 12 hours and exactly 14 days are allowed. Only weighings that count are looked at, by when they were taken. Time in any tank counts, and time lifted out doesn't.
- Once an object is registered, only time in a bath changes its credited days. Its record of where it has soaked is never rewritten: a move ends one stay and begins the next at the same moment.
- A new object that's put in a tank starts at the first strength in its plan, with no days from before the tank came to that strength. Only the sample's objects come with a past. No new tank or object is dated before 2000-01-01.
- Put back sends an object to the tank that it was last lifted out of, and never to another.

### Batches
- A batch has 1 to 500 objects. It's all or nothing, even in a race or a crash. It happens at one moment, leaves each chosen object just as the same action on it alone would, and changes no other.
- A batch is refused if a chosen object is finished, or the same action on it alone would be refused when the batch is confirmed. It's also refused after any of these changes since its question was shown:
  - A chosen object has been deleted, or has changed tank or strength, even if it has come back.
  - The tank that it's to go into has been advanced or refilled, even at the same strength. For Put back, that stops just the objects that came out of that tank.
  - For Set days, a chosen plan is no longer as it was shown. One that was changed and changed back counts as unchanged.

### Records
- A weighing is filed on the day and at the strength that it was taken at, in the name of whoever logged it, and never in the future. On the weighing sheet, the day and the strength are the ones that the sheet had when the weight was typed. Only one weighing a day counts at each strength.
- A weighing is never erased or rewritten. A wrong one is struck out, with a reason, and then no longer counts.
- The journal of who did what is never changed. Each line has the name of whoever made the change, and its time.
- Every lab that an earlier release saved still opens, with all its records, including dates, advances and finishes that today's rules would refuse. Its twins can be worked on, and its lifted-out objects know where they came from.

## Other things that a user would notice

### Days and plans
- A day is 24 hours in a bath. Days are shown rounded down to a tenth, and a change in weight is rounded up, so nothing looks ready before it is.
- Dates and times are Japan's, wherever the reader is. The screens are in English.
- An object with a "Soaking since" counts its days from the start of that day, or from when its tank came to that strength if that's later. So it can be given up to a day more than it has had.
- An object can only be at a strength that's in its plan. It can go back to any such strength up to the strongest that it has known, ready or not. It keeps its days there, but has to be weighed afresh, beginning the next day if it was weighed there earlier that day.
- A finished object shows its weighings, but no weight status. It stays finished if a weighing is struck out or its plan is lengthened, until a conservator puts it in a tank again.
- The calendar goes by days alone. It assumes that each tank advances as soon as it can, and that an object leaves for good once it has its days, if its plan doesn't have the tank's next strength next.

### Advancing, refilling and deleting
- Each tank has its own list of strengths. An object whose plan doesn't have the tank's next strength next holds the tank up, until it's finished, moved or replanned.
- An advance can't be undone. An empty tank can be refilled at any of its strengths, and offers an advance only while some objects are out of it.
- The question before an advance counts the objects that are out of the tank and couldn't be put back at the new strength, and names the first ten by number, with their reasons. They don't stop the advance. If another has come to be shut out since the question was shown, it's refused, and can be asked for again.
- An object can be deleted only if it has never been weighed, and a tank only if no object's record has it.

### Weighing
- A weight is compared with the one before, however old that is. The tolerance is a share of that earlier weight, up or down.
- A second weighing on one day at one strength is refused until the first is struck out. One on the next day is accepted however soon it comes, and is one of the last two.
- An object that isn't steady is given the first reason that applies: it has fewer than two weighings, its weight is still changing, its last weighing is too old, or its last two are too close together. The last two reasons ask for another weighing.
- An earlier weighing's time stands for its whole minute. If the object soaked at just one strength during it, the weighing is filed there, dated at its first moment in the bath in that minute. If it soaked at more, it's refused, with the strengths named, and the minute before or after is asked for. If it was in no bath, it's refused.
- If an object changes strength or the day ends while a weight is typed but not logged, the sheet empties its field and quotes the weight in a notice. If Log is pressed before the sheet has refreshed, or the day ends while the weight is on its way, it's refused and quoted too. It can then be logged as an earlier weighing.
- The sheet asks before it logs a weight that's more than a tenth away from the last.
- If the tank that's chosen on the sheet is empty or gone, the sheet says so, and offers each tank that has something to weigh.
- While the server's clock is behind an object's last move, the sheet refuses its weight. While it's behind its last weighing, the object can't be moved, lifted out or finished, and its tank can't advance, unless that weighing is struck out.

### Numbers and names
- An object's number or a tank's name is shown as it was typed, and is taken if another has the same one in any spelling.
  - Case and full-width letters are ignored, and a special form counts as its ordinary one, so ⑴ is (1), Ⅳ is IV and ㎡ is m2.
  - U+2010 to U+2015, U+2212, U+30FC (ー) and their wide and narrow forms all count as "-".
  - Characters that don't show are ignored, such as zero-width spaces and joiners, soft hyphens, direction marks and control characters. A run of spaces, tabs or line breaks counts as one space.
  - But a circled, raised or lowered digit differs from a plain one, and from the other two kinds, so R-1①, R-1², R-1₂ and R-12 are four numbers, and ⑫ isn't ①②.
- Twins that an earlier release saved, such as W-1 and Wー1, can each keep their number or name, but can't be changed to another spelling of it.

### Registering a list
- A pasted line has a number, a name, and optionally a wood and a site, separated by tabs. There's no heading row, and quotes are ordinary characters. Spaces around cells, empty cells at a line's end and blank lines are ignored. A cell in which nothing shows is empty, and a line of such cells is blank.
- One plan, tolerance, tank and "Soaking since" are given for the whole list. Afterwards each object's plan is its own.
- The objects are shown as they were read, with their count, before they're saved.
- Every faulty line is reported at once, with all its reasons: a missing or overlong cell, too many cells, or a number that's taken or is on an earlier line. Lines are numbered as pasted, blank ones included. A list of over 500 is only told the limit.

### Choosing objects and acting on them
- On the Objects screen and a tank's, a conservator ticks objects, or adds all that match the search and filters, on every page. Ticks last through paging, sorting and searching, but not after leaving the screen. A conservator can search a tank's objects too.
- An object that arrives later isn't chosen. One that's deleted, or leaves the tank whose screen it was ticked on, loses its tick.
- Move, Lift out, Put back, Finish and Set days each ask first, listing the objects and what will happen, with any that would stop the batch at the top. A refusal names every object that stops the batch, with its reason, and offers to untick those. The rest then need confirming again.
- Set days gives days at any strengths that a tank or a chosen plan has, takes strengths out, or sets the tolerance. A strength that a plan lacks is added, and whatever is left blank stays as each object has it. A strength can't be both given days and taken out.
- Each object's journal says what a batch did to it, as if it had been alone. Each tank that the objects were in or went into gets one line, with how many, such as "Put 2 objects back in Tank A at 20%". An object that Set days leaves as it was gets no line, and isn't counted in its tank's.

### Lifting out and putting back
- An object that's lifted out earns no days, can't be weighed, and doesn't hold up its tank. The tank's card and screen say how many are out of it, if any.
- On the Objects screen, its tank reads "Out of Tank A", with that tank's present name, and that's a choice of its own in the Tank filter. A search for just "Out of Tank A" gives only those objects, if Tank A is anywhere in the Tank column. Any other search matches each word by itself, so "Tank A" finds them too.
- An object that's in a tank, has never been in one, or is finished has nowhere to go back to. It has no "Out of" and no button, and it stops a batch with that reason.
- A conservator puts an object back from its own screen, or the ticked ones from the Objects screen, each in its own tank. Both ask first, and say if the bath is stronger or weaker than the one that it left. Its days go on from the moment that it's confirmed, and its journal and its tank's say "Put W-1 back in Tank A at 20%".
- Put back is a move, at the strength that the tank has now. So it's refused if the plan lacks that strength, or the tank has advanced and the object isn't ready, and the question says so. It's also refused if, since the question was shown, the object has been in any tank, or its tank has come to have another strength.
- An action on one object notices fewer changes than a batch does. It still goes through if its tank was refilled at the same strength meanwhile, and any but Put back does if the object has been away and come back.

### The sample
- The sample can be loaded only into an empty lab, and its records can't be erased afterwards.
