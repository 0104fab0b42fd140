# Wood Treatment Calendar

A conservation lab's tracker for excavated wood that soaks in ever stronger baths of wax. It counts each object's days, says whether its weight is steady, shows which objects are holding up each tank, and forecasts when each tank can advance. Conservators set plans, move objects and advance tanks. They can paste a list of up to 500 objects from a spreadsheet, and tick up to 500 to move, lift out, put back, finish or replan together. Technicians log weighings. NOTES.md has the rules.

    ADMIN_EMAIL=you@example.com ADMIN_PASSWORD=a-long-password stet run --watch

Open http://127.0.0.1:8081 and sign in with those. That needs Node 22.15 or later. An empty lab offers a sample to try. Invite the others from People: `stet run` prints the mail that it would send. Any admin can demote or disable any other.

Disabling someone, or lowering their role, withdraws every unaccepted invitation that they were the last to send. Enabling or promoting them restores none. That has two limits, so look through People afterwards:
- An invitation that has been accepted stands. Disable that account too if you don't trust it.
- So does one that was saved before the app recorded senders, unless it has been sent again since. Withdraw it by hand, with its Delete button.

A tank or an object that was in use before the app can be given the day that it began, from 2000-01-01 up to today. A wrong date in that range can't be caught, such as 2017 for 2027, and it gives the object those days. So check the year before you save.

A search for "Out of" a tank ignores accents and a word that's repeated, so it can't tell "Öl" from "Ol", or "Room 1 Bay 2 Tank 1" from "Room 1 Bay 2 Tank 2", and gives what's out of both. The Tank filter tells those apart. An earlier weighing isn't marked as logged later.

## What's proved
`stet prove` shows these for every change that the server can make, and each is checked again before a change is saved.
- A tank that holds objects changes strength only by one step up, and only when every object in it is ready. One that's lifted out isn't in it.
- Whenever a tank's strength changes, it's dated from that moment, and no change backdates it afterwards.
- An object goes into a stronger bath than it has known only when it's ready and its plan has that strength next. Its first bath needs no readiness. It's finished only when it's ready at the last strength in its plan.
- A new object has no past. If it's registered in a tank, that's at the first strength in its plan, with no days from before the tank came to that strength, or from before 2000. This isn't proved of objects that are added together with a lab's first tanks, as the sample's are.
- An object's record of where it has soaked is never rewritten. A move only ends one stay and begins the next, at that moment. So no change adds to or takes from its credited time, by even a microsecond, and a move between tanks of one strength makes no difference later either. The one exception is deleting an object that was never weighed.
- An object is always counted at its tank's strength, a finished one is never in a bath, and a tank that's in an object's record isn't deleted.
- A weighing is filed at the strength that the object was in when it was taken, and no later move makes that untrue while it counts. No two that count are from the same day and strength.
- A weighing is in the name of whoever logged it, isn't dated in the future, and is never erased or rewritten. A technician can strike out only their own.
- Only a conservator or an admin changes a tank, or anything about an object but its weighings.
- The journal is only added to, and each line records who made the change, and when.

The rest are proved of the functions that decide them.

### Being ready
- An object is ready just when it has the days that its plan gives for its present strength, and its weight is steady.
- Its weight is steady just when its last two weights are within its tolerance, and it has soaked for at least 12 hours between them and at most 14 days since. For those two limits, time in any tank counts, and time lifted out doesn't.
- Those two weights are from different days. A weight counts unless it was struck out, is from another strength, or the object has been at another strength since.
- In a tank that has a next strength, an object is said to hold it up just when its days, its weights or its plan would stop the advance.

### One tank or object
- A tank that a conservator adds isn't backdated to before 2000.
- If two conservators agree to the same advance, one straight after the other, the second is refused and the tank is one strength higher.
- An advance, a move, a finish or a weight from the weighing sheet goes through, and is saved as it was asked for, if the rules in NOTES.md allow it and what the person saw is still true.
- A weight from the sheet is saved only on the day and at the strength that the sheet sent with it. That the sheet sends the ones that it had when the weight was typed is only tested.
- An earlier weighing is dated on the day that was typed, within one minute and never in the future. The object was at no other strength at any moment of that minute. That it's the minute that was typed is only tested.
- After an advance, any object that's out of that tank can be put back, unless it's among those that the request says the conservator was warned of. The list that the question is made from has just those that the new strength would shut out. That the question shows it, and the request has the same ones, is only tested.
- After a move, an object earns exactly the time that passes, and only at its new bath's strength.
- Advancing, moving, lifting out and finishing never change an object's plan.
- Put back, alone or in a batch, sends an object to the tank that it was last lifted out of, and never to another. It goes in when that's confirmed, at the strength that the tank has then. It keeps its credited days, its description, its plan and its weighings, and has earned nothing while it was out.
- Putting one object back goes through just when it's lifted out and isn't finished, it has been in no tank since the question was shown, its tank is at the strength that was shown, and it could be moved there. It changes no other object.

### Batches
- A batch of 1 to 500 goes through just when none of its objects stops it. A Move also needs its tank to be as it was shown, and Set days can't say two things about one strength.
- If any objects stop a batch, just those are named, and nothing changes. An object stops it just when:
  - it's deleted or finished, or has moved since the question was shown;
  - the rules don't allow that action on it;
  - for Set days, its plan has changed since; or
  - for Put back, its own tank isn't as it was shown.
- A batch that goes through changes only the chosen objects, and no tank. Those that it moves, lifts out, puts back or finishes all go at one moment, and keep their credited days, descriptions, plans and weighings.
- Set days changes only plans, and in those only the days and the tolerance that were given or taken out.
- Registering a list changes no tank, and no object that was there before.

### Where the proofs stop
- Technicians are proved to be kept out, but that conservators are let in is only tested. So is that a tank offers its next advance, and that the request for one is passed on to the function that's proved.
- A batch is proved to notice that a tank has changed strength since its question. That it notices a refill at the same strength is only tested.
- That Lift out and Set days allow the same for one object as for a batch is only tested.
- Days are counted by the server's clock, so keep it right. If it runs ahead, objects are credited with days that they haven't had, and one that's moved meanwhile keeps them when the clock is corrected. It can then be ready too soon.
- While the clock is behind an object's last move, that object earns nothing, and its last weighing gets no older. If it's moved again then, the 12 hours and the 14 days aren't proved to be counted rightly. While the clock is behind its last weighing, a move, Put back or an advance is refused, though no holdup or warning is shown.
- The rules are about changes, so they say nothing of what an earlier release saved. When a new release starts, it checks just two of them on every object: that it's counted at its tank's strength, and that it isn't in a bath if it's finished.
- The proofs take Stet's store on trust, including that it runs simultaneous changes in turn.

## What's only checked at run time
That only a conservator sets someone else's name, and that no object is given a number that another has. Two that were saved with the same one, but for the kind of dash, a doubled space or a character that doesn't show, keep it until one is changed.

That no change leaves an unaccepted invitation whose known sender is disabled, or has a lower role than when they sent it.

## What's only tested
- Everything that the screens show, including the calendar, the chart, the count of what's out of a tank, the quoting of a weight that wasn't logged and which reason is given for a weight that isn't steady, the wording of holdups and of the journal, and that a change gets a line in the journal at all.
- Who can sign in, see things, invite people and give roles, and that only conservators can tell an email address.
- That an invitation's sender is saved, that disabling or demoting them withdraws just their unaccepted invitations, and that those links then let nobody in.
- That the other requests go through and save what was typed, such as a plan, a backdated registration or an earlier weighing.
- How a pasted list is read, that its faulty lines are reported, its limit of 500, and that each of its objects is saved as it was shown.
- Which objects are ticked, that a batch's question is about those and shows them as they are, and the reason that's given for each object that stops it.
- That "Out of" and Put back's questions name the right tank, the search and the filter for it, and that a lab from before Put back knows where its objects came from.
- Which spellings count as the same number or name, and that a tank's name isn't taken.
- The sample's made-up past.
- Races, lost replies, crashes and restarts.

src/plain_lab.tests takes the server and a plain model through the same generated steps, test/large_lab.py runs 300 objects through the built server, test/large_batch.py times each kind of batch with 500, and test/old_lab.py, test/lifted_lab.py and test/twins_lab.py start it on labs that earlier releases saved.

    stet prove --thorough && stet test --thorough --scripts

The tests of the paste screen, and of the layout on a phone, need Chromium.

## The code
- src/model/ has the treatment as plain values and functions. Start with object.stet.
- src/state.stet has the saved data and the rules that every change passes, and src/access.stet says who may do what. No table is `Private`, since everyone in the lab may see every row.
- The rest of src/ exports what the screens in site/src/ call.
- After changing a saved type, run `stet accept` and commit saved/.

The tables are extra/data_table, and the dialogs, toasts and tooltips are Stet's widgets. A list is pasted into extra/code_view's field, for its line numbers. The ticks aren't data_table's own selection, since a search clears that, and a list isn't read by its clipboard_text, which gives quotes a meaning. Put back asks in a dialog of its own, since `dialog.confirm` drops its question if someone else moves the object, and doesn't say why. The weighing sheet is a list of forms and not data_table's grid, since each weight is added once, with its own checks, and is never edited. Choosing a tank doesn't use the combobox, since a lab has few and each needs its reason shown. The question before an advance is `dialog.confirm`, restyled so that its list scrolls. Stet has no part for charts, so those are drawn here.

## Putting it online
For a hosting service, run `stet release --verify --target x86_64-linux-gnu` and then `stet deploy docker`, which adds a Dockerfile and out/backup. Ship everything in out/, and give it these settings. `stet doc DEPLOY BACKUPS` has the rest.
- HOST=0.0.0.0 serves other machines, and PORT is 8080 by default. HOSTS lists the names that people call it by, separated by commas, such as notes.example.com or a router's nas.lan or nas.fritz.box. The server refuses any other, apart from an address or a local name such as localhost.
- STET_BEHIND_PROXY=https says that a proxy in front of it handles TLS. With no proxy, as on a local network, set it to `none`. Passwords and cookies then travel unencrypted.
- DATA is the folder that it saves in, which has to be on a disk that lasts. After the first start, set DATA_THERE=1, so that it won't start empty if that disk is missing. Back it up with `out/backup --from FOLDER --to NEW_FOLDER`, and never with cp.
- ADMIN_EMAIL and ADMIN_PASSWORD add an admin. Use an address that's yours, since its mail can reset the password. If no admin can sign in, a new address adds another.
- SMTP is the mail relay's HOST:PORT, and SMTP_LOGIN is user:password@HOST if it needs a login. MAIL_FROM is the sender's address, and SITE_URL is where a mail's links lead.
