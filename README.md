# Wood Treatment Calendar

A conservation lab preserves wet, excavated wood by soaking it in ever stronger baths of wax. Many objects share a tank, and its bath can be strengthened only when every one of them is ready. This web app counts each object's days, keeps its weighings, shows which objects are holding up each tank, and forecasts when each tank can advance.

Conservators give each object a plan, which says how many days it needs at each strength. They also move objects and advance tanks, and can register or work on many objects at once. Technicians log weighings.

- An object is **ready** when it has soaked for the days that its plan gives for its present strength, and its weight is steady.
- Its weight is **steady** when its last two weights at that strength are within its tolerance, which is 0.5% unless a conservator sets another. It also has to have soaked for at least 12 hours between those two, and for at most 14 days since. A weight doesn't count if it was struck out, or the object has been at another strength since.

NOTES.md has the rest of the rules.

## Trying it
This takes one object through its first bath. Its dates are in the past, so type them as they are on any day. Start an empty lab in a temporary folder, which needs Node 22.15 or later:

    DATA=$(mktemp -d) ADMIN_EMAIL=you@example.com ADMIN_PASSWORD=a-long-password stet run --watch

1. Open http://127.0.0.1:8081, and sign in with that address and password.
2. Press **Add a tank**. Give it the name `Tank A` and the strengths `20, 40`, set "At that strength since" to 5 January 2026, and press **Add tank**. It starts at 20%, the first of its strengths.
3. Open **Tank A**, and press **Register an object**. Give it the number `W-1` and the name `Bowl`, with `30` days at 20% and `30` at 40%. Set "Soaking since" to 5 January 2026, and press **Register**. It has had its days, but its screen says "This object needs 2 more weighings."
4. Press **Log an earlier weighing**. Enter `1000` grams on 2 February 2026 at 10:00 in the morning, and press **Log it**.
5. Go to **Tanks** to see what holds the tank up. Its card says "W-1 Bowl needs 1 more weighing", and its Advance button is disabled.
6. Go to **Weigh**, type `1002` beside W-1, and press Enter. That logs today's weight, and the row says "Steady, +0.20%".
7. Go back to **Tanks**, where Tank A is now "Ready to advance". Press **Advance to 40%**, and then **Advance**. The tank is at 40%, and W-1 "needs 30 more days and 2 more weighings" there.

An empty lab also offers a larger sample to look around. To keep your records, leave out `DATA`, and they're saved in data/. Invite the others from People: `stet run` prints the mail that it would send. Any admin can demote or disable any other.

## Limits
### Dates and the clock
- A tank or an object that was in use before the app can be given the day that it began, from 2000-01-01 up to today. A wrong date in that range, such as 2017 for 2027, can't be caught, and gives the object those days. A wrong "Soaking since" can't be corrected once the object has been weighed, so check the year before you save.
- Days are counted by the server's clock, so keep it right. If it runs ahead, objects are credited with days that they haven't had. One that's moved meanwhile keeps them when the clock is corrected, and can then be ready too soon.
- While the clock is behind an object's last move, that object earns nothing, and its last weighing gets no older. While it's behind its last weighing, a move, Put back or an advance is refused, though no holdup or warning is shown.

### Tanks and objects
- A pasted list or a batch can have up to 500 objects.
- A pasted cell with a line break can become a second object, so look over the list before you save it.
- Refill offers the weakest strength first, and doesn't name the objects that couldn't then be put back.
- Deleting an object that's in no tank leaves no line on any screen.
- Two objects that an earlier release saved with the same number, but for the kind of dash, a doubled space or a character that doesn't show, keep it until one is changed.

### Weighings
- A finished object's weighing can be struck out, but not replaced.
- An earlier weighing isn't queried however odd it is, and isn't marked as logged later.

### Searching
- The search tells dashes apart, so Kー8 doesn't find K-8.
- A search for "Out of Tank A" can list another tank's objects. That happens if the search has other words too, or if nothing is in Tank A or out of it. It also can't tell apart names that differ only by an accent or a repeated word, such as "Öl" and "Ol", or "Room 1 Bay 2 Tank 1" and "Room 1 Bay 2 Tank 2". The Tank filter tells those apart.
- The filter "Out of the bath" omits the objects that are ready to finish.

### People
- Two people can have one name, and the records show only names.
- Disabling someone, or lowering their role, withdraws every unaccepted invitation that they were the last to send, and enabling or promoting them restores none. Two kinds of invitation stand, so look through People afterwards. If one has been accepted, disable that account too unless you trust it. If one was saved before the app recorded senders, and hasn't been sent again since, withdraw it with its Delete button.

## How it's checked
This runs every proof and test. The tests of the paste screen, and of the layout on a phone, need Chromium.

    stet prove --thorough && stet test --thorough --scripts

### What's proved
These hold for every change that the server can make, and each is checked again before a change is saved.
- A tank that holds objects changes strength only by one step up, and only when every object in it is ready. An object is always counted at its tank's strength.
- After its first bath, an object goes into a stronger one than it has known only when it's ready and its plan has that strength next. It's finished only when it's ready at its last strength, and is then in no bath.
- No change adds to or takes from an object's credited time, or rewrites where it has soaked, apart from deleting one that was never weighed. A new object has no days from before its tank came to that strength, unless it's added together with the lab's first tanks, as the sample's are.
- A weighing is filed at the strength that the object was in, and in the name of whoever logged it. It isn't dated in the future, and is never erased or rewritten. No two that count are from the same day and strength.
- A technician can change no tank, and nothing about an object but its weighings, and can strike out only their own.
- The journal is only added to, and each line records who made the change, and when.

These are proved of the functions that decide them.
- "Ready" and "steady" mean just what's said above. In a tank that has a next strength, an object is said to hold it up just when its days, its weights or its plan would stop the advance.
- An advance, a move, Put back, a finish or a weight from the sheet goes through, and is saved as it was asked for, if the rules allow it and what the person saw is still true.
- If two conservators agree to the same advance, one straight after the other, the second is refused. An advance shuts out no lifted-out object but those that its request says the conservator was warned of.
- Put back sends an object to the tank that it was last lifted out of, and it has earned nothing while it was out.
- A weight from the sheet is saved only on the day and at the strength that were sent with it. An earlier weighing is dated on the day that was typed, in a minute when the object was at no other strength.
- A batch is all or nothing. If any objects stop it, just those are named. If it goes through, it does what was asked to the chosen objects, and changes no other object and no tank.

The proofs take Stet's store on trust, including that it runs simultaneous changes in turn. They're about changes, so they say nothing of what an earlier release saved. The 12 hours and the 14 days aren't proved to be counted rightly for an object that's moved while the clock is behind its last move.

### What's checked at run time
Three rules aren't proved, but a change that would break one is refused. Only a conservator sets someone else's name, no object is given a number that another has, and no unaccepted invitation is left whose known sender is disabled or demoted.

When a new release starts, it also checks that every saved object is counted at its tank's strength, and isn't in a bath if it's finished.

### What's only tested
Everything else is only tested. That includes:
- all that the screens show and send, such as the calendar, the searches, the questions, the wording of reasons and of the journal, and that a change gets a line in the journal at all;
- who can sign in, see things, invite people and give roles, that invitations are withdrawn, and that conservators are let in where technicians are kept out;
- that a tank offers its next advance, and that the request for one reaches the function that's proved;
- that the other requests go through and save what was typed, such as a plan, a pasted list or the minute of an earlier weighing;
- that a batch notices a refill at the same strength, and that Lift out and Set days allow the same for one object as for a batch;
- which spellings count as the same number or name, and that a tank's name isn't taken;
- the sample's made-up past, and races, lost replies, crashes and restarts.

src/plain_lab.tests takes the server and a plain model through the same generated steps. The scripts in test/ run the built server with 500 objects, and on labs that earlier releases saved. src/readme.tests follows the example above.

## The code
- src/model/ has the treatment as plain values and functions. Start with object.stet.
- src/state.stet has the saved data and the rules that every change passes, and src/access.stet says who may do what. No table is `Private`, since everyone in the lab may see every row.
- The rest of src/ exports what the screens in site/src/ call.
- AGENTS.md says what to keep to when you change it.

The tables are extra/data_table, and the dialogs, toasts and tooltips are Stet's widgets. A list is pasted into extra/code_view's field, for its line numbers. The ticks aren't data_table's own selection, since a search clears that, and a list isn't read by its clipboard_text, which gives quotes a meaning. Put back asks in a dialog of its own, since `dialog.confirm` drops its question if someone else moves the object, and doesn't say why. The weighing sheet is a list of forms and not data_table's grid, since each weight is added once, with its own checks, and is never edited. Choosing a tank doesn't use the combobox, since a lab has few and each needs its reason shown. The question before an advance is `dialog.confirm`, restyled so that its list scrolls. Stet has no part for charts, so those are drawn here.

## Putting it online
For a hosting service, run `stet release --verify --target x86_64-linux-gnu` and then `stet deploy docker`, which adds a Dockerfile and out/backup. Ship everything in out/, and give it these settings. `stet doc DEPLOY BACKUPS` has the rest.
- HOST=0.0.0.0 serves other machines, and PORT is 8080 by default. HOSTS lists the names that people call it by, separated by commas, such as notes.example.com or a router's nas.lan or nas.fritz.box. The server refuses any other, apart from an address or a local name such as localhost.
- STET_BEHIND_PROXY=https says that a proxy in front of it handles TLS. With no proxy, as on a local network, set it to `none`. Passwords and cookies then travel unencrypted.
- DATA is the folder that it saves in, which has to be on a disk that lasts. After the first start, set DATA_THERE=1, so that it won't start empty if that disk is missing. Back it up with `out/backup --from FOLDER --to NEW_FOLDER`, and never with cp.
- ADMIN_EMAIL and ADMIN_PASSWORD add an admin. Use an address that's yours, since its mail can reset the password. If no admin can sign in, a new address adds another.
- SMTP is the mail relay's HOST:PORT, and SMTP_LOGIN is user:password@HOST if it needs a login. MAIL_FROM is the sender's address, and SITE_URL is where a mail's links lead.
