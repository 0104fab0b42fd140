# Wood Treatment Calendar

A conservation lab's tracker for excavated wood that soaks in ever stronger baths of wax. It counts each object's days, says whether its weight is steady, shows which objects are holding up each tank, and forecasts when each tank can advance. Conservators set plans, move objects and advance tanks. Technicians log weighings. NOTES.md has the rules, and the questions that the brief left open.

    ADMIN_EMAIL=you@example.com ADMIN_PASSWORD=a-long-password stet run --watch

Open http://127.0.0.1:8081 and sign in with those. That needs Node 22.15 or later. An empty lab offers a sample to try. Invite the others from People: `stet run` prints the mail that it would send. Any admin can demote or disable any other.

## What's proved
`stet prove` shows these for every change that the server can make, and each is checked again before a change is saved.
- A tank that holds objects changes strength only by one step up, and only when every object in it is ready. Ready means that it has the days in its plan, and that its last two weights at this strength are within its tolerance.
- No change adds to or takes from an object's credited time at any strength, by even a microsecond. The two exceptions are registering it, which may be backdated, and deleting one that was never weighed.
- An object goes into a stronger bath than it has known only when it's ready and its plan has that strength next. It's finished only when it's ready at the last strength in its plan. An object's first bath needs no readiness, and the check of it at registration is only tested.
- An object is always counted at its tank's strength.
- Only a conservator or an admin changes a tank, or anything about an object but its weighings.
- A weighing is never erased or rewritten, is in the name of whoever logged it, and isn't dated in the future. A technician can strike out only their own. The journal is only added to.

These are proved of the functions that decide them.
- If two conservators agree to the same advance, one straight after the other, the second is refused and the tank is one strength higher. That the server takes simultaneous calls in turn is Stet's doing, and is tested.
- A conservator's advance does go through if it's the one on offer, and every object is ready and planned for that strength.
- After a move, an object earns exactly the time that passes, and only at its new bath's strength, unless the server's clock has been set back.

## What's only tested
Everything that the screens show, including the calendar, the chart and the wording of holdups. So is who can sign in and see things, which strength a weighing is filed at, the limit of one weighing a day, when an object is taken to have come back to a strength, and what the journal says. The tests also cover races, lost replies, crashes and restarts, and test/large_lab.py runs 300 objects through the built server.

    stet prove --thorough && stet test --thorough --scripts

## The code
- src/model/ has the treatment as plain values and functions. Start with object.stet.
- src/state.stet has the saved data and the rules that every change passes, and src/access.stet says who may do what. No table is `Private`, since everyone in the lab may see every row.
- The rest of src/ exports what the screens in site/src/ call.
- After changing a saved type, run `stet accept` and commit saved/.

The tables are extra/data_table, and the dialogs, toasts and tooltips are Stet's widgets. The weighing sheet is a list of forms and not data_table's grid, since each weight is added once, with its own checks, and is never edited. Choosing a tank doesn't use the combobox, since a lab has few and each needs its reason shown. Stet has no part for charts, so those are drawn here.

## Putting it online
For a hosting service, run `stet release --verify --target x86_64-linux-gnu` and then `stet deploy docker`, which adds a Dockerfile and out/backup. Ship everything in out/, and give it these settings. `stet doc DEPLOY BACKUPS` has the rest.
- HOST=0.0.0.0 serves other machines, and PORT is 8080 by default. HOSTS lists the names that people call it by, separated by commas, such as notes.example.com or a router's nas.lan or nas.fritz.box. The server refuses any other, apart from an address or a local name such as localhost.
- STET_BEHIND_PROXY=https says that a proxy in front of it handles TLS. With no proxy, as on a local network, set it to `none`. Passwords and cookies then travel unencrypted.
- DATA is the folder that it saves in, which has to be on a disk that lasts. After the first start, set DATA_THERE=1, so that it won't start empty if that disk is missing. Back it up with `out/backup --from FOLDER --to NEW_FOLDER`, and never with cp.
- ADMIN_EMAIL and ADMIN_PASSWORD add an admin. Use an address that's yours, since its mail can reset the password. If no admin can sign in, a new address adds another.
- SMTP is the mail relay's HOST:PORT, and SMTP_LOGIN is user:password@HOST if it needs a login. MAIL_FROM is the sender's address, and SITE_URL is where a mail's links lead.
