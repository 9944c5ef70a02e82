# If Necessary

A broadcast planner that fits promised sponsor mentions into a best-of-seven series, and shows which promises depend on a game that may never be played.

- **Sales staff** enter what each sponsor is owed, and see how safe a promise would be before they make it.
- **Producers** set how many mentions fit in each game, tick off tonight's list, log results, and invite everyone else.
- **Announcers** get tonight's scripts in large type.

## Starting it

    stet build
    ADMIN_EMAIL=you@example.com ADMIN_PASSWORD=a-long-password SMTP=log tmp/main

Open http://127.0.0.1:8080 and sign in as that first producer. Set up a series, and invite someone from sales on the People screen. `SMTP=log` prints their invitation's link in place of mailing it. Any producer can demote or disable any other.

`stet test` runs the tests, which need Node 22.15 or later and Chromium, and `stet prove` runs the proofs.

## What's proved
About the planner, for any results, slots and promises:
- However a series ends, it includes every game that was called certain.
- A promise is safe exactly when something is owed and all of that is planned for certain games.
- No mention is lost, and no slot is used twice. A mention only waits past a game that its own promise and older ones have filled.

About every change that the server can save:
- Only a producer changes a series, its games or the log. Only sales staff enter a promise or change its terms.
- A promise's count of aired mentions is the number in the log, and so is a game's. What's owed is the rest of the promise.
- A promise never grows and is never deleted. A row of the log can be marked as taken back, and is otherwise never changed.
- No mention counts as aired in a game that the series hasn't reached. Which games it has reached is only tested.

To log an airing, a screen hands in the numbered ticket that it was shown, and it's proved that no ticket works twice. The proofs take Stet's store and sign-in on trust.

The saved types also check, on every change, that no game follows a fourth win, that no game airs more than fits, and that no promise airs more than was promised.

## What's only tested
- That the server gives the planner the right slots and the oldest promise first, and that it accepts the calls that it should.
- That no game which is bound to be played is left out of the certain ones. This is tried at every point of all 70 possible series.
- Everything on the page, including its totals, drawings, odds and forecasts, and that it sends the ticket that it showed.
- That strangers see nothing, and that announcers learn only the scores and tonight's reads. The compiler limits which functions can read a promise.
- Old screens, two people acting at once, lost replies, restarts and disk failures.

## Reading the code
NOTES.md has the rules and the open questions. Start with share/best_of_seven.stet and share/planner.stet. Then read src/rows.stet and src/state.stet for what's saved, and src/access.stet for who may do what. Most other files in src/ export what the screens in site/src/ call.

The page uses Stet's look, data tables, dialogs, menus, toasts, tooltips and icons. It leaves out three parts that might have fit:
- Tabs, since each section has its own address, and so is a link.
- The combobox, since a sponsor is just a name, with no list to pick from.
- Shortcuts, since a stray key shouldn't log an airing.

## Putting it online
Stet's pages are experimental. After changing a saved type, run `stet accept` and commit what it writes.

For a hosting service, run `stet release --verify --target x86_64-linux-gnu` and then `stet deploy docker`, which adds a Dockerfile and out/backup. Ship everything in out/, and give it these settings. `stet doc DEPLOY BACKUPS` has the rest.
- HOST=0.0.0.0 serves other machines, and PORT is 8080 by default. HOSTS lists the names that people call it by, separated by commas, such as notes.example.com or a router's nas.lan or nas.fritz.box. The server refuses any other, apart from an address or a local name such as localhost.
- STET_BEHIND_PROXY=https says that a proxy in front of it handles TLS. With no proxy, as on a local network, set it to `none`. Passwords and cookies then travel unencrypted.
- DATA is the folder that it saves in, which has to be on a disk that lasts. After the first start, set DATA_THERE=1, so that it won't start empty if that disk is missing. Back it up with `out/backup --from FOLDER --to NEW_FOLDER`, and never with cp.
- ADMIN_EMAIL and ADMIN_PASSWORD add the first producer. Use an address that's yours, since its mail can reset the password. If no producer can sign in, a new address adds another.
- SMTP is the mail relay's HOST:PORT, and SMTP_LOGIN is user:password@HOST if it needs a login. MAIL_FROM is the sender's address, and SITE_URL is where a mail's links lead.
