# If Necessary

A league promises its sponsors on-air mentions during a best-of-seven series, which may be over after four games. This web app fits those mentions into the games, and shows which promises depend on a game that may never be played.

- **Sales staff** enter what each sponsor is owed, and see how safe a promise would be before they make it.
- **Producers** set how many mentions fit in each game, tick off tonight's list, log results, and invite everyone else.
- **Announcers** get tonight's scripts in large type.

## An example
Build the app and start its server. The settings add a first producer, and print each mail in the terminal in place of sending it.

    stet build
    ADMIN_EMAIL=pat@example.com ADMIN_PASSWORD=a-long-password SMTP=log tmp/main

1. **Invite a seller.** Open http://127.0.0.1:8080 and sign in as pat@example.com, with that password. In People, press "Invite someone", and invite Sam at sam@example.com, with the role Sales. The terminal prints a link. Open it in a private window, choose a password, and sign in there as Sam.
2. **Set up a series.** As Pat, go to Series and press "New series". Call it Finals, with Ridge as the first team, Harbor as the second, and 4 mentions in a game. Four games are certain, so 16 mentions are safe to sell.
3. **Make two promises.** As Sam, open Finals and press "New promise". Promise Acme 10 mentions, and the app says "Acme: Safe. Done by Game 3." Then promise Bolt 8. Only 6 certain slots are left, so it says "Bolt: At risk. Needs Game 5, with 2 mentions uncertain."
4. **Tick the list.** Pat's Tonight screen has Acme's mentions for Game 1, and says "0 aired · 4 to go · 0 open". Press "Mark aired" as each is read. After all four, the totals are "18 promised = 4 aired + 14 owed".
5. **Log the result.** Press "Log the result", and choose Ridge. The score is "Ridge ahead 1–0", and Bolt is still at risk. Under "Riding on Game 2", a win for Harbor has "Game 5 becomes certain." and "Made safe: Bolt".
6. **Watch the standing change.** In Game 2, press "Mark the rest aired" and confirm it, which logs Acme's next 4 at once. Then log a win for Harbor, and the score is "Tied 1–1". Promises now has Bolt as "Safe" and "Done by Game 5", and the totals are "18 promised = 8 aired + 10 owed".

## How promises are planned
A producer can limit how many mentions one sponsor has in a game, and a seller can give a promise a limit of its own. Promises are planned oldest first. Each takes as many slots as both limits allow in tonight's game, then in the next, and so on. The slots that it passes over go to newer promises, so a newer one can be Safe while an older one isn't. **Older promises are never rearranged to help a newer one,** even where another arrangement would make both Safe.

A promise that's still owed something is **Safe** if the plan has all of that in certain games, **At risk** if it fits but needs a later game, and **No room** if some is left over after all seven. Once the series is over, it's **Short**.

Safe is about the plan as it stands. Slots that are unused when a game's result is logged are lost, so a promise can become At risk. It can also do so when a producer changes a game's slots or limit, logs a mention that wasn't on the list, or corrects a mistake.

**A sponsor is known by their name.** Capitals and the spaces around it are ignored, the apostrophes `'`, `‘` and `’` count as one, and so does any run of spaces of any kind. **Any other difference makes another sponsor, with a limit of their own.** So `Coca-Cola` and `CocaCola` aren't `Coca Cola`, and nor is a name that has an accent or a zero-width space added.

Two things to watch for:
- **"Mark the rest aired" logs the list and the game as they stand at the press, whatever was read.** A sale or a change of limit during the game can change that list, and once the result is logged, the list is the next game's. So check it first, and catch up before logging the result.
- **Disabling a producer leaves their invitations open** until they're withdrawn on the People screen. Whoever they invited can still join, even as a producer.

## What's proved, and what's only tested
`stet prove` runs the proofs. `stet test --scripts` runs the tests, which need Node 22.15 or later, Chromium and Python 3.

**The plan is proved** for any results, slots, limits and promises:
- A game is called certain exactly when the series can't end without it.
- Oldest first, each promise takes all that the free slots and both limits allow, and has the standing that follows from that. No mention is lost, no slot is used twice, and no mention is planned past a limit.
- However the series ends, the games that a Safe promise is planned in are played.
- The promises that the server lists are the saved ones, with that plan, and only producers and sales staff can get that list. The figures behind the totals, the previews and what's riding on tonight follow from that plan.

**These are proved of every change that the server can save,** even by a call that's added later:
- Only a producer changes a series, its games or the log. Only sales staff enter a promise or change its terms.
- Mentions promised equal those aired plus those still owed, and those aired are the ones that count in the log. A row of the log can be marked as taken back, and never changes otherwise.
- A promise never grows and is never deleted. Each cut, change of sponsor and change of its limit is recorded, with who made it.
- While a series is over, nothing is promised, and sales staff can't change who is short or by how much.

**These are proved of today's calls:**
- A tick pays off exactly one mention, and an old screen can't pay it off again. "Mark the rest aired" logs just what the plan has to go tonight, and an Undo takes back just the mentions that it names.
- A result is refused if the score that's sent with it is out of date. So is a cut if the promise's sponsor, total or aired count has changed, and a change of limit if the limit has.

**These are checked on every call,** and a change that breaks one isn't saved:
- A change of a promise's sponsor or limit takes no other promise out of Safe. It can still take one from At risk to No room.
- A new promise joins the back of the line. The proofs go by that line, so this is what makes it oldest first.
- No game follows a fourth win, and no game airs more than fits.

**The rest is only tested,** with examples, generated steps and a plain model of the rules. That includes:
- Everything that the page draws and sends, such as which Undo it offers, and that a preview follows what's typed.
- Which spellings are one sponsor, the odds, a promise's history and the log's listing.
- That a new promise or a cut takes no other promise out of Safe. This is proved of the planner, and only tested through the whole call.
- That a fair correction, schedule, change of sponsor or limit, Undo or "Mark the rest aired" is accepted.
- Accounts, and that strangers and announcers learn no more than they should.
- People acting at once, lost replies, restarts, disk failures, and opening an earlier release's data.

The proofs take Stet's store and sign-in on trust, including that a call which fails saves nothing. They don't rule out a panic, which also saves nothing.

## Reading the code
NOTES.md has the rules, and AGENTS.md says how to work here. Read the code in this order:
1. share/best_of_seven.stet and share/planner.stet work out the certain games and the plan. share/book.stet has the *book*, which is a series' promises and their plan, as the screens get them.
2. src/rows.stet and src/state.stet have what's saved, and src/rules.stet has how that may change. src/access.stet says who may do what, and src/books.stet builds the book.
3. Most other files in src/ export what the screens in site/src/ call.
4. share/planner_spec.stet, share/planner_theorems.stet and src/true_book.stet state much of what's proved. Leave the files that end in _proof for last.

The page uses Stet's look, data tables, dialogs, menus, toasts, tooltips and icons. It leaves out three parts that might have fit:
- Tabs, since each section has its own address, and so is a link.
- The combobox, since a sponsor is just a name, with no list to pick from.
- Shortcuts, since a stray key shouldn't log an airing.

## Putting it online
Stet's pages are experimental. After changing a saved type, run `stet accept` and commit what it writes. Back up before an upgrade, since an earlier release refuses data that uses a field it doesn't have, such as a limit.

For a hosting service, run `stet release --verify --target x86_64-linux-gnu` and then `stet deploy docker`, which adds a Dockerfile and out/backup. Ship everything in out/, and give it these settings. `stet doc DEPLOY BACKUPS` has the rest.
- HOST=0.0.0.0 serves other machines, and PORT is 8080 by default. HOSTS lists the names that people call it by, separated by commas, such as notes.example.com or a router's nas.lan or nas.fritz.box. The server refuses any other, apart from an address or a local name such as localhost.
- STET_BEHIND_PROXY=https says that a proxy in front of it handles TLS. With no proxy, as on a local network, set it to `none`. Passwords and cookies then travel unencrypted.
- DATA is the folder that it saves in, which has to be on a disk that lasts. After the first start, set DATA_THERE=1, so that it won't start empty if that disk is missing. Back it up with `out/backup --from FOLDER --to NEW_FOLDER`, and never with cp.
- ADMIN_EMAIL and ADMIN_PASSWORD add the first producer. Use an address that's yours, since its mail can reset the password. If no producer can sign in, a new address adds another.
- SMTP is the mail relay's HOST:PORT, and SMTP_LOGIN is user:password@HOST if it needs a login. MAIL_FROM is the sender's address, and SITE_URL is where a mail's links lead.
