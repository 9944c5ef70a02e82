# If Necessary

A broadcast planner that fits promised sponsor mentions into a best-of-seven series, and shows which promises depend on a game that may never be played.

- **Sales staff** enter what each sponsor is owed, with a most per game if they like, and see how safe a promise would be before they make it.
- **Producers** set how many mentions fit in each game and the most per sponsor, tick off tonight's list or mark the rest of it aired, log results, and invite everyone else.
- **Announcers** get tonight's scripts in large type.

Promises are planned oldest first. Each takes as many slots as both limits allow in tonight's game, then in the next, and so on. The slots that it passes over go to newer promises, so a newer one can be Safe while an older one isn't. **Older promises are never rearranged to help a newer one,** even where another arrangement would make both Safe.

## Starting it

    stet build
    ADMIN_EMAIL=you@example.com ADMIN_PASSWORD=a-long-password SMTP=log tmp/main

Open http://127.0.0.1:8080 and sign in as that first producer. Set up a series, and invite someone from sales on the People screen. `SMTP=log` prints their invitation's link in place of mailing it. Any producer can demote or disable any other.

`stet test` runs the tests, which need Node 22.15 or later and Chromium, and `stet prove` runs the proofs.

## What's proved
About the series and the planner, for any results, slots, limits and promises:
- A game is called certain exactly when the series can't end without it. It's reached exactly when all the games before it have results that didn't end the series.
- Oldest first, each promise takes all that the free slots and both limits allow in each game that's left. No mention is lost, and no slot is used twice.
- The plan never puts in a mention that takes a sponsor or a promise past its limit for a game, counting what has aired.
- A promise that's still owed something is Short if the series is over, Safe if that plan has all of it in certain games, At risk if it needs a later one, and No room if some is left over. It's held back exactly when it's At risk or No room, and passed over a free slot while it had mentions to place.
- Adding a promise at the back moves no other. Lowering what one is owed takes no other out of Safe.
- Once every mention on tonight's list has aired, the plan has none left for tonight, even if the limits left slots open.
- With no limits, each promise takes the slots that follow the older ones', as it did before there were limits, and none is held back.

About the book, from which the screens draw the promises and the plan:
- It has the saved score, and each game's real free slots and limit. It lists each of the series' promises once, in the order of their ids, with what's really owed, its limit, what the log says it aired in each game, its own placement, and the sponsor and total that it was first entered with.
- A promise's name has its place in line exactly when another in the series has the same sponsor. Stet's `unicode.name_key` decides which are the same, for a game's limit too, and that it ignores capitals is only tested here.
- Producers and sales staff can open it, and nobody else can. The booth is sent tonight's part of that plan, and whether it's refused doesn't depend on any promise.

About the figures that are worked out from such a book:
- A promise is plain Delivered only if all that was first promised has aired. Any other that owes nothing is Delivered as cut, or Withdrawn if it was cut to nothing.
- The game that's called overdue is the earliest that has no result and is dated before the given day. There's none if there's no such game, or the series is over.
- A preview plans a new promise behind all the others, by its sponsor, its mentions and its limit. One of a new limit plans that promise in its own place.
- The room that's left is the certain games' open slots. A promise to a blank sponsor, with no limit of its own, previews as safe exactly when it's no larger than the room for one new sponsor.
- The totals count each mention as aired, certain, uncertain or without room, as the plan has it, and add up to what's promised.
- What's riding on tonight says whether a win would end the series, and which game it would make certain. It names exactly the promises at risk whose games would all be certain, and if the series would end, those that tonight's list doesn't finish.

About each of these calls:
- **Logging an airing** takes the numbered ticket that a screen was shown. It's accepted exactly when a producer hands in the current ticket, something is owed, and the game has been reached and has a free slot, whatever the limits. A ticket names the sponsor and tonight's game, so it stops being current if either changes. It adds one row, for that promise and that game, pays off one mention and changes nothing else. No ticket works twice.
- **Taking one back** marks its row and returns that one mention, and a second time changes nothing. A producer is only refused if the row, its promise or its game doesn't exist.
- **Marking the rest aired** is only accepted from a producer whose screen had each promise's true number to go tonight. Each of those mentions then has a new row in tonight's game, with that producer and the time, and pays off one mention and takes one slot, as a tick does. Nothing else changes. That a call which fails saves none of them is up to Stet's store.
- **An Undo** marks the rows that it names as taken back, unless they already are, and touches no other row of the log.
- **A new promise** is accepted from sales staff until the series is over. It's saved as it was entered, and the reply has its true placement, including how many of its mentions are in certain games.
- **A cut** is accepted from sales staff exactly when the series isn't over, the total is lower and no less than what has aired, and the sponsor, the total and the aired count are still those that they were shown. It changes only that total and its record.
- **Rewording** changes only the wording and the record of sponsors. From a seller's up-to-date form, a new script is always accepted. A new sponsor is accepted exactly when the series isn't over, no mention has been logged, and every other Safe promise stays Safe.
- **A change of limit** is accepted from sales staff exactly when the series isn't over, the limit and its count of changes are those that they were shown, and every other Safe promise stays Safe. It changes only that limit and its record.
- **Logging or correcting a result** only works from the current score, and makes just that change to the winners and none to the names. Renaming a series or a team changes no game's winning side. A saved schedule has its dates in order.

About every change that the server can save, including those of calls that are added later:
- Only a producer changes a series, its games or the log. Only sales staff enter a promise or change its terms.
- A new score or a team's new name puts every earlier score out of date.
- A promise's count of aired mentions is the number in the log, and so is a game's. What's owed is the rest of the promise.
- A promise never grows and is never deleted. Each cut is recorded with who made it, and that record is never changed.
- Each change of sponsor is recorded with both names, who made it and when, and that record is never changed. The sponsor and the total that a promise was entered with are never lost.
- Each change of a promise's limit is recorded with both figures, who made it and when, and that record is never changed.
- Nothing is promised once a series is over, and a sponsor can't change once a mention has been logged.
- While a series is over, sales staff can't change any of its promises' sponsors, totals or aired counts. So they can't change who is short, or by how much.
- A row of the log can be marked as taken back, and is otherwise never changed.
- No mention counts as aired in a game that the series hasn't reached.

That sales staff take no other promise out of Safe is shown call by call, so a call that's added later needs its own reason. A change of sponsor or limit is checked on every call, by comparing the true plans before and after it. A new promise and a cut need no check, by the planner's rule above. That the real calls give the planner just such a change is proved in parts, and only tested as a whole.

The line and these rules are about promises, and not sponsors. Until the series is over, sales staff can give an unaired promise to another sponsor, who takes its place in line. A change of sponsor from before these were recorded has left no trace. "Who made it" is an account, and the name that's shown for one can change. That a promise and a row of the log have the right person's stamp is proved of today's calls, and not of later ones.

The proofs take Stet's store and sign-in on trust, including that a call and its change see the same role. They're about calls that return, so they don't rule out a panic, which saves nothing. They stop at the values that the page is given or works out, and say nothing of how it draws them.

## What's checked at run time
A change that breaks one of these isn't saved:
- A new promise's id sorts after the others in its series. This is what makes the order of the ids oldest first.
- No game follows a fourth win, no game airs more than fits, and no promise airs more than was promised.
- Only a producer sets someone else's name.

## What's only tested
- Everything that the page draws, that it uses the proved figures, and that it sends the ticket, the list, the score or the figures that it showed.
- The odds, each game's list and its counts, and the history that's shown for a promise, including its order. The words of a refusal, and that the previews are given what was typed.
- The log's listing, with its names, its filter and its download. That the overdue warning goes by the viewer's date, which is read once a minute.
- That a fair correction, renaming or schedule is accepted, and that a renaming, a schedule or a rewording saves what was typed. That a schedule changes no other series. Setting up a series, and all that's about accounts.
- That a producer's up-to-date list or Undo is accepted. That marking the rest aired leaves the plan and standings of ticking by hand, with none left to go, is proved in parts and only tested as a whole.
- That strangers see nothing, that only producers see email addresses, and that no other call tells an announcer about a promise. The compiler limits which functions can read one.
- That data from before there were limits opens unchanged, which test/old_data.py tries with `stet test --scripts` and Python 3.
- Two people acting at once, lost replies, restarts and disk failures.

src/model.tests also runs generated steps on the real server, and compares its replies with a plain model of the rules. src/old_screens.tests has other people's changes overtake each decision about a result, an airing, a cut or a limit. src/limits.tests has the cases about limits, and src/rest_aired.tests those about marking the rest aired.

## Reading the code
NOTES.md has the rules and the open questions. Start with share/best_of_seven.stet and share/planner.stet, and leave the files that end in _proof for last. Then read src/rows.stet and src/state.stet for what's saved, and src/access.stet for who may do what. Most other files in src/ export what the screens in site/src/ call.

The page uses Stet's look, data tables, dialogs, menus, toasts, tooltips and icons. It leaves out three parts that might have fit:
- Tabs, since each section has its own address, and so is a link.
- The combobox, since a sponsor is just a name, with no list to pick from.
- Shortcuts, since a stray key shouldn't log an airing.

## Putting it online
Stet's pages are experimental. After changing a saved type, run `stet accept` and commit what it writes. Back up before an upgrade, since an earlier release refuses data that uses a field it doesn't have, such as a limit.

For a hosting service, run `stet release --verify --target x86_64-linux-gnu` and then `stet deploy docker`, which adds a Dockerfile and out/backup. Ship everything in out/, and give it these settings. `stet doc DEPLOY BACKUPS` has the rest.
- HOST=0.0.0.0 serves other machines, and PORT is 8080 by default. HOSTS lists the names that people call it by, separated by commas, such as notes.example.com or a router's nas.lan or nas.fritz.box. The server refuses any other, apart from an address or a local name such as localhost.
- STET_BEHIND_PROXY=https says that a proxy in front of it handles TLS. With no proxy, as on a local network, set it to `none`. Passwords and cookies then travel unencrypted.
- DATA is the folder that it saves in, which has to be on a disk that lasts. After the first start, set DATA_THERE=1, so that it won't start empty if that disk is missing. Back it up with `out/backup --from FOLDER --to NEW_FOLDER`, and never with cp.
- ADMIN_EMAIL and ADMIN_PASSWORD add the first producer. Use an address that's yours, since its mail can reset the password. If no producer can sign in, a new address adds another.
- SMTP is the mail relay's HOST:PORT, and SMTP_LOGIN is user:password@HOST if it needs a login. MAIL_FROM is the sender's address, and SITE_URL is where a mail's links lead.
