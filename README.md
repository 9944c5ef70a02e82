# If Necessary

A broadcast planner that fits promised sponsor mentions into a best-of-seven series, and shows which promises depend on a game that may never be played.

- **Sales staff** enter what each sponsor is owed, with a most per game if they like, and see how safe a promise would be before they make it.
- **Producers** set how many mentions fit in each game and the most per sponsor, tick off tonight's list or mark the rest of it aired, log results, and invite everyone else.
- **Announcers** get tonight's scripts in large type.

Promises are planned oldest first. Each takes as many slots as both limits allow in tonight's game, then in the next, and so on. The slots that it passes over go to newer promises, so a newer one can be Safe while an older one isn't. **Older promises are never rearranged to help a newer one,** even where another arrangement would make both Safe.

**A sponsor is known by their name.** Capitals and the spaces around it are ignored, the apostrophes `'`, `‘` and `’` count as one, and so does any run of spaces of any kind. **Any other difference makes another sponsor, with a limit of their own.** So `Coca-Cola` and `CocaCola` aren't `Coca Cola`, and nor is a name that has an accent or a zero-width space added.

Two things to watch for:
- **"Mark the rest aired" logs the list and the game as they stand at the press, whatever was read.** A sale or a change of limit during the game can change that list, and once the result is logged, the list is the next game's. So check it first, and catch up before logging the result.
- **Disabling a producer leaves their invitations open** until they're withdrawn on the People screen. Whoever they invited can still join, even as a producer.

## Starting it

    stet build
    ADMIN_EMAIL=you@example.com ADMIN_PASSWORD=a-long-password SMTP=log tmp/main

Open http://127.0.0.1:8080 and sign in as that first producer. Set up a series, and invite someone from sales on the People screen. `SMTP=log` prints their invitation's link in place of mailing it. Any producer can demote or disable any other.

`stet test` runs the tests, which need Node 22.15 or later and Chromium, and `stet prove` runs the proofs.

## What's proved
The series and the plan, for any results, slots, limits and promises:
- A game is called certain exactly when the series can't end without it. It has been *reached* exactly when all the games before it have results that didn't end the series.
- Oldest first, each promise takes all that the free slots and both limits allow in each game that's left. No mention is lost, and no slot is used twice.
- The plan never puts in a mention that takes a sponsor or a promise past its limit for a game, counting what has aired. A producer can still log one.
- A promise that's still owed something is Short if the series is over. Otherwise it's Safe if the plan has all of it in certain games, No room if some is left over, and At risk if it fits but needs a later game.
- However the series ends, the games that a Safe promise is planned in are played.
- A promise is "Held back by a limit" exactly when it's At risk or No room, and a limit made it pass over a free slot.
- A new promise moves no other, and a cut takes no other out of Safe.
- Once every mention on tonight's list has aired, the plan has none left for tonight, even if the limits left slots open.
- With no limits, each promise takes the slots that follow the older ones', and none is held back.

What the screens are given:
- They get the saved score, each game's free slots and limit, and each of the series' promises once, in its place in line. Each promise has its true plan, its limit, what it's owed, what the log says it aired in each game, and the sponsor and total that it was first entered with.
- A promise is named with its place in line, as in "Cola (no. 3)", exactly when another in the series has the same sponsor.
- Only producers and sales staff can get all of that. The list that's made for the booth is just tonight's part of the plan.

The figures that are worked out from that:
- A promise is plain Delivered only if all that was first promised has aired. Any other that owes nothing is Delivered as cut, or Withdrawn if it was cut to nothing.
- The overdue game is the earliest that has no result and is dated before today. None is overdue once the series is over.
- A preview plans a new promise behind all the others, and a promise with a new limit in its own place.
- The room that's left is the certain games' open slots. A new promise with a blank sponsor and no limit previews as Safe exactly when it's no larger than the room "for any one new sponsor".
- The totals count each mention as aired, certain, uncertain or without room, as the plan has it, and add up to what's promised.
- What's riding on tonight says whether a win would end the series, and which game it would make certain. It names exactly the promises that would become Safe or be left Short, if the rest of tonight's list airs.

What each action does:
- **Logging an airing** is accepted exactly when it's from a producer whose screen is up to date, something is owed, and the game has been reached and has a free slot. Up to date means that it has the promise's sponsor, its latest row in the log, and tonight's game. It adds one row, pays off one mention and changes nothing else. The same press never counts twice.
- **Taking one back** marks its row and makes that one mention owed again, and a second time changes nothing. A producer can take back any row whose promise and game exist.
- **Marking the rest aired** is only accepted from a producer whose screen had each promise's true number to go tonight. Each of those mentions gets its own row in tonight's game, with that producer and the time, and counts just as a tick does. Nothing else changes.
- **An Undo** marks the rows that it names as taken back, unless they already are, and touches no other row.
- **A new promise** is accepted from sales staff until the series is over. It's saved as it was entered, and the reply has its true plan.
- **A cut** is accepted from sales staff exactly when the series isn't over, the new total is lower but no less than what has aired, and the form had the current sponsor, total and aired count. It changes only that total and its record.
- **Editing the wording** changes only the script, the sponsor and the record of sponsors. A new script from a seller's up-to-date form is always accepted. A new sponsor is only accepted if the series isn't over and no mention has been logged.
- **A change of limit** is only accepted from sales staff, if the series isn't over and the limit hasn't changed since the form showed it. It changes only that limit and its record.
- **A change of sponsor or limit** is never saved if it takes another promise out of Safe. That's checked on every call, by comparing the true plans before and after. That a harmless one is accepted is only tested.
- **Logging or correcting a result** only works from the current score, and changes just that result.
- **Renaming** leaves each win with the first or the second team, so swapping their names swaps the score.
- **A saved schedule** has its dates in order.

Every change that the server can save, even by a call that's added later:
- Only a producer changes a series, its games or the log. Only sales staff enter a promise or change its terms.
- A new score, or a team's new name, makes the score on every older screen out of date.
- A promise's count of aired mentions is its rows in the log that aren't taken back, and so is a game's. What's owed is the rest of the promise.
- A promise never grows and is never deleted. The sponsor and the total that it was entered with are never lost.
- Each cut, change of sponsor and change of a promise's limit is recorded with the old and the new, who made it and when. That record is never changed.
- Nothing is promised once a series is over, and a sponsor can't change once a mention has been logged.
- While a series is over, sales staff can't change who is short, or by how much.
- A row of the log can be marked as taken back, and is otherwise never changed.
- No mention counts as aired in a game that the series hasn't reached.

### Where the proofs stop
- **The page isn't proved.** The proofs end at the figures that it's given or works out, and don't cover what it draws, what it sends, or that a preview follows what's typed. The compiler does check that every airing is logged through site/src/logging.stet, which has the rule about Undo.
- **Safe is about the plan as it stands.** A promise can lose it when slots go unused, or when a producer changes a game, logs an unlisted mention or corrects a mistake.
- **Sales staff are only kept from taking another promise out of Safe.** A change of sponsor or limit can still take one from At risk to No room. For a new promise and a cut, the rule is proved of the planner, and only tested through the whole call.
- **The rules follow a promise, and not its sponsor.** Until the series is over, sales staff can give an unaired promise to another sponsor, who takes its place in line and its limit. A change of sponsor from before these were recorded has left no trace.
- **"The same sponsor" goes by the typed name.** Which spellings are one sponsor, as described at the top, is only tested.
- **"Who" is an account,** and the name that's shown for one can change.
- **A call that's added later needs its own proof** that it takes no other promise out of Safe, and that a new promise or row of the log names the right person.
- **Stet's store and sign-in are taken on trust,** including that a caller's role doesn't change within a call, and that a call which fails saves nothing. That's what makes marking the rest aired all or none. The proofs don't rule out a panic, which also saves nothing.

## What's checked at run time
A change that breaks one of these isn't saved:
- A new promise joins the back of its series' line. The proofs go by that line, so this is what makes it oldest first.
- No game follows a fourth win, no game airs more than fits, and no promise airs more than was promised.
- Only a producer sets someone else's name.

## What's only tested
- Everything that the page draws, that it uses the proved figures, and that it sends the mention, the list, the score or the figures that it showed.
- That Undo is only offered for the last press, that a reload only warns of a save that's unanswered, that a preview is of what its form shows, and that notices keep clear of a phone's tabs.
- The odds, each game's list and its counts, and the seller and the history that are shown for a promise, including its order. The words of a refusal, and that the previews are given what was typed.
- The log's listing, with its names, its filter and its download. That the overdue warning goes by the viewer's date, which is read once a minute.
- That a fair correction, renaming, schedule or change of sponsor or limit is accepted, and that a renaming, a schedule or a new wording saves what was typed. That a schedule changes no other series. Setting up a series, and all that's about accounts.
- That a producer's up-to-date list or Undo is accepted. That marking the rest aired leaves the plan and standings of ticking by hand, with none left to go, is proved in parts and only tested as a whole. That the booth is sent the list that's made for it.
- That strangers see nothing, that only producers see email addresses, and that no other call tells an announcer about a promise. The compiler limits which functions can read one.
- That data from before there were limits opens unchanged, which test/old_data.py tries with `stet test --scripts` and Python 3.
- Two people acting at once, lost replies, restarts and disk failures.

src/model.tests also runs generated steps on the real server, and compares its replies with a plain model of the rules. src/old_screens.tests has other people's changes overtake each decision about a result, an airing, a cut or a limit. src/limits.tests has the cases about limits, and src/rest_aired.tests those about marking the rest aired. src/sponsors.tests draws spellings of a name, src/undo.tests runs of presses on a slow line, and src/previews.tests what's typed for a limit. src/phone.tests measures the notices in Chromium.

## Reading the code
NOTES.md has the rules and the open questions. Start with share/best_of_seven.stet and share/planner.stet, and leave the files that end in _proof for last. Then read src/rows.stet and src/state.stet for what's saved, and src/access.stet for who may do what. Most other files in src/ export what the screens in site/src/ call.

The page uses Stet's look, data tables, dialogs, menus, toasts, tooltips and icons. It leaves out three parts that might have fit:
- Tabs, since each section has its own address, and so is a link.
- The combobox, since a sponsor is just a name, with no list to pick from.
- Shortcuts, since a stray key shouldn't log an airing.

## Putting it online
Stet's pages are experimental. After changing a saved type, run `stet accept` and commit what it writes. Back up before an upgrade, since an earlier release refuses data that uses a field it doesn't have, such as a limit.

For a hosting service, run `stet release --verify --target x86_64-linux-gnu` and then `stet deploy docker`, which adds a Dockerfile and out/backup. Ship everything in out/, and give it these settings. `stet doc DEPLOY BACKUPS` has the rest.
- HOST=0.0.0.0 serves other machines, and PORT is 8080 by default. HOSTS lists the names that people call it by, separated by commas, such as notes.example.com or a router's nas.lan or nas.fritz.box. The server refuses any other, apart from an address or a local name such as localhost.
- STET_BEHIND_PROXY=https says that a proxy in front of it handles TLS. With no proxy, as on a local network, set it to `none`. Passwords and cookies then travel unencrypted.
- DATA is the folder that it saves in, which has to be on a disk that lasts. After the first start, set DATA_THERE=1, so that it won't start empty if that disk is missing. Back it up with `out/backup --from FOLDER --to NEW_FOLDER`, and never with cp.
- ADMIN_EMAIL and ADMIN_PASSWORD add the first producer. Use an address that's yours, since its mail can reset the password. If no producer can sign in, a new address adds another.
- SMTP is the mail relay's HOST:PORT, and SMTP_LOGIN is user:password@HOST if it needs a login. MAIL_FROM is the sender's address, and SITE_URL is where a mail's links lead.
