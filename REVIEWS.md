# Reviews
The three bugs below have been fixed, and the owner has answered the questions. Look-alike sponsors, Undo on a slow line and the notice over a phone's tabs were changed, and the rest stay as built.

## 2027-01-08, of ddcaf3d
I found two small bugs, both in the page. Neither loses data or miscounts a mention, and I found none in the server.

Each case starts from a new series with 4 slots a game and no limits. Pat is a producer, and Sam and Sue are in sales.

### Bugs
**1. The limit form can say "Safe" for a limit that isn't safe.**
- Input: Acme is promised 6, at most 1 a game. Sam opens "Change limit" and types 2. While that form is open, Sue changes the limit to 2, and a few seconds later back to 1.
- Right answer: the preview is of the figure in the field. For 1 that's "At risk. Needs Game 6, with 2 mentions uncertain. Held back by a limit." SPEC.md calls a promise safe only if it fits into certain games, and NOTES.md says that this form previews the promise's standing.
- What it did: Sam's field changed to 1, and the preview stayed at "Safe. Done by Game 3." Save was refused once. The second Save closed the form, with the limit at 1 and Acme At risk. Seen in Chromium, on the built server.

**2. A reload just after logging says that the saved mention may not have been saved.**
- Input: Acme is promised 3. Pat presses "Mark aired", sees "Logged a mention of Acme.", and reloads 3 seconds later.
- Right answer: the page reloads with no warning, since the save was confirmed and nothing is waiting to be sent.
- What it did: the browser asked "Leave site?", and the new page said "Your last change may not have been saved before you left. Please check." The mention was saved, and a producer who ticks it again pays off a second one. It's the same after "Mark the rest aired", and the browser asks after "Log an airing" too. It doesn't happen once the notice has gone, after 10 seconds. Seen in Chromium, on the built server.

### For the owner to decide
I saw each of these, and the rules allow it. The ones that could hurt most come first.

1. **"Mark the rest aired" logs a promise that was sold after the final whistle.** Acme is promised 2, and Pat has Tonight open. Sam promises Late 2, which takes Game 1's open slots. Pat is asked "Mark 4 mentions as aired in Game 1?", and Late is then Delivered, though it was never read. Should the question name the sponsors, or point out what has just joined the list?
2. **Two spellings that look alike each get a game's limit.** With "Most per sponsor" at 2, promise 2 each to `McDonald's` and `McDonald’s`, as a phone may type it. Game 1 plans all 4. So it does for "Coca Cola" with one space and with two, which the list draws as the same name with no "(no. 2)". Should these be one sponsor?
3. **A seller's change can take another promise from At risk to No room, with no warning.** Acme has 28 at 1 a game, and Zest has 20 and is At risk. Clearing Acme's limit is accepted, and leaves Zest no slot in any game. Only Safe promises are protected.
4. **A new sponsor keeps the old one's script.** Change Acme to Bolt, and the booth has "Bolt" over "Brought to you by Acme." Should the form ask about the script?
5. **A limit that was meant for one sponsor can land on another.** Sam saves "Change the limit for Acme" just as Sue gives that promise to Bolt, and Bolt gets the limit. A tick or a cut is refused in that case.
6. **Disabling a producer leaves their invitations working.** Someone whom they had invited as a producer accepted afterward, and was one. The invitation is listed in People, where it can be withdrawn.
7. **On a phone, the notice of a tick covers the bottom tabs,** with its Undo over "Booth".

NOTES.md already accepts these three, which could also hurt someone:
- Logging an unlisted mention takes another promise out of Safe with no warning. Acme has 16 and is Safe, and one airing of a newer Zest in Game 1 makes it At risk.
- Anyone can take a colleague's name, and their earlier records then show it. Sam became "Lead producer".
- Swapping the two teams' names turns "Ridge ahead 1–0" into "Harbor ahead 1–0".

### What I tried
- **The built server against a model of my own,** which places one mention at a time: 32,550 random steps of every call that changes the plan, with 23 kills and restarts. The plans, the standings and the booth always agreed, no ticket worked twice, and no seller took another promise out of Safe.
- **Access:** a stranger, an announcer, a seller, a disabled producer, someone else's idempotency key, and inviting an address that has an account.
- **Old screens:** late and lost requests and replies, going offline, and another person's change, around ticks, marking the rest, Undo, results, corrections, cuts, limits and Setup. Also double clicks, and repeating a correction while the first was on its way.
- **Odd input:** formulas, quotes, markup, Arabic and invisible characters in names, the log's download, numbers such as 1e1 and 010, and dates from the year 1 to 20270.
- **Size:** 3,000 promises with the longest names and scripts, at 60 slots a game. Tonight, Plan, Promises, Log and Booth each opened in about a second or less in Chromium.

I didn't try real mail, backups, disk failures or any other browser.

## 2027-01-08, a second review, of 451eaf6
I looked where the review above didn't, and found one more small bug in the page, which saves nothing wrong. I found none in the server. The code hasn't changed since that review, so its two bugs are still open.

The cases start as above. I saw each on the built server, and in Chromium if it's about the page.

### Bugs
**1. A limit that isn't a number is previewed as no limit, and so can show "Safe".**
- Input: Sam opens "New promise", and types Acme, 10 mentions, and `1-2` for "Most per game".
- Right answer: no standing, as for `0` or `1.5`. NOTES.md says that neither form previews a number that can't be a limit. And the promise is No room at 1 a game and At risk at 2, so it isn't safe on either reading.
- What it did: it said "Safe. Done by Game 3." Saving was refused with "Enter a whole number.", and the green "Safe" stayed under that. It's the same for `2-`, and in "Change limit", where `2e` and `-` do it too.

### For the owner to decide
The rules allow each of these. The ones that could hurt most come first.

1. **A seller's change during a game changes who is logged as having aired.** Acme and Zest are promised 4 each, so tonight's list is Acme's 4. Suppose that those are read, and Pat leaves the logging to the final whistle. Sam then limits Acme to 1 a game. Pat is still asked "Mark 4 mentions as aired in Game 1?", and that logs 1 for Acme and 3 for Zest, who was never read. This is like the first question above, but needs no open slot, and the count gives no hint. Should the question name the sponsors?
2. **"Mark the rest aired" logs a game that's dated next week.** Acme is promised 8, and Game 2 is set for a week from today. Pat logs Game 1's result before catching up, presses the button, and confirms "Mark 4 mentions as aired in Game 2?". Game 2's list is then all aired, and Game 1 has nothing. Should the question warn of a game whose date hasn't come?
3. **On a slow line, Undo can take back the tick before the one that was meant.** With 8 slots, Acme and Bolt are promised 4 each, and replies take 1.5 seconds. Pat has ticked Bolt, and now ticks Acme by mistake and presses Undo at once. The notice is still Bolt's, so Bolt's mention is taken back and Acme's is logged. On that line, three presses of Acme's button 0.6 seconds apart logged one mention. Should the old notice go as soon as the next tick is pressed?
4. **A data file that's cut short opens as an earlier state, even with DATA_THERE=1.** With half of state.1 gone, 20 promises and 20 airings became 12 and none. The server says in its log that it dropped an incomplete line, and then serves. That's how Stet's store recovers from a crash, so it matters when the folder is moved.
5. **People says "Invited" for someone who has no working link.** If the relay refuses the address, Pat is still told "They've been sent a link", and only the server's log says otherwise. Disabling an invited person and enabling them again also ends their link.

### What I tried
- **Mail,** through a relay of my own on this machine: refused and unusual addresses among good ones, an outage with a kill and a restart, an invitation withdrawn or repeated, missing settings, and a SITE_URL that ends in a slash.
- **The data folder:** a file cut short, emptied, missing or with one bit changed, a folder reached through a link, and a second server on it. A write that failed for lack of room, while marking the rest aired, was refused and logged nothing.
- **Sessions:** being disabled with a question open, changing role with a screen open, signing out and pressing Back, an announcer signing in on a seller's browser, changing a password, and restarting once the first producer was demoted or disabled.
- **The page:** nine tabs in one browser, a 45-second outage, a lost Undo followed by a tick, a correction that's overtaken by the producer's own result, taking back a row while the log moves, two people in Setup or in the wording, and reloading or going Back with a form or a question open. Also double taps, a held Enter, the tables' search and filters, the booth printed from light and dark mode, small phones, and time zones from UTC−8 to UTC+14.

I couldn't try backups, since this toolchain doesn't make out/backup. I didn't try mail over TLS or with a login, a proxy, or any other browser.
