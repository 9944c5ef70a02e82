# Reviews

## 2027-01-08, of ddcaf3d
I found two small bugs, both in the page. Neither loses data or miscounts a mention, and I found none in the server.

Each case starts from a new series with 4 slots a game and no limits. Pat is a producer, and Sam and Sue are in sales.

### Bugs
**1. The limit form can say "Safe" for a limit that isn't safe.**
- Input: Acme is promised 6, at most 1 a game. Sam opens "Change limit" and types 2. While that form is open, Sue changes the limit to 2, and a few seconds later back to 1.
- Right answer: the preview is of the figure in the field. For 1 that's "At risk. Needs Game 6, with 2 mentions uncertain. Held back by a limit." SPEC.md calls a promise safe only if it fits into certain games, and NOTES.md says that this form previews the promise's standing.
- What it did: Sam's field changed to 1, and the preview stayed at "Safe. Done by Game 3." Save was refused once. The second Save closed the form, with the limit at 1 and Acme At risk. Seen in Chromium, on the built server.

**2. A reload just after logging says that the saved mention may not have been saved.**
- Input: Acme is promised 3. Pat presses "Mark aired", sees "Logged a mention of Acme.", and reloads 3 seconds later.
- Right answer: the page reloads with no warning, since the save was confirmed and nothing is waiting to be sent.
- What it did: the browser asked "Leave site?", and the new page said "Your last change may not have been saved before you left. Please check." The mention was saved, and a producer who ticks it again pays off a second one. It's the same after "Mark the rest aired", and the browser asks after "Log an airing" too. It doesn't happen once the notice has gone, after 10 seconds. Seen in Chromium, on the built server.

### For the owner to decide
I saw each of these, and the rules allow it. The ones that could hurt most come first.

1. **"Mark the rest aired" logs a promise that was sold after the final whistle.** Acme is promised 2, and Pat has Tonight open. Sam promises Late 2, which takes Game 1's open slots. Pat is asked "Mark 4 mentions as aired in Game 1?", and Late is then Delivered, though it was never read. Should the question name the sponsors, or point out what has just joined the list?
2. **Two spellings that look alike each get a game's limit.** With "Most per sponsor" at 2, promise 2 each to `McDonald's` and `McDonald’s`, as a phone may type it. Game 1 plans all 4. So it does for "Coca Cola" with one space and with two, which the list draws as the same name with no "(no. 2)". Should these be one sponsor?
3. **A seller's change can take another promise from At risk to No room, with no warning.** Acme has 28 at 1 a game, and Zest has 20 and is At risk. Clearing Acme's limit is accepted, and leaves Zest no slot in any game. Only Safe promises are protected.
4. **A new sponsor keeps the old one's script.** Change Acme to Bolt, and the booth has "Bolt" over "Brought to you by Acme." Should the form ask about the script?
5. **A limit that was meant for one sponsor can land on another.** Sam saves "Change the limit for Acme" just as Sue gives that promise to Bolt, and Bolt gets the limit. A tick or a cut is refused in that case.
6. **Disabling a producer leaves their invitations working.** Someone whom they had invited as a producer accepted afterward, and was one. The invitation is listed in People, where it can be withdrawn.
7. **On a phone, the notice of a tick covers the bottom tabs,** with its Undo over "Booth".

NOTES.md already accepts these three, which could also hurt someone:
- Logging an unlisted mention takes another promise out of Safe with no warning. Acme has 16 and is Safe, and one airing of a newer Zest in Game 1 makes it At risk.
- Anyone can take a colleague's name, and their earlier records then show it. Sam became "Lead producer".
- Swapping the two teams' names turns "Ridge ahead 1–0" into "Harbor ahead 1–0".

### What I tried
- **The built server against a model of my own,** which places one mention at a time: 32,550 random steps of every call that changes the plan, with 23 kills and restarts. The plans, the standings and the booth always agreed, no ticket worked twice, and no seller took another promise out of Safe.
- **Access:** a stranger, an announcer, a seller, a disabled producer, someone else's idempotency key, and inviting an address that has an account.
- **Old screens:** late and lost requests and replies, going offline, and another person's change, around ticks, marking the rest, Undo, results, corrections, cuts, limits and Setup. Also double clicks, and repeating a correction while the first was on its way.
- **Odd input:** formulas, quotes, markup, Arabic and invisible characters in names, the log's download, numbers such as 1e1 and 010, and dates from the year 1 to 20270.
- **Size:** 3,000 promises with the longest names and scripts, at 60 slots a game. Tonight, Plan, Promises, Log and Booth each opened in about a second or less in Chromium.

I didn't try real mail, backups, disk failures or any other browser.
