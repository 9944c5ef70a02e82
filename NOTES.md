# Notes

## Open questions
The brief doesn't settle these. Each says what the app does for now.

These five can mislead a sponsor or the crew, and every proof allows them, so **the owner should answer them before a release:**

- **May a promise be given to a different sponsor?** Yes, until its first mention is logged, even after the series, since the app can't tell that from correcting a typo. So a seller can put a new sponsor in an old promise's place in line, and nothing shows that the first was ever promised anything. Each change of sponsor could be recorded as a cut is, or be refused so that a mistake has to be withdrawn.
- **Is a promise that's cut to what has aired "Delivered"?** Yes, even after the series, when it also leaves the list of those that fell short. Only its own page shows the cut. It could show as "Cut short", or cuts could stop with the series.
- **Can a promise be safe on a game whose date has passed?** Yes, until its result is logged. Only the Tonight screen says that one is overdue, so a seller may promise slots in last night's game. That warning could be shown wherever a promise is called safe.
- **How should two promises to one sponsor be told apart?** Tonight's list, the log and what's riding on tonight give only the name. So "Made safe: Cola" can be about one promise while Cola's other has no room. They could give each one's place in line too.
- **May two people have the same name?** Yes, and anyone can change their own. The log and a promise's history keep the account but show its current name, so a seller's cut can be made to look like a colleague's. Names could be unique, or set only by producers.

And the rest:

- **Should anything warn before a safe promise loses its slots?** Only Setup does, and "Log the result" while the list is unfinished. Logging a mention that wasn't on the list, taking back an earlier game's airing and correcting a result don't. The plan is right again at once, but nobody tells the seller.
- **Can a promise grow?** No. It would keep its place in line and could push a newer, safe promise out of the certain games. More mentions for a sponsor are a new promise, at the back.
- **Is there only one producer?** There can be several, so that someone can cover a night. Producers are in charge of accounts too.
- **Can one salesperson change another's promise?** Yes, so that none is stuck when its seller is away. Each cut records who made it.
- **What becomes of mentions still owed when a series ends?** They stay owed and are listed as short. They don't carry over to another series.

## Rules that always hold
Who may do what:

- Nobody sees anything without an account, and nobody gets an account without a producer's invitation.
- Only a producer sets up a series, says how many mentions fit in each game, and logs results.
- Only a producer logs an airing, or takes one back.
- Only sales staff enter or change a promise.
- Producers and sales staff see everything about every series. Only producers see email addresses.
- An announcer sees the scores and what's left to read tonight, and nothing else about any promise.

The series and the plan:

- A series ends as soon as one team has won four games, and no game follows that.
- A game is called certain exactly when it's played whoever wins the games before it.
- The oldest promise gets the earliest free slots, and no slot goes to two mentions.
- A promise is called safe only if all its remaining mentions fit into certain games.
- A promise never grows, and is never deleted. Each cut is recorded, with who made it.
- A new promise joins the back of the line, and nothing is promised once a series is over.
- A promise's sponsor is fixed once its first mention is logged, even if that's taken back.

What aired:

- Mentions promised always equal those aired plus those still owed.
- A promise's count of aired mentions is the number in the log, and so is a game's.
- An old screen can never pay off a mention twice.
- A tick, a cut or a result from an old screen does what that screen said, or is refused.
- No game has more mentions aired than fit in it.
- No mention counts as aired in a game that the series hasn't reached.
- The log is never rewritten. A mistake is marked as taken back, and stays in it.

## Other rules
- "Tonight" is the first game that has no result. A date is only a label, and its passing changes no plan.
- A promise's age is the order in which the server received it.
- Slots that are unused when a game's result is logged are lost, so a safe promise can become at risk. So can one whose games are given fewer slots, and correcting a result or taking back an earlier game's airing can do the same.
- A producer can log any owed mention in any game that has been reached and has a free slot, even if it wasn't on that game's list. In tonight's game, that takes a slot from an older promise.
- A result can't be corrected in a way that removes a game with mentions logged, until those are taken back.
- A promise that doesn't fit is accepted, with a warning.
- A promise can be cut as far as what has aired, even after the series, and a cut can't be undone. One that's cut to nothing shows as withdrawn.
- A cut is refused once if the promise's sponsor, total or aired count has changed since the form showed it.
- A promise's script can always change, and its sponsor can be corrected until it's fixed.
- A game holds up to 60 mentions, and a promise is for 1 to 999. Games' dates have to be in order.
- The chance that's shown for a game treats each game before it as a coin toss. It plays no part in what's called safe.
- Cancel and Escape discard what's been typed in a dialog. A click outside it does nothing.
- A series can be renamed, but not deleted. Wins stay with the first or the second team when they're renamed, so swapping the two names swaps the score.
