# Notes

## Open questions
Each says what the app does for now.

- **Should the Promises table say "Cola (no. 3)" too?** It doesn't, and nor does the notice of a new promise, since the owner's list of places leaves them out. The table has an "In line" column, but a phone hides that.

## Rules that always hold
Who may do what:

- Nobody sees anything without an account, and nobody gets an account without a producer's invitation.
- Only a producer sets up a series, says how many mentions fit in each game, and logs results.
- Only a producer logs an airing, or takes one back.
- Only sales staff enter or change a promise.
- Producers and sales staff see everything about every series. Only producers see email addresses.
- An announcer sees the scores and what's left to read tonight, and nothing else about any promise.

The series and the plan:

- A series ends as soon as one team has won four games, and no game follows that.
- A game is called certain exactly when it's played whoever wins the games before it.
- The oldest promise gets the earliest free slots, and no slot goes to two mentions.
- A promise is called safe only if all its remaining mentions fit into certain games.
- A promise never grows, and is never deleted. Each cut is recorded, with who made it.
- A new promise joins the back of the line, and nothing is promised once a series is over.
- A promise's sponsor is fixed once its first mention is logged, even if that's taken back.
- No promise changes sponsor without a record of who changed it, and that record is never altered.
- While a series is over, nothing that sales staff do changes who is short, or by how much.
- A promise is shown as plain "Delivered" only if every mention first promised has aired.

What aired:

- Mentions promised always equal those aired plus those still owed.
- A promise's count of aired mentions is the number in the log, and so is a game's.
- An old screen can never pay off a mention twice.
- A tick, a cut or a result from an old screen does what that screen said, or is refused.
- No game has more mentions aired than fit in it.
- No mention counts as aired in a game that the series hasn't reached.
- The log is never rewritten. A mistake is marked as taken back, and stays in it.

## Other rules
- There may be several producers, and any salesperson may amend any promise.
- People may share a name and change their own, since the staff are few and invited. The log and a promise's history show their current names.
- "Tonight" is the first game that has no result. A date changes no plan or standing.
- While a series isn't over, its earliest game that has no result and is dated before the viewer's today is overdue, even if it isn't tonight's. Tonight, Plan, Promises, each promise's page and the New promise form warn that its slots may already be gone. The warning comes and goes without a reload.
- A promise's age is the order in which the server received it.
- Slots that are unused when a game's result is logged are lost, so a safe promise can become at risk. So can one whose games are given fewer slots, and correcting a result or taking back an earlier game's airing can do the same. Logging or correcting what really happened needs no further warning of that.
- A producer can log any owed mention in any game that has been reached and has a free slot, even if it wasn't on that game's list. In tonight's game, that takes a slot from an older promise.
- A result can't be corrected in a way that removes a game with mentions logged, until those are taken back.
- A promise that doesn't fit is accepted, with a warning.
- More mentions for a sponsor are a new promise, at the back of the line.
- A promise can be cut as far as what has aired, and a cut can't be undone. Totals go by the cut figure.
- A promise that has been cut and owes nothing is "Delivered as cut", with "2 aired of 5 first promised", and the status filter tells it from "Delivered". One that's cut to nothing is "Withdrawn".
- A cut is refused once if the promise's sponsor, total or aired count has changed since the form showed it.
- A promise's script can always change, and that isn't recorded.
- A change of sponsor keeps the promise's place. Its history lists each one in order with its cuts, with both names, who and when. A change of capitals counts as one.
- While a sponsor's name differs from the original, Promises and the promise's page add "first entered as Acme", and searching Promises finds either name. For a promise that was saved before changes were recorded, the original is the sponsor that it had then.
- While a series is over, the page offers no cut or change of sponsor. A form that was opened earlier stays open, and either is refused with the reason. Producers can still log and take back airings. If a corrected result reopens the series, both are allowed again.
- What's owed when a series ends stays listed as short, and doesn't carry over to another series.
- Promises in one series that have the same sponsor, withdrawn or not, are each named with their place in line, as "Cola (no. 3)". Capitals and spaces around the name are ignored. That goes for tonight's list with its buttons and notices, promises at risk, what's riding on tonight, Plan, the promise's page and the log, and not for the booth.
- The log's sponsor filter gathers all of a sponsor's rows, under the spelling of their oldest promise. Its download has each promise's plain name, and ends with the column "In line".
- A game holds up to 60 mentions, and a promise is for 1 to 999. Games' dates have to be in order.
- The chance that's shown for a game treats each game before it as a coin toss. It plays no part in what's called safe. Beside a promise at risk it names its game, as in "88% chance of Game 5".
- Cancel and Escape discard what's been typed in a dialog. A click outside it does nothing.
- A series can be renamed, but not deleted. Wins stay with the first or the second team when they're renamed, so swapping the two names swaps the score.
