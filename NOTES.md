# Notes

## Open questions
There are none.

## Rules that always hold
Who may do what:

- Nobody sees anything without an account, and nobody gets an account without a producer's invitation.
- Only a producer sets up a series, sets its games' slots and limits, logs results, and logs or takes back an airing.
- Only sales staff enter or change a promise.
- Producers and sales staff see everything about every series, and only producers see email addresses. An announcer sees the scores and what's left to read tonight, and nothing else about any promise.

The series and the plan:

- A series ends as soon as one team has won four games. A game is called certain exactly when it's played whoever wins the games before it.
- Promises line up in the order that the server received them. In that order, each gets the earliest free slots that the limits allow, and no slot goes to two mentions.
- The plan never puts in a mention that takes a sponsor or a promise past its limit for a game, counting what has aired there and hasn't been taken back. All of a sponsor's promises share that limit, even if their spellings differ in capitals, apostrophes or spacing.
- A promise is called safe only if all its remaining mentions fit into certain games, within those limits.
- A preview is always of the figures that its form shows at that moment.

Promises:

- Nothing that sales staff do to one promise takes another out of Safe, though it may cost that promise its own standing.
- A promise never grows, and is never deleted. Each cut, change of sponsor and change of limit is recorded with who made it, and that record is never altered.
- A promise's sponsor is fixed once its first mention is logged, even if that's taken back.
- A promise is shown as plain "Delivered" only if every mention first promised has aired.
- While a series is over, sales staff can change nothing but a script, so they can't change who is short or by how much. The page offers them nothing else, and a form that's still open is refused with the reason. What's owed stays listed as short, and doesn't carry over to another series. Producers can still log and take back airings, and a corrected result that reopens the series allows everything again.

What aired:

- Mentions promised always equal those aired plus those still owed. A promise's count of aired mentions is the number in the log, and so is a game's.
- An old screen can never pay off a mention twice. A tick, a cut or a result from an old screen does what that screen said, or is refused.
- "Mark the rest aired" asks first, with the count and the game. It logs just the list that was on the screen at the press, all of it or none, exactly as ticking each mention by hand would. It's refused if the game or what's to go has changed since the press, even to the same count, or if one of those promises has had a mention logged or a new sponsor. If nothing is left to go, the question closes with a notice.
- Undo is only ever offered for the last thing that a producer pressed to log on that page, and only once that's saved. It takes back just the mentions that the press logged, all at once, and passes over any that have been taken back already.
- No game has more mentions aired than fit in it, and none counts as aired in a game that the series hasn't reached.
- The log is never rewritten. A mistake is marked as taken back, and stays in it.

## Other rules
People and series:

- There may be several producers, and any salesperson may amend any promise. People may share a name and change their own, and the log and a promise's history show their current names.
- A series can be renamed, but not deleted. Wins stay with the first or the second team, so swapping the two names swaps the score.
- A game holds up to 60 mentions, a promise is for 1 to 999, and a limit is from 1 to 60, or blank for none. Games' dates have to be in order.
- "Tonight" is the first game that has no result. A date changes no plan or standing.
- Until a series is over, its earliest game that has no result and is dated before the viewer's today is overdue, even if it isn't tonight's. Tonight, Plan, Promises, each promise's page and the New promise form warn that its slots may already be gone, with no need for a reload.
- The chance that's shown for a game treats each game before it as a coin toss, and plays no part in what's called safe.
- A producer can change a game's limit at any time, even to below what has aired.
- A producer can log any owed mention in any game that has been reached and has a free slot, even if it wasn't on that game's list or is beyond a limit.
- A correction can't remove a game that has mentions logged, until those are taken back.

Making and changing a promise:

- A promise that doesn't fit is accepted, with a warning. More mentions for a sponsor are a new promise.
- "New promise" previews the typed sponsor, mentions and limit, and takes a blank sponsor as a new one. "Change limit" previews only that promise's own standing. Neither shows a standing for text that can't be a limit, such as `0` or `1-2`.
- Until the series is over, Promises gives the certain games' open slots. If a new sponsor couldn't safely buy them all, it adds how many they could.
- A promise can be cut as far as what has aired, and a cut can't be undone. Totals go by the cut figure. A cut promise that owes nothing is "Delivered as cut", or "Withdrawn" if it was cut to nothing.
- A cut is refused if the promise's sponsor, total or aired count has changed since the form showed it. So is a change of limit if the limit has, even if it was changed back. The form stays open, and the seller can check it and send it again.
- When a change of limit or sponsor would take other promises out of Safe, the refusal names them. Nothing is saved, including a script that came with it.
- An amended promise keeps its place in line. Its history lists its cuts and its changes of sponsor and limit in order, with the old and the new, who and when. A new spelling counts as a change of sponsor. A new script, or saving the same limit, records nothing.

The screens:

- Sponsors' names stay as typed. Promises in one series that have the same sponsor, withdrawn or not, are each named with their place in line, as in "Cola (no. 3)". That goes for every screen but the booth, and Plan never breaks a line inside "(no. 3)".
- While a sponsor's name differs from the earliest on record, Promises and the promise's page add "first entered as Acme", and searching Promises finds either name.
- An At risk or No room promise adds "Held back by a limit" if a limit made it pass over a slot in which nothing has aired, and which no older promise has.
- The log's sponsor filter gathers all of a sponsor's rows, under the spelling of their oldest promise. Its download has the plain name, and ends with the column "In line".
- Leaving or reloading the page brings a question, and then a warning, only while a save is unanswered.
- Cancel and Escape discard what's been typed in a dialog. A click outside it does nothing.
- On a phone, every notice sits clear of the bottom tabs, and the page scrolls clear of it. While a dialog is open, the notices of what was saved move to the top, away from its buttons.
