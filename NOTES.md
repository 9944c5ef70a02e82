# Notes

## Open questions
There are none.

## Rules that always hold
Who may do what:

- Nobody sees anything without an account, and nobody gets an account without a producer's invitation.
- Only a producer sets up a series, says how many mentions fit in each game and how many one sponsor may have there, and logs results.
- Only a producer logs an airing, or takes one back.
- Only sales staff enter or change a promise, including its limit.
- Producers and sales staff see everything about every series. Only producers see email addresses.
- An announcer sees the scores and what's left to read tonight, and nothing else about any promise.

The series and the plan:

- A series ends as soon as one team has won four games, and no game follows that.
- A game is called certain exactly when it's played whoever wins the games before it.
- Oldest first, each promise gets the earliest free slots that the limits allow, and no slot goes to two mentions.
- The plan never puts in a mention that takes a sponsor or a promise past its limit for a game, counting what has aired.
- Spellings that differ only in capitals, apostrophes or spacing share one sponsor's limit.
- A promise is called safe only if all its remaining mentions fit into certain games, within those limits.
- A preview is always of the figures that its form shows at that moment.
- Nothing that sales staff do to one promise takes another out of Safe.
- A promise never grows, and is never deleted. Each cut is recorded, with who made it.
- A new promise joins the back of the line, and nothing is promised once a series is over.
- A promise's sponsor is fixed once its first mention is logged, even if that's taken back.
- No promise changes sponsor or limit without a record of who changed it, and that record is never altered.
- While a series is over, nothing that sales staff do changes who is short, or by how much.
- A promise is shown as plain "Delivered" only if every mention first promised has aired.

What aired:

- Mentions promised always equal those aired plus those still owed.
- A promise's count of aired mentions is the number in the log, and so is a game's.
- An old screen can never pay off a mention twice.
- A tick, marking the rest aired, a cut or a result from an old screen does what that screen said, or is refused.
- Marking the rest aired leaves the same counts, plan and standings as ticking each of those mentions by hand.
- Marking the rest aired logs all of those mentions or none.
- Undo is only ever offered for the last thing that a producer pressed to log on that page.
- No game has more mentions aired than fit in it.
- No mention counts as aired in a game that the series hasn't reached.
- The log is never rewritten. A mistake is marked as taken back, and stays in it.

## Other rules
- There may be several producers, and any salesperson may amend any promise.
- People may share a name and change their own, since the staff are few and invited. The log and a promise's history show their current names.
- "Tonight" is the first game that has no result. A date changes no plan or standing.
- While a series isn't over, its earliest game that has no result and is dated before the viewer's today is overdue, even if it isn't tonight's. Tonight, Plan, Promises, each promise's page and the New promise form warn that its slots may already be gone. The warning comes and goes without a reload.
- A promise's age is the order in which the server received it.
- Slots that are unused when a game's result is logged are lost, so a safe promise can become at risk. So can one whose games are given fewer slots or a new limit, and correcting a result or taking back an earlier game's airing can do the same. Logging or correcting what really happened needs no further warning of that.
- A producer can log any owed mention in any game that has been reached and has a free slot, even if it wasn't on that game's list or is beyond a limit. In tonight's game, that can take a slot from an older promise.
- While tonight's list has a mention to go, producers have "Mark the rest aired", which asks first, with the count and the game. It logs each such mention in tonight's game as a row of its own, with the producer and the time. Open slots stay open, and no result is logged.
- Marking the rest aired goes by the list as it was when the button was pressed. It's refused if the game or what's to go has changed since, even to the same count, or if one of those promises has had a mention logged or a new sponsor since. A change that the screen showed before the press doesn't stop it. If nothing is left to go, the question closes with a notice.
- The notice of an airing goes as soon as the producer presses to log another, or confirms marking the rest aired. The new notice comes once that's saved, unless they've pressed again by then. If it's refused, no earlier notice returns.
- A notice's Undo takes back just the mentions that it logged, all at once, and passes over any that have been taken back already.
- Leaving or reloading the page brings a question, and then a warning, only while a save is unanswered. A notice that offers Undo brings neither.
- A result can't be corrected in a way that removes a game with mentions logged, until those are taken back.
- A game may have a "Most per sponsor", and a promise a "Most per game". Each is a whole number from 1 to 60, or blank for none. What was saved before there were limits has none.
- Wherever "the same sponsor" matters, capitals and spaces around the name are ignored, the apostrophes `'`, `‘` and `’` are one, and any run of white space is one space. That goes for promises that are already saved too. Any other difference, such as a hyphen, makes another sponsor. Names stay as typed.
- A game's limit is shared by promises that have the same sponsor. A producer can change it at any time, even to below what has aired, and whatever that does to a safe promise.
- A mention that aired in a game counts toward both limits there, unless it's taken back. What a newer promise aired counts against the same sponsor's older ones too.
- Slots that a promise passes over go to newer ones, or stay open, so a newer promise can be Safe while an older one isn't.
- An At risk or No room promise adds "Held back by a limit" to its outlook if, in some game, a limit made it pass over a free slot while it had mentions left to place. A slot is free if nothing has aired in it and no older promise has it.
- The New promise preview follows the typed sponsor, mentions and limit, and takes a blank sponsor as a new one. The form that changes a limit previews that promise's own standing. Neither shows a standing for text that can't be a limit, such as `0` or `1-2`, nor says whether another promise would lose out. Only a field that's empty, or has just spaces, means no limit.
- Until the series is over, Promises gives the certain games' open slots. If a new sponsor couldn't safely buy them all, it adds how many they could.
- A change of limit keeps the promise's place, and its history has both figures, who and when. Saving the same figure records nothing. A change is refused once if the limit has changed since the form showed it, even if it was changed back.
- A change of limit or sponsor is refused if, by the plan when it arrives, another promise that's Safe would stop being so. The refusal gives their names as they stand, and nothing is saved, including a script that came with it. A promise may lose its own Safe standing.
- A promise that doesn't fit is accepted, with a warning.
- More mentions for a sponsor are a new promise, at the back of the line.
- A promise can be cut as far as what has aired, and a cut can't be undone. Totals go by the cut figure.
- A promise that has been cut and owes nothing is "Delivered as cut", with "2 aired of 5 first promised", and the status filter tells it from "Delivered". One that's cut to nothing is "Withdrawn".
- A cut is refused once if the promise's sponsor, total or aired count has changed since the form showed it.
- A promise's script can always change, and that isn't recorded.
- A change of sponsor keeps the promise's place. Its history lists each one in order with its cuts and changes of limit, with both names, who and when. A change of capitals, apostrophes or spacing counts as one.
- While a sponsor's name differs from the original, Promises and the promise's page add "first entered as Acme", and searching Promises finds either name. For a promise that was saved before changes were recorded, the original is the sponsor that it had then.
- While a series is over, the page offers no cut, and no change of sponsor or limit. A form that was opened earlier stays open, and each is refused with the reason. Producers can still log and take back airings. If a corrected result reopens the series, all three are allowed again.
- What's owed when a series ends stays listed as short, and doesn't carry over to another series.
- Promises in one series that have the same sponsor, withdrawn or not, are each named with their place in line, as "Cola (no. 3)". That goes for tonight's list with its buttons and notices, promises at risk, what's riding on tonight, Plan, the Promises table, the notice of a new promise, the promise's page and the log, and not for the booth.
- In Plan, a name never breaks inside "(no. 3)".
- The log's sponsor filter gathers all of a sponsor's rows, under the spelling of their oldest promise. Its download has each promise's plain name, and ends with the column "In line".
- A game holds up to 60 mentions, and a promise is for 1 to 999. Games' dates have to be in order.
- The chance that's shown for a game treats each game before it as a coin toss. It plays no part in what's called safe. Beside a promise at risk it names its game, as in "88% chance of Game 5".
- On a phone, every notice sits clear of the bottom tabs, and the page scrolls clear of it. While a dialog is open, the notices of what was saved move to the top, away from its buttons.
- Cancel and Escape discard what's been typed in a dialog. A click outside it does nothing.
- A series can be renamed, but not deleted. Wins stay with the first or the second team when they're renamed, so swapping the two names swaps the score.
