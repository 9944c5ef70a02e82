// Logging the mentions that went on the air, and taking back a mistake.
import calls { Seen }
import server/backend { Tx, User }
import ../share/best_of_seven { GameNumber, games_reached }
import ../share/book { Book, Ticket }
import ./access { Insider }
import ./account
import ./books { is_true_book, open_book }
import ./roles { Role }
import ./sponsors
import ./state { Airing, Game, Promise, Stamp, State }

pub data LoggedAiring {
  promise_id: Text,
  number: Int,
  place: Int,  // This, `sponsor` and `name` are as in the promise's `Entry`.
  sponsor: Text,
  name: Text,
  filed_under: Text,  // The same for all of a sponsor's rows, however each promise spells it.
  game: Int,
  at: Moment,
  by: Text,
  taken_back_by: Text?,
}

// Gives the newest first.
export query all(user: User, db: State, id: Text) -> List<LoggedAiring> {
  insider = access.insider(user)
  promises = access.promises_in(db, insider, id)
  namings = sponsors.name_promises(promises)
  spellings = sponsors.first_spellings(namings)
  var logged = List<LoggedAiring>()
  for i, (promise_id, promise) in promises {
    for earlier, airing in access.log_of(db, insider, promise_id) {
      logged.push(LoggedAiring {
        promise_id,
        number: earlier + 1,
        place: i + 1,
        sponsor: promise.sponsor,
        name: namings[i].name,
        filed_under: spellings[i],
        game: airing.game,
        at: airing.logged.at,
        by: account.name_of(db, airing.logged.by),
        taken_back_by: airing.taken_back.map(stamp => Text(account.name_of(db, stamp.by))),
      })
    }
  }

  logged.sorted_by(airing => airing.at).reversed()
}

pub fn next_ticket(db: State, series_id: Str, promise_id: Str, promise: Promise) -> Ticket {
  proved require db.promise(series_id, promise_id) == promise
  claim succeeds == (db.series.row(series_id) is not none)
  claim if succeeds {
    result.series_id == series_id and result.promise_id == promise_id and is_current(db, result)
  }

  Ticket {
    series_id,
    promise_id,
    number: db.airings.count_under(promise_id) + 1,
    sponsor: promise.sponsor,
    tonight: best_of_seven.tonight(access.series(db, series_id).winners),
  }
}

// It's the ticket that a screen opened now would get.
pub spec fn is_current(db: State, ticket: Ticket) -> Bool {
  series = db.series.row(ticket.series_id) else return false
  ticket.number == db.airings.count_in(:under(ticket.promise_id)) + 1
    and db.promise(ticket.series_id, ticket.promise_id)?.sponsor == ticket.sponsor
    and ticket.tonight == best_of_seven.tonight(series.winners)
}

// So a screen that's up to date is never told that its mention was logged already.
pub proof fn current_tickets_are_unused(db: State, ticket: Ticket) {
  require db.has_numbered_log() and is_current(db, ticket)
  claim db.airings.row((ticket.promise_id, ticket.number)) is none
}

// The mention needn't have been on the game's list, since the log is for what really happened.
export mutation log(user: User, edit db: State, edit tx: Tx, seen: Seen<Ticket>, game: GameNumber) {
  // A ticket only works if it has no row in the log, and then it gets one. No row ever leaves the
  // log (`State.rules`), so no ticket works twice.
  claim if succeeds {
    (old db).airings.row((seen.value.promise_id, seen.value.number)) is none
      and db.airings.row((seen.value.promise_id, seen.value.number)) is not none
  }

  // That row is for the ticket's promise and this game, and it pays off exactly one mention.
  spec ticket = seen.value
  spec row = Airing {
    series_id: ticket.series_id,
    promise_id: ticket.promise_id,
    game,
    logged: Stamp(old tx),
  }

  claim if succeeds {
    is_only_change(old db, db, (ticket.promise_id, ticket.number), row, paid: 1)
  }

  // No sponsor is logged as having aired when it's another's mention that was ticked.
  claim if succeeds {
    db.promise(ticket.series_id, ticket.promise_id)?.sponsor == ticket.sponsor
  }

  // A producer's good ticket is accepted, and nothing else is.
  claim if user.role == (old tx).role {
    succeeds == (user.role == Role.producer.rank and is_good(old db, ticket, game))
  }

  access.permit(tx.role, :produce)
  Ticket { series_id, promise_id, number, .. } = seen.value
  promise = access.promise(db, access.insider(user), series_id, promise_id)
  if db.airings.has((promise_id, number)) {
    fail calls.invalid("That mention has been logged already, so it wasn't counted again.")
  }

  change: Text = if promise.sponsor != seen.value.sponsor {
    name = promise_name(db, access.insider(user), series_id, promise_id)
    "That promise is now to {name}. Check whose mention aired."
  } else {
    "The score has changed since you saw it. Check which game this aired in."
  }

  seen.check_unchanged(next_ticket(db, series_id, promise_id, promise), message: change)

  if promise.owed() == 0 { fail calls.invalid("Nothing more is owed on that promise.") }
  broadcast = game_with_room(db, series_id, game)
  db.airings.insert((promise_id, number), Airing { series_id, promise_id, game, logged: Stamp(tx) })
  db.put_promise(series_id, promise_id, Promise { ..promise, aired: promise.aired + 1 })
  db.games.put((series_id, game), Game { ..broadcast, aired: broadcast.aired + 1 })
}

fn promise_name(db: State, insider: Insider, series_id: Str, id: Str) -> Text {
  promises = access.promises_in(db, insider, series_id)
  at = promises.find_where(it => it.0 == id) else panic("the caller has just read it")
  sponsors.name_promises(promises)[at].name
}

// The ticket is unused and current, something is owed, and the game is reached and has room.
spec fn is_good(db: State, ticket: Ticket, game: GameNumber) -> Bool {
  series = db.series.row(ticket.series_id) else return false
  promise = db.promise(ticket.series_id, ticket.promise_id) else return false
  broadcast = db.games.row((ticket.series_id, game)) else return false
  db.airings.row((ticket.promise_id, ticket.number)) is none
    and is_current(db, ticket)
    and promise.aired < promise.promised
    and game <= games_reached(series.winners)
    and broadcast.aired < broadcast.slots
}

// The log has `row` at `key`, its promise and its game have each aired `paid` more, and all else is
// as it was.
spec fn is_only_change(was: State, now: State, key: (Text, Int), row: Airing, paid: Int) -> Bool {
  old_promise = was.promise(row.series_id, row.promise_id) else return false
  promise = now.promise(row.series_id, row.promise_id) else return false
  old_game = was.games.row((row.series_id, row.game)) else return false
  game = now.games.row((row.series_id, row.game)) else return false
  now.airings.row(key) == row
    and promise.aired == old_promise.aired + paid
    and game.aired == old_game.aired + paid
    and state.has_same_terms(old_promise, promise)
    and (game.slots, game.date) == (old_game.slots, old_game.date)
    and game.most_per_sponsor == old_game.most_per_sponsor
    and now.airings.differs_only_at(was.airings, key)
    and now.promises.differs_only_at(was.promises, (row.series_id, row.promise_id))
    and now.games.differs_only_at(was.games, (row.series_id, row.game))
    and identical(now.series, was.series)
    and identical(now.names, was.names)
}

fn game_with_room(db: State, series_id: Str, number: GameNumber) -> Game {
  if number > games_reached(access.series(db, series_id).winners) {
    fail calls.invalid("The series hasn't reached Game {number}.")
  }

  game = access.game(db, series_id, number)
  if game.aired == game.slots {
    fail calls.invalid("Game {number} is full. If more really aired, give it more room in Setup.")
  }

  game
}

// Ticks each mention that's still to go on tonight's list. That's one change to the store, so all
// of them are saved or none is.
export mutation log_rest(
  user: User,
  edit db: State,
  edit tx: Tx,
  id: Text,
  seen: Seen<List<Ticket>>,
) {
  // What the screen showed is all that the true plan has to go tonight.
  claim if succeeds {
    any true_book: Book {
      is_true_book(true_book, old db, id) and true_book.has_to_go(seen.value)
    }
  }

  // Each of those is logged in tonight's game, just as by a tick, and nothing else changes.
  claim if succeeds {
    (old tx).role == Role.producer.rank
      and (every ticket in seen.value { ticket.series_id == id })
      and (old db).series.row(id) is some(series)
      and best_of_seven.tonight(series.winners) is some(tonight)
      and has_only_logged(old db, db, seen.value, tonight, Stamp(old tx))
  }

  access.permit(tx.role, :produce)
  opened = open_book(db, access.insider(user), id)
  game = best_of_seven.tonight(opened.winners)
    else fail calls.invalid("This series is over, so nothing was logged.")
  seen.check_unchanged(
    opened.tickets_to_go(),
    message: "The list has changed since you saw it, so nothing was logged. Check what's to go.",
  )

  spec was = db
  for done, ticket in seen.value {
    invariant has_only_logged(was, db, seen.value[..done], game, Stamp(tx))
    invariant if was.has_numbered_log() { db.has_numbered_log() }

    log(user, edit db, edit tx, Seen.of(ticket), game)
  }
}

// Each ticket was unused and has a row of its own, which paid off one mention and took one slot.
spec fn has_only_logged(
  was: State,
  now: State,
  tickets: [Ticket],
  game: GameNumber,
  logged: Stamp,
) -> Bool {
  (every it in tickets {
    was.airings.row((it.promise_id, it.number)) is none
      and now.airings.row((it.promise_id, it.number))
        == Airing { series_id: it.series_id, promise_id: it.promise_id, game, logged }
  })
    and (every key: (Text, Int) {
      now.airings.row(key) == was.airings.row(key)
        or (any it in tickets { (it.promise_id, it.number) == key })
    })
    and (every key: (Text, Text) {
      paid = tickets.count(it => (it.series_id, it.promise_id) == key)
      now.promise(key.0, key.1)
        == was.promise(key.0, key.1).map(it => Promise { ..it, aired: it.aired + paid })
    })
    and (every key: (Text, Int) {
      taken = tickets.count(it => (it.series_id, Int(game)) == key)
      now.games.row(key) == was.games.row(key).map(it => Game { ..it, aired: it.aired + taken })
    })
    and identical(now.series, was.series)
    and identical(now.names, was.names)
}

// The mention is owed again. Taking it back a second time changes nothing.
export mutation take_back(user: User, edit db: State, edit tx: Tx, promise_id: Text, number: Int) {
  // The row is marked, and just that one mention goes back to its promise and its game.
  spec logged = (old db).airings.row((promise_id, number))
  claim if succeeds and logged is some(row) {
    if row.taken_back is none {
      is_only_change(
        old db,
        db,
        (promise_id, number),
        Airing { ..row, taken_back: Stamp(old tx) },
        paid: -1,
      )
    } else {
      identical(db, old db)
    }
  }

  // A producer can take back any row whose promise and game exist, even once the series is over.
  claim if succeeds { (old tx).role == Role.producer.rank and logged is not none }
  claim if user.role == (old tx).role == Role.producer.rank and logged is some(row) {
    succeeds
      or (old db).promise(row.series_id, row.promise_id) is none
      or (old db).games.row((row.series_id, row.game)) is none
  }

  access.permit(tx.role, :produce)
  airing = db.airings.get((promise_id, number)) else fail calls.not_found("That isn't in the log.")
  if airing.taken_back is not none { return }

  promise = access.promise(db, access.insider(user), airing.series_id, airing.promise_id)
  broadcast = access.game(db, airing.series_id, airing.game)
  db.put_promise(airing.series_id, airing.promise_id, Promise {
    ..promise,
    aired: promise.aired - 1,
  })

  db.games.put((airing.series_id, airing.game), Game { ..broadcast, aired: broadcast.aired - 1 })
  db.airings.put((promise_id, number), Airing { ..airing, taken_back: Stamp(tx) })
}

// Takes back the mentions that these tickets logged, in one change.
export mutation undo(user: User, edit db: State, edit tx: Tx, tickets: List<Ticket>) {
  // Each of their rows is marked, unless it was already, and no other row is touched.
  claim if succeeds { has_only_taken_back(old db, db, tickets, Stamp(old tx)) }

  access.permit(tx.role, :produce)
  spec was = db
  for done, ticket in tickets {
    invariant has_only_taken_back(was, db, tickets[..done], Stamp(tx))

    take_back(user, edit db, edit tx, ticket.promise_id, ticket.number)
  }
}

spec fn has_only_taken_back(was: State, now: State, tickets: [Ticket], stamp: Stamp) -> Bool {
  every key: (Text, Int) {
    if any it in tickets { (it.promise_id, it.number) == key } {
      was.airings.row(key) is some(row)
        and now.airings.row(key) == Airing { ..row, taken_back: row.taken_back else stamp }
    } else {
      now.airings.row(key) == was.airings.row(key)
    }
  }
}
