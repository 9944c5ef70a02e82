// What each sponsor is owed, and where it fits.
import calls
import server/backend { Tx, User }
import ../share/best_of_seven { most_games }
import ../share/book { Amendment, Book, Broadcast, Entry, NewTerms }
import ../share/planner { Demand, Limit, PerGame }
import ../share/spelling
import ./access { Insider }
import ./account
import ./airings
import ./roles { Role }
import ./sponsors
import ./state { Airing, Mentions, Promise, Script, SponsorName, Stamp, State }

pub data Wording { sponsor: SponsorName, script: Script }

// The plan is never saved, so it can't fall behind the promises, the slots or the score.
pub fn open_book(db: State, insider: Insider, series_id: Str) -> Book {
  claim succeeds == is_set_up(db, series_id)
  claim if succeeds { is_true_book(result, db, series_id) }

  winners = access.series(db, series_id).winners
  (promises, free) = (access.promises_in(db, insider, series_id), access.free_slots(db, series_id))
  limits = access.game_limits(db, series_id)
  line = sponsors.in_line(promises)
  keys = sponsors.keys_of(line)
  names = sponsors.names_by_key(line, keys)
  demands = List.filled_by(promises.size, i => {
    (id, promise) = promises[i]
    Demand {
      sponsor_key: keys[i],
      owed: promise.owed(),
      most_per_game: promise.most_per_game,
      aired: aired_by_game(access.log_of(db, insider, id)),
    }
  })

  placements = planner.plan(winners, free, limits, demands)
  var entries = List<Entry>()
  for i, (id, promise) in promises {
    invariant entries.size == i
    invariant every at, entry in entries {
      entry.place == at + 1 and is_as_saved(entry, db, series_id)
    }

    invariant every at, entry in entries {
      entry.id == promises[at].0
        and entry.demand() == demands[at]
        and entry.placement == placements[at]
    }

    invariant every at, entry in entries { entry.sponsor == line[at] and entry.name == names[at] }

    entries.push(Entry {
      id,
      place: i + 1,
      sponsor: promise.sponsor,
      sponsor_key: keys[i],
      name: names[i],
      script: promise.script,
      seller: account.name_of(db, promise.made.by),
      made_at: promise.made.at,
      first_sponsor: promise.first_sponsor(),
      first_promised: promise.first_promised(),
      amendments: amendments_of(db, promise),
      promised: promise.promised,
      aired: promise.aired,
      owed: promise.owed(),
      most_per_game: promise.most_per_game,
      aired_by_game: demands[i].aired,
      placement: placements[i],
      ticket: airings.next_ticket(db, series_id, id, promise),
    })
  }

  prove entries.map(it => it.sponsor) == line
  Book { winners, games: broadcasts(db, series_id), free, limits, entries }
}

pub spec fn is_set_up(db: State, series_id: Str) -> Bool {
  db.series.row(series_id) is not none
    and (every number in 1..=7 { db.games.row((series_id, number)) is not none })
}

// The book has what's saved, and each promise has the placement that follows from that.
pub spec fn is_true_book(book: Book, db: State, series_id: Str) -> Bool {
  has_saved_games(book, db, series_id)
    and has_saved_promises(book.entries, db, series_id)
    and has_true_names(book.entries)
    and book.is_planned()
}

// The score and the limits are the saved ones, and a game's free slots are those that haven't
// aired.
spec fn has_saved_games(book: Book, db: State, series_id: Str) -> Bool {
  db.series.row(series_id)?.winners == book.winners
    and book.games.size == 7
    and (every i in 0..7 {
      db.games.row((series_id, i + 1)) is some(game)
        and book.free[i] == game.slots - game.aired
        and book.limits[i] == game.most_per_sponsor
        and book.games[i] == Broadcast { number: i + 1, slots: game.slots, date: game.date }
    })
}

// Each of the series' promises is there once, in the order of their ids, and no other is.
spec fn has_saved_promises(entries: [Entry], db: State, series_id: Str) -> Bool {
  (every i, entry in entries { entry.place == i + 1 and is_as_saved(entry, db, series_id) })
    and (every i in 1..entries.size { entries[i - 1].id < entries[i].id })
    and (every id: Text {
      db.promises.row((series_id, id)) is none or (any entry in entries { entry.id == id })
    })
}

// A promise's name has its place in line exactly when another of them has the same sponsor.
spec fn has_true_names(entries: [Entry]) -> Bool {
  line = entries.map(it => it.sponsor)
  every i, entry in entries { entry.name == sponsors.name_at(line, i) }
}

spec fn is_as_saved(entry: Entry, db: State, series_id: Str) -> Bool {
  promise = db.promise(series_id, entry.id) else return false
  entry.sponsor == promise.sponsor
    and entry.sponsor_key == spelling.key_of(promise.sponsor)
    and entry.script == promise.script
    and entry.first_sponsor == promise.first_sponsor()
    and entry.first_promised == promise.first_promised()
    and entry.promised == promise.promised
    and entry.aired == promise.aired
    and entry.owed == promise.promised - promise.aired
    and entry.most_per_game == promise.most_per_game
    and is_as_logged(entry.aired_by_game, db.airings.all().under(entry.id).values())
    and entry.ticket.series_id == series_id
    and entry.ticket.promise_id == entry.id
    and airings.is_current(db, entry.ticket)
}

fn amendments_of(db: State, promise: Promise) -> List<Amendment> {
  var amendments = promise.cuts.map(cut => amendment(db, cut.made, :cut(cut.from, cut.to)))
  for changes_before, change in promise.sponsor_changes {
    shown = amendment(db, change.made, :sponsor(change.from, change.to))
    amendments.insert(change.cuts_before + changes_before, shown)
  }

  for changes_before, change in promise.limit_changes {
    shown = amendment(db, change.made, :limit(change.from, change.to))
    amendments.insert(change.others_before + changes_before, shown)
  }

  amendments
}

fn amendment(db: State, made: Stamp, take terms: NewTerms) -> Amendment {
  Amendment { by: account.name_of(db, made.by), at: made.at, terms }
}

spec fn is_as_logged(aired: PerGame, log: [Airing]) -> Bool {
  every i in 0..7 {
    aired[i] == log.count(it => it.game == i + 1 and it.taken_back is none)
  }
}

fn aired_by_game(log: [Airing]) -> PerGame {
  claim is_as_logged(result, log)

  var aired: PerGame = [0; most_games]
  for airing in log { aired[airing.game - 1] += airing.mentions() }
  aired
}

fn broadcasts(db: State, series_id: Str) -> List<Broadcast> {
  List.filled_by(most_games, i => {
    game = access.game(db, series_id, i + 1)
    Broadcast { number: i + 1, slots: game.slots, date: game.date }
  })
}

export query all(user: User, db: State, id: Text) -> Book {
  claim succeeds
    == ((user.role == Role.producer.rank or user.role == Role.sales.rank) and is_set_up(db, id))
  claim if succeeds { is_true_book(result, db, id) }

  open_book(db, access.insider(user), id)
}

// Returns the promise as it was really placed, since someone else may have just taken the slots
// that the seller's screen showed as free.
export mutation make(
  user: User,
  edit db: State,
  edit tx: Tx,
  id: Text,
  wording: Wording,
  mentions: Mentions,
  most_per_game: Limit?,
) -> Entry {
  // Sales staff can promise until the series is over, whether or not it fits.
  claim if user.role == (old tx).role {
    succeeds
      == (user.role == Role.sales.rank
        and is_set_up(old db, id)
        and (old db).series.row(id) is some(series)
        and not best_of_seven.is_over(series.winners))
  }

  // One promise is added, as it was entered and under the caller's name, and the reply is that one.
  claim if succeeds {
    (old db).promises.row((id, result.id)) is none
      and db.promise(id, result.id) == Promise {
        sponsor: wording.sponsor,
        script: wording.script,
        made: Stamp(old tx),
        promised: mentions,
        most_per_game,
      }
      and db.differs_only_in_promise(old db, id, result.id)
  }

  claim if succeeds {
    any true_book: Book {
      is_true_book(true_book, db, id) and true_book.entries.has(result)
    }
  }

  access.permit(tx.role, :sell)
  if best_of_seven.is_over(access.series(db, id).winners) {
    fail calls.invalid("This series is over, so nothing more can be promised in it.")
  }

  Wording { sponsor, script } = wording
  promise_id = tx.new_id()
  db.add_promise(id, promise_id, Promise {
    sponsor,
    script,
    made: Stamp(tx),
    promised: mentions,
    most_per_game,
  })

  opened = open_book(db, access.insider(user), id)
  made = opened.entries.last_where(entry => entry.id == promise_id) else panic("it was just added")
  prove is_true_book(opened, db, id) and opened.entries.has(made)
  made
}
