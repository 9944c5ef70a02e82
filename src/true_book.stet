// What a book has to hold. This is kept apart from the code that builds one, however alike they
// look, so that one slip can't change both.
part of books

pub spec fn is_set_up(db: State, series_id: Str) -> Bool {
  db.series.row(series_id) is not none
    and (every number in 1..=7 { db.games.row((series_id, number)) is not none })
}

// The book has what's saved, and each promise has the placement that follows from that.
pub spec fn is_true_book(book: Book, db: State, series_id: Str) -> Bool {
  has_saved_games(book, db, series_id)
    and has_saved_promises(book.entries, db, series_id)
    and has_true_names(book.entries)
    and book.is_planned()
}

// The score and the limits are the saved ones, and a game's free slots are those that haven't
// aired.
spec fn has_saved_games(book: Book, db: State, series_id: Str) -> Bool {
  db.series.row(series_id)?.winners == book.winners
    and book.games.size == 7
    and (every i in 0..7 {
      db.games.row((series_id, i + 1)) is some(game)
        and book.free[i] == game.slots - game.aired
        and book.limits[i] == game.most_per_sponsor
        and book.games[i] == Broadcast { number: i + 1, slots: game.slots, date: game.date }
    })
}

// Each of the series' promises is there once, in the order of their ids, and no other is.
spec fn has_saved_promises(entries: [Entry], db: State, series_id: Str) -> Bool {
  (every i, entry in entries { entry.place == i + 1 and is_as_saved(entry, db, series_id) })
    and (every i in 1..entries.size { entries[i - 1].id < entries[i].id })
    and (every id: Text {
      db.promises.row((series_id, id)) is none or (any entry in entries { entry.id == id })
    })
}

// A promise's name has its place in line exactly when another of them has the same sponsor.
spec fn has_true_names(entries: [Entry]) -> Bool {
  line = entries.map(it => it.sponsor)
  every i, entry in entries { entry.name == sponsors.name_at(line, i) }
}

spec fn is_as_saved(entry: Entry, db: State, series_id: Str) -> Bool {
  promise = db.promise(series_id, entry.id) else return false
  entry.sponsor == promise.sponsor
    and entry.sponsor_key == spelling.key_of(promise.sponsor)
    and entry.script == promise.script
    and entry.first_sponsor == promise.first_sponsor()
    and entry.first_promised == promise.first_promised()
    and entry.promised == promise.promised
    and entry.aired == promise.aired
    and entry.owed == promise.promised - promise.aired
    and entry.most_per_game == promise.most_per_game
    and is_as_logged(entry.aired_by_game, db.airings.all().under(entry.id).values())
    and entry.ticket.series_id == series_id
    and entry.ticket.promise_id == entry.id
    and airings.is_current(db, entry.ticket)
}

spec fn is_as_logged(aired: PerGame, log: [Airing]) -> Bool {
  every i in 0..7 {
    aired[i] == log.count(it => it.game == i + 1 and it.taken_back is none)
  }
}
