// Who may see and do what. Queries get their rows from here, and mutations ask here first.
import calls
import server/backend { User }
import server/private_rows { Reader }
import ../share/book { Book }
import ./books
import ./booth { Read }
import ./roles { Role }
import ./state { Airing, Game, Promise, Series, State }

pub type Action = produce | sell | see_promises

// The first row that matches wins.
table may(role: Role, action: Action) -> Bool {
  :producer           | :produce      => true
  :sales              | :sell         => true
  :producer or :sales | :see_promises => true
  _                   | _             => false
}

table refusal(action: Action) -> Str {
  :produce      => "Only a producer can do that."
  :sell         => "Only sales staff can enter or change a promise."
  :see_promises => "Only producers and sales staff can see the promises."
}

pub fn allowed(user: User) -> List<Action> {
  Action.all.filter(action => may(roles.with_rank(user.role), action))
}

pub fn permit(rank: Int, action: Action) {
  if not may(roles.with_rank(rank), action) { fail calls.forbidden(refusal(action)) }
}

// Everyone who is signed in may see every series. They come newest first, with their ids.
pub fn all_series(db: State) -> List<(Text, Series)> { db.series.all().reversed().to_list() }

pub fn series(db: State, id: Str) -> Series {
  db.series.get(id) else fail calls.not_found("There's no such series.")
}

pub fn game(db: State, series_id: Str, number: Int) -> Game {
  db.games.get((series_id, number)) else fail calls.not_found("There's no such series.")
}

// ## Promises

// A caller who may see the promises. Only this module can make one, so no query can skip the check.
pub check Insider { reader: Reader } where reader.owner == state.insiders

pub fn insider(user: User) -> Insider {
  claim succeeds == (user.role == Role.producer.rank or user.role == Role.sales.rank)

  permit(user.role, :see_promises)
  Insider { reader: private_rows.read_as(state.insiders) }
}

// A series' promises with their ids, oldest first.
pub fn promises_in(db: State, who: Insider, series_id: Str) -> List<(Text, Promise)> {
  claim every (id, promise) in result { db.promise(series_id, id) == promise }
  claim every i in 1..result.size { result[i - 1].0 < result[i].0 }
  claim every id: Text {
    db.promises.row((series_id, id)) is none or (any it in result { it.0 == id })
  }

  rows = db.promises.all().under(series_id).to_list()
  rows.map(((key, stored)) => {
    (key.1, stored.read(who.reader) else panic("every promise is the insiders'"))
  })
}

pub fn promise(db: State, who: Insider, series_id: Str, id: Str) -> Promise {
  stored = db.promises.get((series_id, id)) else fail calls.not_found("There's no such promise.")
  stored.read(who.reader) else panic("every promise is the insiders'")
}

// A promise's rows in the log, in order. `State.invariants` sees to it that they're numbered from 1
// with no gaps, so a row's ticket number is its position plus one.
pub fn log_of(db: State, _who: Insider, promise_id: Str) -> List<Airing> {
  db.airings.all().under(promise_id).values()
}

// ## The booth

// Everyone who is signed in may see this much of the promises. The Insider never leaves here.
pub fn tonights_reads(db: State, series_id: Str) -> List<Read> {
  claim if succeeds {
    every line in result { line.times > 0 }
  }

  // It's tonight's part of the true plan, and nothing else.
  claim if succeeds {
    any true_book: Book {
      books.is_true_book(true_book, db, series_id) and booth.is_tonights_list(result, true_book)
    }
  }

  // Whether it's refused doesn't depend on any promise.
  claim succeeds == books.is_set_up(db, series_id)

  book = books.open_book(db, Insider { reader: private_rows.read_as(state.insiders) }, series_id)
  booth.reads_in(book)
}
