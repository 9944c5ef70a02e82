// Listing a series' promises, and making a new one.
import calls
import server/backend { Tx, User }
import ../share/best_of_seven
import ../share/book { Book, Entry }
import ../share/planner { Limit }
import ./access
import ./books { is_set_up, is_true_book, open_book }
import ./roles { Role }
import ./state { Mentions, Promise, Script, SponsorName, Stamp, State }

pub data Wording { sponsor: SponsorName, script: Script }

export query all(user: User, db: State, id: Text) -> Book {
  claim succeeds
    == ((user.role == Role.producer.rank or user.role == Role.sales.rank) and is_set_up(db, id))
  claim if succeeds { is_true_book(result, db, id) }

  open_book(db, access.insider(user), id)
}

// Returns the promise as it was really placed, since someone else may have just taken the slots
// that the seller's screen showed as free.
export mutation make(
  user: User,
  edit db: State,
  edit tx: Tx,
  id: Text,
  wording: Wording,
  mentions: Mentions,
  most_per_game: Limit?,
) -> Entry {
  // Sales staff can promise until the series is over, whether or not it fits.
  claim if user.role == (old tx).role {
    succeeds
      == (user.role == Role.sales.rank
        and is_set_up(old db, id)
        and (old db).series.row(id) is some(series)
        and not best_of_seven.is_over(series.winners))
  }

  // One promise is added, as it was entered and under the caller's name, and the reply is that one.
  claim if succeeds {
    (old db).promises.row((id, result.id)) is none
      and db.promise(id, result.id) == Promise {
        sponsor: wording.sponsor,
        script: wording.script,
        made: Stamp(old tx),
        promised: mentions,
        most_per_game,
      }
      and db.differs_only_in_promise(old db, id, result.id)
  }

  claim if succeeds {
    any true_book: Book {
      is_true_book(true_book, db, id) and true_book.entries.has(result)
    }
  }

  access.permit(tx.role, :sell)
  if best_of_seven.is_over(access.series(db, id).winners) {
    fail calls.invalid("This series is over, so nothing more can be promised in it.")
  }

  Wording { sponsor, script } = wording
  promise_id = tx.new_id()
  db.add_promise(id, promise_id, Promise {
    sponsor,
    script,
    made: Stamp(tx),
    promised: mentions,
    most_per_game,
  })

  opened = open_book(db, access.insider(user), id)
  opened.entries.last_where(entry => entry.id == promise_id) else panic("it was just added")
}
