// What each sponsor is owed, and where it fits.
import calls
import server/backend { Tx, User }
import ../share/best_of_seven { most_games }
import ../share/book { Book, Broadcast, Entry, ShownCut }
import ../share/planner { PerGame }
import ./access { Insider }
import ./account
import ./airings
import ./state { Airing, Cut, Mentions, Promise, Script, SponsorName, Stamp, State }

pub data Wording { sponsor: SponsorName, script: Script }

// The plan is never saved, so it can't fall behind the promises, the slots or the score.
pub fn open_book(db: State, insider: Insider, series_id: Str) -> Book {
  winners = access.series(db, series_id).winners
  (promises, free) = (access.promises_in(db, insider, series_id), access.free_slots(db, series_id))
  placements = planner.plan(winners, free, promises.map(((_, promise)) => promise.owed()))
  var entries = List<Entry>()
  for i, (id, promise) in promises {
    entries.push(Entry {
      id,
      place: i + 1,
      sponsor: promise.sponsor,
      script: promise.script,
      seller: account.name_of(db, promise.made.by),
      made_at: promise.made.at,
      cuts: promise.cuts.map(cut => shown_cut(db, cut)),
      promised: promise.promised,
      aired: promise.aired,
      owed: promise.owed(),
      aired_by_game: aired_by_game(access.airings_of(db, insider, id).values()),
      placement: placements[i],
      ticket: airings.next_ticket(db, series_id, id),
    })
  }

  Book { winners, games: broadcasts(db, series_id), free, entries }
}

fn shown_cut(db: State, cut: Cut) -> ShownCut {
  ShownCut { by: account.name_of(db, cut.made.by), at: cut.made.at, from: cut.from, to: cut.to }
}

fn aired_by_game(log: [Airing]) -> PerGame {
  var aired: PerGame = [0; most_games]
  for airing in log { aired[airing.game - 1] += airing.mentions() }
  aired
}

fn broadcasts(db: State, series_id: Str) -> List<Broadcast> {
  List.filled_by(most_games, i => {
    game = access.game(db, series_id, i + 1)
    Broadcast { number: i + 1, slots: game.slots, date: game.date }
  })
}

export query all(user: User, db: State, id: Text) -> Book {
  open_book(db, access.insider(user), id)
}

// Returns the promise as it was really placed, since someone else may have just taken the slots
// that the seller's screen showed as free.
export mutation make(
  user: User,
  edit db: State,
  edit tx: Tx,
  id: Text,
  wording: Wording,
  mentions: Mentions,
) -> Entry {
  access.permit(tx.role, :sell)
  if best_of_seven.is_over(access.series(db, id).winners) {
    fail calls.invalid("This series is over, so nothing more can be promised in it.")
  }

  Wording { sponsor, script } = wording
  db.add_promise(id, tx.new_id(), Promise { sponsor, script, made: Stamp(tx), promised: mentions })
  open_book(db, access.insider(user), id).entries.last() else panic("it was just added")
}
