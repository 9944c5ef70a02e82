// Builds a series' book from what's saved. true_book.stet says what that has to come to.
part true_book

import ../share/best_of_seven { most_games }
import ../share/book { Amendment, Book, Broadcast, Entry, NewTerms }
import ../share/planner { Demand, GameLimits, PerGame }
import ../share/spelling
import ./access { Insider }
import ./account
import ./airings
import ./sponsors
import ./state { Airing, Game, Promise, Stamp, State }

// The plan is never saved, so it can't fall behind the promises, the slots or the score.
pub fn open_book(db: State, insider: Insider, series_id: Str) -> Book {
  claim succeeds == is_set_up(db, series_id)
  claim if succeeds { is_true_book(result, db, series_id) }

  blank = blank_book(db, series_id)
  promises = access.promises_in(db, insider, series_id)
  namings = sponsors.name_promises(promises)
  demands = List.filled_by(promises.size, i => {
    (id, promise) = promises[i]
    Demand {
      sponsor_key: namings[i].sponsor_key,
      owed: promise.owed(),
      most_per_game: promise.most_per_game,
      aired: aired_by_game(access.log_of(db, insider, id)),
    }
  })

  placements = planner.plan(blank.winners, blank.free, blank.limits, demands)
  var entries = List<Entry>()
  for i, (id, promise) in promises {
    invariant entries.size == i
    invariant every at, entry in entries {
      entry.place == at + 1 and is_as_saved(entry, db, series_id)
    }

    invariant every at, entry in entries {
      entry.id == promises[at].0
        and entry.demand() == demands[at]
        and entry.placement == placements[at]
    }

    invariant every at, entry in entries {
      entry.sponsor == namings[at].sponsor and entry.name == namings[at].name
    }

    entries.push(Entry {
      id,
      place: i + 1,
      sponsor: promise.sponsor,
      sponsor_key: namings[i].sponsor_key,
      name: namings[i].name,
      script: promise.script,
      seller: account.name_of(db, promise.made.by),
      made_at: promise.made.at,
      first_sponsor: promise.first_sponsor(),
      first_promised: promise.first_promised(),
      amendments: amendments_of(db, promise),
      promised: promise.promised,
      aired: promise.aired,
      owed: promise.owed(),
      most_per_game: promise.most_per_game,
      aired_by_game: demands[i].aired,
      placement: placements[i],
      ticket: airings.next_ticket(db, series_id, id, promise),
    })
  }

  prove entries.map(it => it.sponsor) == promises.map(it => Text(it.1.sponsor))
  Book { ..blank, entries }
}

// It has the series' score and its games, and no promises yet.
fn blank_book(db: State, series_id: Str) -> Book {
  claim succeeds == is_set_up(db, series_id)
  claim if succeeds { has_saved_games(result, db, series_id) }

  winners = access.series(db, series_id).winners
  var games = List<Broadcast>()
  var free: PerGame = [0; most_games], limits: GameLimits = [none; most_games]
  for number in 1..=most_games {
    Game { slots, date, aired, most_per_sponsor } = access.game(db, series_id, number)
    games.push(Broadcast { number, slots, date })
    free[number - 1] = slots - aired
    limits[number - 1] = most_per_sponsor
  }

  Book { winners, games, free, limits, entries: [] }
}

// Merges a promise's three records into one history. The order of these steps matters. A change of
// sponsor knows only how many cuts came before it, so it goes in while the list has no limits yet.
// A change of limit counts both of the others, so it goes in last.
fn amendments_of(db: State, promise: Promise) -> List<Amendment> {
  var amendments = promise.cuts.map(cut => amendment(db, cut.made, :cut(cut.from, cut.to)))
  for changes_before, change in promise.sponsor_changes {
    shown = amendment(db, change.made, :sponsor(change.from, change.to))
    amendments.insert(change.cuts_before + changes_before, shown)
  }

  for changes_before, change in promise.limit_changes {
    shown = amendment(db, change.made, :limit(change.from, change.to))
    amendments.insert(change.others_before + changes_before, shown)
  }

  amendments
}

fn amendment(db: State, made: Stamp, take terms: NewTerms) -> Amendment {
  Amendment { by: account.name_of(db, made.by), at: made.at, terms }
}

fn aired_by_game(log: [Airing]) -> PerGame {
  claim is_as_logged(result, log)

  var aired: PerGame = [0; most_games]
  for airing in log { aired[airing.game - 1] += airing.mentions() }
  aired
}
