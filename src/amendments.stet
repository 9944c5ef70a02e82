// Changing a promise after it's been made. Nothing here can take another promise out of Safe.
import calls { Edit, Seen }
import server/backend { Tx, User }
import ../share/best_of_seven { is_over }
import ../share/book { Balance, Book, ShownLimit }
import ../share/planner { Limit }
import ./access { Insider }
import ./books { is_set_up, is_true_book, open_book }
import ./promises { Wording }
import ./roles { Role }
import ./state { Cut, LimitChange, Promise, SponsorChange, Stamp, State }

export mutation reword(
  user: User,
  edit db: State,
  edit tx: Tx,
  series_id: Text,
  id: Text,
  change: Edit<Wording>,
) -> Wording {
  // Only that promise's wording changes, with the record that `State.rules` asks of a new sponsor.
  claim if succeeds {
    (old db).promise(series_id, id) is some(was)
      and db.promise(series_id, id) is some(now)
      and now == Promise {
        ..was,
        sponsor: result.sponsor,
        script: result.script,
        sponsor_changes: now.sponsor_changes,
      }
      and db.differs_only_in_promise(old db, series_id, id)
  }

  // A seller whose form is up to date can always change the script. A new sponsor is only taken
  // if the series isn't over and no mention has been logged, and then only refused to save a sale.
  claim if user.role == (old tx).role == Role.sales.rank
      and (old db).series.row(series_id) is some(series)
      and (old db).promise(series_id, id) is some(was)
      and change.over(Wording { sponsor: was.sponsor, script: was.script }) returns typed {
    if typed.sponsor == was.sponsor {
      succeeds
    } else if is_over(series.winners) or (old db).airings.count_in(:under(id)) > 0 {
      fails
    } else {
      succeeds or not is_set_up(old db, series_id) or undoes_a_sale(old db, db, series_id, id)
    }
  }

  claim if succeeds and result.sponsor != (old db).promise(series_id, id)?.sponsor {
    keeps_other_sales(old db, db, series_id, id)
  }

  access.permit(tx.role, :sell)
  saved = access.promise(db, access.insider(user), series_id, id)
  wording = change.over(Wording { sponsor: saved.sponsor, script: saved.script })

  var reworded = Promise { ..saved, sponsor: wording.sponsor, script: wording.script }
  if wording.sponsor != saved.sponsor {
    if is_over(access.series(db, series_id).winners) {
      fail calls.invalid("This series is over, so the sponsor can't change.", field: "sponsor")
    }

    // The log would then say that another sponsor had been on the air.
    if db.airings.count_under(id) > 0 {
      fail calls.invalid(
        "The sponsor can't change once a mention has been logged.",
        field: "sponsor",
      )
    }

    reworded.sponsor_changes.push(SponsorChange {
      made: Stamp(tx),
      from: saved.sponsor,
      to: wording.sponsor,
      cuts_before: saved.cuts.size,
    })

    put_if_others_stay_safe(edit db, access.insider(user), series_id, id, reworded, "sponsor")
  } else {
    db.put_promise(series_id, id, reworded)
  }

  wording
}

// None clears the limit. The promise keeps its place in line.
export mutation set_limit(
  user: User,
  edit db: State,
  edit tx: Tx,
  series_id: Text,
  id: Text,
  seen: Seen<ShownLimit>,
  most_per_game: Limit?,
) {
  // Until the series is over, sales staff can change a limit that's still as they saw it. Such a
  // change is only refused to save a sale, and no other call is accepted.
  spec stored = (old db).promise(series_id, id)
  spec is_fair = user.role == Role.sales.rank
    and (old db).series.row(series_id) is some(series)
    and not is_over(series.winners)
    and stored is some(shown)
    and shown.most_per_game == seen.value.most_per_game
    and shown.limit_changes.size == seen.value.changes
  claim if user.role == (old tx).role {
    if is_fair {
      succeeds or not is_set_up(old db, series_id) or undoes_a_sale(old db, db, series_id, id)
    } else {
      fails
    }
  }

  // Only that promise's limit changes, and that's recorded under the caller.
  claim if succeeds and stored is some(was) {
    if most_per_game == was.most_per_game {
      identical(db, old db)
    } else {
      db.promise(series_id, id) is some(now)
        and now == Promise { ..was, most_per_game, limit_changes: now.limit_changes }
        and now.limit_changes
          == was.limit_changes + [
            LimitChange {
              made: Stamp(old tx),
              from: was.most_per_game,
              to: most_per_game,
              others_before: was.cuts.size + was.sponsor_changes.size,
            },
          ]
        and db.differs_only_in_promise(old db, series_id, id)
        and keeps_other_sales(old db, db, series_id, id)
    }
  }

  access.permit(tx.role, :sell)
  insider = access.insider(user)
  saved = access.promise(db, insider, series_id, id)
  if is_over(access.series(db, series_id).winners) {
    fail calls.invalid("This series is over, so the limit can't change.")
  }

  seen.check_unchanged(
    ShownLimit { most_per_game: saved.most_per_game, changes: saved.limit_changes.size },
    message: "This promise's limit has changed since you saw it. Check it again.",
  )

  if most_per_game == saved.most_per_game { return }

  change = LimitChange {
    made: Stamp(tx),
    from: saved.most_per_game,
    to: most_per_game,
    others_before: saved.cuts.size + saved.sponsor_changes.size,
  }

  changed = Promise { ..saved, most_per_game, limit_changes: saved.limit_changes + [change] }
  put_if_others_stay_safe(edit db, insider, series_id, id, changed, "most_per_game")
}

// A refusal is shown at `field`. The store then discards the whole change, so nothing is saved.
fn put_if_others_stay_safe(
  edit db: State,
  insider: Insider,
  series_id: Str,
  id: Str,
  take changed: Promise,
  field: Str,
) {
  before = open_book(db, insider, series_id)
  db.put_promise(series_id, id, changed)
  after = open_book(db, insider, series_id)
  undone = before.undone_sales(after, id)
  if not undone.is_empty() {
    fail calls.invalid(
      "That would take {undone.join(", ")} out of Safe, so nothing was saved.",
      field: field,
    )
  }
}

// By the true plans for the two states, every other promise that was safe still is.
spec fn keeps_other_sales(was: State, now: State, series_id: Str, id: Str) -> Bool {
  any before: Book, after: Book {
    is_true_book(before, was, series_id)
      and is_true_book(after, now, series_id)
      and (every it in before.entries { not it.is_undone_in(after, id) })
  }
}

spec fn undoes_a_sale(was: State, now: State, series_id: Str, id: Str) -> Bool {
  any before: Book, after: Book {
    is_true_book(before, was, series_id)
      and is_true_book(after, now, series_id)
      and (any it in before.entries { it.is_undone_in(after, id) })
  }
}

// This takes the new total, and not how many to remove, so the same cut can't be made twice.
export mutation cut(
  user: User,
  edit db: State,
  edit tx: Tx,
  series_id: Text,
  id: Text,
  seen: Seen<Balance>,
  total: Int,
) {
  // Until the series is over, sales staff can cut a promise as far as what has aired, if it's still
  // as they saw it. No other call is accepted.
  spec stored = (old db).promise(series_id, id)
  claim if user.role == (old tx).role {
    succeeds
      == (user.role == Role.sales.rank
        and (old db).series.row(series_id) is some(series)
        and not is_over(series.winners)
        and stored is some(was)
        and was.sponsor == seen.value.sponsor
        and was.promised == seen.value.promised
        and was.aired == seen.value.aired
        and was.aired <= total < was.promised)
  }

  // It then stands at `total`, the cut is recorded under the caller, and nothing else changes.
  claim if succeeds and stored is some(was) {
    0 <= was.aired <= total < was.promised
      and db.promise(series_id, id) is some(now)
      and now == Promise { ..was, promised: total, cuts: now.cuts }
      and now.cuts == was.cuts + [Cut { made: Stamp(old tx), from: was.promised, to: total }]
      and db.differs_only_in_promise(old db, series_id, id)
  }

  access.permit(tx.role, :sell)
  saved = access.promise(db, access.insider(user), series_id, id)
  if is_over(access.series(db, series_id).winners) {
    fail calls.invalid("This series is over, so its promises can't be cut.")
  }

  seen.check_unchanged(
    Balance { sponsor: saved.sponsor, promised: saved.promised, aired: saved.aired },
    message: "This promise has changed since you saw it. Check it again.",
  )

  if total >= saved.promised {
    fail calls.invalid(
      "It stands at {saved.promised}, so enter fewer. For more, make a new promise.",
      field: "total",
    )
  }

  if total < saved.aired {
    fail calls.invalid("It can't go below what has aired, which is {saved.aired}.", field: "total")
  }

  cuts = saved.cuts + [Cut { made: Stamp(tx), from: saved.promised, to: total }]
  db.put_promise(series_id, id, Promise { ..saved, promised: total, cuts })
}
