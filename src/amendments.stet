// Changing a promise after it's been made. Nothing here can hurt another sponsor's promise.
import calls { Edit }
import server/backend { Tx, User }
import ./access
import ./promises { Wording }
import ./state { Cut, Promise, Stamp, State }

export mutation reword(
  user: User,
  edit db: State,
  edit tx: Tx,
  series_id: Text,
  id: Text,
  change: Edit<Wording>,
) -> Wording {
  access.permit(tx.role, :sell)
  saved = access.promise(db, access.insider(user), series_id, id)
  wording = change.over(Wording { sponsor: saved.sponsor, script: saved.script })

  // The log would then say that another sponsor had been on the air.
  if wording.sponsor != saved.sponsor and db.airings.count_under(id) > 0 {
    fail calls.invalid("The sponsor can't change once a mention has been logged.", field: "sponsor")
  }

  db.put_promise(series_id, id, Promise {
    ..saved,
    sponsor: wording.sponsor,
    script: wording.script,
  })

  wording
}

// This takes the new total, and not how many to remove, so the same cut can't be made twice.
export mutation cut(
  user: User,
  edit db: State,
  edit tx: Tx,
  series_id: Text,
  id: Text,
  total: Int,
) {
  access.permit(tx.role, :sell)
  saved = access.promise(db, access.insider(user), series_id, id)
  if total >= saved.promised {
    fail calls.invalid(
      "It stands at {saved.promised}, so enter fewer. For more, make a new promise.",
      field: "total",
    )
  }

  if total < saved.aired {
    fail calls.invalid("It can't go below what has aired, which is {saved.aired}.", field: "total")
  }

  cuts = saved.cuts + [Cut { made: Stamp(tx), from: saved.promised, to: total }]
  db.put_promise(series_id, id, Promise { ..saved, promised: total, cuts })
}
