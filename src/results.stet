// Logging who won each game, and correcting a mistake.
import calls { Seen }
import server/backend { Tx }
import ../share/best_of_seven { GameNumber, Side, Winners }
import ./access
import ./roles { Role }
import ./state { Series, State }

// The score as a producer saw it. A result can be logged and then reopened, which leaves the same
// winners, so it's `revision` that shows a request to be out of date.
pub data Score { series_id: Text, winners: List<Side>, revision: Int }

pub fn Score.new(series_id: Str, series: Series) -> Score {
  Score { series_id, winners: series.winners, revision: series.revision }
}

export mutation log(edit db: State, edit tx: Tx, seen: Seen<Score>, winner: Side) {
  spec shown = seen.value.winners
  claim if succeeds { may_change(old db, (old tx).role, seen.value) }
  claim if succeeds { has_new_score(old db, db, seen.value, shown + [winner]) }

  // `State.invariants` sees to it that no game is stranded.
  claim if may_change(old db, (old tx).role, seen.value)
      and (old db).stranded_game(seen.value.series_id, shown) is none {
    succeeds == not best_of_seven.is_over(shown)
  }

  var winners = winners_to_change(db, tx, seen)
  if best_of_seven.is_over(winners) { fail calls.invalid("This series is already over.") }
  winners.push(winner)
  save(edit db, seen.value.series_id, winners)
}

// Takes back the last result, so that its game is tonight's again.
export mutation reopen(edit db: State, edit tx: Tx, seen: Seen<Score>) {
  spec shown = seen.value.winners
  claim if succeeds {
    may_change(old db, (old tx).role, seen.value)
      and shown.size > 0
      and has_new_score(old db, db, seen.value, shown[..shown.size - 1])
  }

  var winners = winners_to_change(db, tx, seen)
  _ = winners.pop() else fail calls.invalid("No result has been logged yet.")
  save(edit db, seen.value.series_id, winners)
}

export mutation swap_winner(edit db: State, edit tx: Tx, seen: Seen<Score>, game: GameNumber) {
  spec shown = seen.value.winners
  claim if succeeds {
    may_change(old db, (old tx).role, seen.value)
      and game <= shown.size
      and has_new_score(
        old db,
        db,
        seen.value,
        shown[..game - 1] + [shown[game - 1].other()] + shown[game..],
      )
  }

  var winners = winners_to_change(db, tx, seen)
  if game > winners.size { fail calls.invalid("Game {game} has no result yet.") }
  winners[game - 1] = winners[game - 1].other()
  save(edit db, seen.value.series_id, winners)
}

// The caller is a producer, and the score that they saw is the saved one.
spec fn may_change(db: State, role: Int, seen: Score) -> Bool {
  series = db.series.row(seen.series_id) else return false
  role == Role.producer.rank and series.winners == seen.winners and series.revision == seen.revision
}

// Only that series' winners change, and its new revision puts the score that was seen out of date.
spec fn has_new_score(was: State, now: State, seen: Score, winners: [Side]) -> Bool {
  earlier = was.series.row(seen.series_id) else return false
  series = now.series.row(seen.series_id) else return false
  series.winners == winners
    and series == Series { ..earlier, winners: series.winners, revision: series.revision }
    and series.revision == seen.revision + 1
    and now.series.differs_only_at(was.series, seen.series_id)
    and identical(now, State { ..was, series: now.series })
}

fn winners_to_change(db: State, tx: Tx, seen: Seen<Score>) -> List<Side> {
  access.permit(tx.role, :produce)
  series_id = seen.value.series_id
  score = Score(series_id, access.series(db, series_id))
  seen.check_unchanged(
    score,
    message: "The score or a team's name has changed since you saw it. Check it again.",
  )

  score.winners
}

fn save(edit db: State, series_id: Str, take winners: List<Side>) {
  var series = access.series(db, series_id)
  series.winners = Winners.of(winners)
    else fail calls.invalid("The series would have ended sooner. Reopen its later games first.")
  if db.stranded_game(series_id, series.winners) is some(game) {
    fail calls.invalid("Game {game} has mentions logged. Take those back first.")
  }

  series.revision += 1
  db.series.put(series_id, series)
}
