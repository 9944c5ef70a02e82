// Logging who won each game, and correcting a mistake.
import calls { Seen }
import server/backend { Tx }
import ../share/best_of_seven { GameNumber, Side, Winners }
import ./access
import ./state { Series, State }

// The score as a producer saw it. A result can be logged and then reopened, which leaves the same
// winners, so it's `revision` that shows a request to be out of date.
pub data Score { series_id: Text, winners: List<Side>, revision: Int }

pub fn Score.new(series_id: Str, series: Series) -> Score {
  Score { series_id, winners: series.winners, revision: series.revision }
}

export mutation log(edit db: State, edit tx: Tx, seen: Seen<Score>, winner: Side) {
  var winners = winners_to_change(db, tx, seen)
  if best_of_seven.is_over(winners) { fail calls.invalid("This series is already over.") }
  winners.push(winner)
  save(edit db, seen.value.series_id, winners)
}

// Takes back the last result, so that its game is tonight's again.
export mutation reopen(edit db: State, edit tx: Tx, seen: Seen<Score>) {
  var winners = winners_to_change(db, tx, seen)
  _ = winners.pop() else fail calls.invalid("No result has been logged yet.")
  save(edit db, seen.value.series_id, winners)
}

export mutation swap_winner(edit db: State, edit tx: Tx, seen: Seen<Score>, game: GameNumber) {
  var winners = winners_to_change(db, tx, seen)
  if game > winners.size { fail calls.invalid("Game {game} has no result yet.") }
  winners[game - 1] = winners[game - 1].other()
  save(edit db, seen.value.series_id, winners)
}

fn winners_to_change(db: State, tx: Tx, seen: Seen<Score>) -> List<Side> {
  access.permit(tx.role, :produce)
  series_id = seen.value.series_id
  score = Score(series_id, access.series(db, series_id))
  seen.check_unchanged(score, message: "The score has changed since you saw it. Check it again.")
  score.winners
}

fn save(edit db: State, series_id: Str, take winners: List<Side>) {
  var series = access.series(db, series_id)
  series.winners = Winners.of(winners)
    else fail calls.invalid("The series would have ended sooner. Reopen its later games first.")
  if db.stranded_game(series_id, series.winners) is some(game) {
    fail calls.invalid("Game {game} has mentions logged. Take those back first.")
  }

  series.revision += 1
  db.series.put(series_id, series)
}
