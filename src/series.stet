// Setting up a series, and listing them all.
import calls { Edit }
import unicode
import server/backend { Tx, User }
import ../share/best_of_seven { most_games }
import ../share/planner { Limit }
import ./access
import ./results { Score }
import ./state { Game, Series, SeriesTitle, Slots, State, TeamName }

pub data Matchup { title: SeriesTitle, first_team: TeamName, second_team: TeamName }

pub data Scoreboard { key id: Text, matchup: Matchup, score: Score }

fn Scoreboard.new(id: Str, series: Series) -> Scoreboard {
  Scoreboard { id, matchup: Matchup(series), score: Score(id, series) }
}

fn Matchup.new(series: Series) -> Matchup {
  Matchup { title: series.title, first_team: series.first_team, second_team: series.second_team }
}

// A result is logged by the winner's name, so the two have to differ.
fn Matchup.check_teams(self) {
  if unicode.name_key(@first_team) == unicode.name_key(@second_team) {
    fail calls.invalid("The two teams need different names.", field: "second_team")
  }
}

export query list(_user: User, db: State) -> List<Scoreboard> {
  access.all_series(db).map(((id, series)) => Scoreboard(id, series))
}

export query one(_user: User, db: State, id: Text) -> Scoreboard {
  Scoreboard(id, access.series(db, id))
}

// Each game starts out with the same number of slots, and the same limit.
export mutation create(
  edit db: State,
  edit tx: Tx,
  matchup: Matchup,
  slots: Slots,
  most_per_sponsor: Limit?,
) -> Text {
  access.permit(tx.role, :produce)
  matchup.check_teams()
  Matchup { title, first_team, second_team } = matchup
  id = tx.new_id()
  db.series.insert(id, Series { title, first_team, second_team })
  for number in 1..=most_games {
    db.games.insert((id, number), Game { slots, most_per_sponsor })
  }

  id
}

export mutation rename(edit db: State, edit tx: Tx, id: Text, change: Edit<Matchup>) -> Matchup {
  // The names are saved as the reply shows them, and no result or other row changes.
  claim if succeeds {
    (old db).series.row(id) is some(was)
      and db.series.row(id) is some(now)
      and now.title == result.title
      and now.first_team == result.first_team
      and now.second_team == result.second_team
      and now.winners == was.winners
      and db.series.differs_only_at((old db).series, id)
      and identical(db, State { ..old db, series: db.series })
  }

  access.permit(tx.role, :produce)
  saved = access.series(db, id)
  matchup = change.over(Matchup(saved))
  matchup.check_teams()
  Matchup { title, first_team, second_team } = matchup

  // A winner is chosen by name and sent as a side, so a new name puts older screens out of date.
  has_same_teams = first_team == saved.first_team and second_team == saved.second_team
  revision = if has_same_teams { saved.revision } else { saved.revision + 1 }
  db.series.put(id, Series { ..saved, title, first_team, second_team, revision })
  matchup
}
